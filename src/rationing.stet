// Who goes short, when too few of a vegetable have to be shared among the boxes.

// A box that may go short: how many it holds, and the points that it has lost already.
pub data Holder { held: Size, points_lost: Size }

// Says how many each holder loses. That's as if `count` items, each worth `points`, were taken one
// at a time from whoever has lost the fewest points, with ties going to the first in the list.
//
// There may be millions, so this looks for the level of loss at which the taking would stop.
pub fn ration(holders: [Holder], points: Int, count: Int) -> List<Int> {
  require points >= 1 and 0 <= count <= holders.sum(holder => holder.held)
  claim result.size == holders.size and result.sum() == count
  claim every i, lost in result { 0 <= lost <= holders[i].held }

  // Nobody lost an item while someone who still has one should have gone first.
  claim every i, lost in result {
    every j, other_lost in result {
      if lost > 0 and other_lost < holders[j].held {
        last = holders[i].points_lost + (lost - 1) * points
        next = holders[j].points_lost + other_lost * points
        last < next or (last == next and i < j)
      }
    }
  }

  level = last_level(holders, points, count)
  fewest = holders.map(holder => holder.loses_below(level, points))
  most = holders.map(holder => holder.loses_below(level + 1, points))
  top_up(fewest, most, count)
}

// The level of loss below which no more than `count` items go, and by which they all have.
fn last_level(holders: [Holder], points: Int, count: Int) -> Int {
  proved require points >= 1 and 0 <= count <= holders.sum(holder => holder.held)
  claim holders.sum(holder => holder.loses_below(result, points)) <= count
  claim holders.sum(holder => holder.loses_below(result + 1, points)) >= count

  var low = 0, high = 1
  for done, holder in holders {
    invariant high >= 1
      and every i in 0..done { holders[i].points_lost + holders[i].held * points <= high }

    high = max(high, holder.points_lost + holder.held * points)
  }

  while high - low > 1 {
    invariant low < high
    invariant holders.sum(holder => holder.loses_below(low, points)) <= count
    invariant holders.sum(holder => holder.loses_below(high, points)) >= count

    middle = low + (high - low) / 2
    taken = holders.sum(holder => holder.loses_below(middle, points))
    if taken <= count { low = middle } else { high = middle }
  }

  low
}

// How many they lose, if items are taken for as long as they've lost fewer points than `level`.
fn Holder.loses_below(self, level: Int, points: Int) -> Int {
  require points >= 1
  claim 0 <= result <= @held
  claim result == 0 or @points_lost + (result - 1) * points < level
  claim result == @held or @points_lost + result * points >= level

  if level <= @points_lost { 0 } else { min(@held, (level - @points_lost).ceil_div(points)) }
}

// Raises the numbers in `fewest` to those in `most`, from the first on, until they add up.
fn top_up(fewest: [Int], most: [Int], total: Int) -> List<Int> {
  proved require fewest.size == most.size and fewest.sum() <= total <= most.sum()
  proved require every i, least in fewest { least <= most[i] }
  claim result.size == fewest.size and result.sum() == total
  claim every i, raised in result {
    fewest[i] <= raised <= most[i]
      and (raised == fewest[i] or every j in 0..i { result[j] == most[j] })
  }

  var counts = List<Int>(), rest = total - fewest.sum()
  for done, least in fewest {
    invariant counts.size == done and rest >= 0
    invariant counts.sum() + rest + fewest[done..].sum() == total
    invariant rest == 0 or counts.sum() == most[..done].sum()
    invariant rest == 0 or every j in 0..done { counts[j] == most[j] }
    invariant every i, raised in counts {
      fewest[i] <= raised <= most[i]
        and (raised == fewest[i] or every j in 0..i { counts[j] == most[j] })
    }

    added = min(rest, most[done] - least)
    counts.push(least + added)
    rest -= added
  }

  counts
}
