// How a new shortfall is shared out.
part of harvest

// What a farmer says is missing. The substitute may be one of the week's vegetables, or a new one.
pub data Report { vegetable: Text, missing: Missing, substitute: Item? }

pub spec fn Report.is_recorded_as(self, shortfall: Shortfall) -> Bool {
  shortfall.vegetable.name == @vegetable
    and shortfall.missing == @missing
    and shortfall.substitute == @substitute
}

pub type ReportRefusal =
  | not_this_week(name: Text)
  | too_few(name: Text, held: Int)
  | substitute_is_short(name: Text)
  | substitute_differs(listed: Item)

// `queue` has the members whose boxes can be changed. Of those who have lost equally few points,
// the first goes short.
pub fn Harvest.share_out(self, id: Str, report: Report, queue: [Text]) -> Shortfall {
  proved require @is_queue(queue)

  // It's refused only if the week doesn't have that many, or the substitute won't do.
  spec wanted = report.vegetable
  claim succeeds
    == (@crop(wanted) is not none
      and report.missing
        <= real_table(self, wanted) + queue.sum(member => real_box(self, wanted, member))
      and (if report.substitute is some(item) { @allows_substitute(item, wanted) }))

  claim if succeeds {
    result.id == id and report.is_recorded_as(result) and can_bear(self, result)
  }

  // The leftovers go first, for the vegetable and for its substitute.
  claim if succeeds {
    total_lost(result) == max(0, report.missing - real_table(self, wanted))
  }

  claim if succeeds and report.substitute is some(item) {
    result.picked == max(0, total_received(result) - real_table(self, item.name))
  }

  claim if succeeds {
    every member, _ in result.losses { queue.has(member) }
  }

  claim if succeeds { @is_fair(result, queue) }

  Report { vegetable: name, missing, substitute } = report
  crop = @crop(name) else fail ReportRefusal.not_this_week(name)
  if substitute is some(item) { @check_substitute(item, name) }

  holders =
    queue.map(member => Holder { held: @in_box(name, member), points_lost: @points_lost(member) })

  held = @left_over(name) + holders.sum(holder => holder.held)
  if missing > held { fail ReportRefusal.too_few(name, held) }

  vegetable = crop.offer.item()
  counts = ration(holders, vegetable.points, max(0, missing - @left_over(name)))
  spare = substitute.map(item => @left_over(item.name)) else 0
  Shortfall(id, vegetable, missing, substitute, queue, counts, spare)
}

pub spec fn Harvest.is_queue(self, queue: [Text]) -> Bool {
  every i, member in queue {
    @market.members.has(member) and every j in 0..i { queue[j] != member }
  }
}

// Whether no box lost an item while one that still has some had lost fewer points, or had lost as
// few and is ahead of it in the queue.
pub spec fn Harvest.is_fair(self, shortfall: Shortfall, queue: [Text]) -> Bool {
  (name, points) = (shortfall.vegetable.name, shortfall.vegetable.points)
  every i, loser in queue {
    every j, other in queue {
      if shortfall.lost_by(loser) > 0 and shortfall.lost_by(other) < real_box(self, name, other) {
        last = points_lost_by(self, loser) + (shortfall.lost_by(loser) - 1) * points
        next = points_lost_by(self, other) + shortfall.lost_by(other) * points
        last < next or (last == next and i < j)
      }
    }
  }
}

spec fn Harvest.allows_substitute(self, item: Item, missing_name: Str) -> Bool {
  every name: Text {
    if @crop(name) is some(crop) and unicode.name_key(name) == unicode.name_key(item.name) {
      crop.offer.item() == item
        and name != missing_name
        and every shortfall in @shortfalls { shortfall.vegetable.name != name }
    }
  }
}

// Names are compared as they are in a plan, so that "kale" can't pass for something other than
// Kale.
fn Harvest.check_substitute(self, item: Item, missing_name: Str) {
  claim succeeds == @allows_substitute(item, missing_name)

  key = unicode.name_key(item.name)
  for crop in @sorted_crops() {
    name = crop.offer.name
    if unicode.name_key(name) != key { continue }
    if name == missing_name or @shortfalls.any(shortfall => shortfall.vegetable.name == name) {
      fail ReportRefusal.substitute_is_short(name)
    }

    if crop.offer.item() != item { fail ReportRefusal.substitute_differs(crop.offer.item()) }
  }
}
