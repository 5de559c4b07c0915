type Few = Int where 0 <= it <= 7

fn one_at_a_time(holders: [Holder], points: Int, count: Int) -> List<Int> {
  var losses = List.filled(holders.size, 0)
  for _ in 0..count {
    with_any = List.filled_by(holders.size, i => i).filter(i => losses[i] < holders[i].held)
    next = with_any.min_by(i => (holders[i].points_lost + losses[i] * points, i)) else never
    losses[next] += 1
  }

  losses
}

test "rationing is the same as taking one item at a time" (boxes: List<(Few, Few)>, extra: Few) {
  holders =
    boxes.map(((held, points_lost)) => Holder { held, points_lost }).chunks(8).first() else []
  for count in 0..=holders.sum(holder => holder.held) {
    expect ration(holders, 1 + extra, count) == one_at_a_time(holders, 1 + extra, count)
  }
}

test "a box that has lost nothing goes short until it has caught up" {
  holders = [Holder { held: 4, points_lost: 2 }, Holder { held: 9, points_lost: 0 }]
  expect ration(holders, 1, 2) == [0, 2]
  expect ration(holders, 1, 3) == [1, 2]
  expect ration(holders, 1, 13) == [4, 9]
}

test "a trillion items are shared out at once" {
  holders = List.filled(3, Holder { held: 1_000_000_000_000, points_lost: 0 })
  expect ration(holders, 99, 1_000_000_000_000)
    == [333_333_333_334, 333_333_333_333, 333_333_333_333]
}
