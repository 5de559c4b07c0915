import messages

test "a new plan is for the first later week whose cutoff is still to come" {
  pickup = time.Date.of(2027, 6, 3) else never
  last = Plan { pickup, cutoff: pickup.start_of_day() - 28h, note: "", offers: [] }
  now = last.cutoff + 1h * each(-200..600)
  var weeks = 1
  while last.cutoff + 168h * weeks <= now { weeks += 1 }

  offset = each(-8h, 0h, 13h)
  with Intl = messages.English { offset } {
    next = next_plan(last, now) else never
    expect next.cutoff == last.cutoff + 168h * weeks and next.pickup == pickup.plus_days(7 * weeks)
  }
}
