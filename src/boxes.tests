// What a member is first shown, and what the page can work out from their box.
import test_tabs
import server/scenarios { wait }
import ../share/shelves { expected_refusal }
import ./account { signed_in }
import ./main { play }
import ./market { Attempt, market_after }
import ./people { invited }
import ./planning { Plan }
import ./testing/farm { dill_plan, new_farm, post_week }
import ./testing/vegetables { dill, giving }

test "the page expects just the refusal that the market gives" (
  earlier: List<Attempt>,
  next: Attempt,
) {
  (market, member) = (market_after(earlier), next.member())
  expected =
    expected_refusal(shelves_for(market, member), market.spare_points(member), next.moves())
  expect expected == market.refusal(member, next.moves())
}

test "the next open week is shown first, and points stay in their own week"
    with scenarios, test_tabs {
  play(() => {
    farm = new_farm(dill_plan(4))
    _ = post_week(farm.farmer, Plan { ..dill_plan(11), note: "Frost is coming." })
    _ = farm.swap(farm.ann, [giving(2, dill)])
    tab = farm.ann.open_tab("/")
    expect tab.is_visible("Your box for Thursday, Mar 4") and tab.is_visible("6 points to spend")
    tab.click("Take Tomatoes")
    tab.click("Other weeks")
    tab.click("Mar 11, 2027")
    expect tab.is_visible("Frost is coming.") and not tab.is_visible("Your swaps")
    expect tab.is_visible("Your box for Thursday, Mar 11") and tab.is_visible("0 points to spend")
    expect not tab.is_visible("Make this swap")
  })
}

test "when every week has closed, a member is shown the next to be picked up" with scenarios {
  play(() => {
    farm = new_farm(dill_plan(4))
    _ = post_week(farm.farmer, dill_plan(11))
    wait(1h)
    expect farm.ann.send(Server.boxes.mine(none))?.week.id == farm.week
  })
}

test "on a new farm, the first screen sends a farmer and a packer on to their work"
    with scenarios, test_tabs {
  play(() => {
    expect signed_in("farmer").open_tab("/").is_visible("Welcome to your farm")
    tab = invited("pat", :packer).0.open_tab("/")
    expect tab.is_visible("You don't have a share yet")
    tab.click("Go to the packing list")
    expect tab.is_visible("There's nothing to pack yet")
  })
}
