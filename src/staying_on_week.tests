// A member who has begun something on their box's screen stays on its week, whatever the farm does.
import calls { Edit }
import test_tabs { BrowserTab, css }
import server/scenarios { wait }
import ./boxes
import ./main { play }
import ./planning { Plan }
import ./testing/farm { close_swaps, dill_plan, in_box, kale_plan, march, new_farm, post_week }
import ./testing/screens { tiles }

// Each of these makes another week the one that a member is first shown.
type Event = cutoff | closed_early | sooner_posted | later_moved_up

test "someone who has begun to pick isn't moved to another week's box" with scenarios, test_tabs {
  play(() => {
    farm = new_farm(dill_plan(4))
    later = Plan { ..dill_plan(11), cutoff: march(9).start_of_day() }
    (next, sooner) = (post_week(farm.farmer, later), dill_plan(3))
    wait(59m)
    tab = farm.ann.open_tab("/")
    tab.click(each("Give Dill", "Onions for 1 × Dill"))
    event = each(Event.cutoff, Event.closed_early, Event.sooner_posted, Event.later_moved_up)
    match event {
      :cutoff => wait(1m)
      :closed_early => close_swaps(farm.farmer, farm.week)
      :sooner_posted => _ = post_week(farm.farmer, sooner)
      :later_moved_up => _ = farm.farmer.send(Server.planning.revise(next, Edit.of(later, sooner)))
    }

    wait(5s)
    expect tab.is_visible("Your box for Thursday, Mar 4")
    expect tab.is_visible(
      if event is :cutoff | :closed_early { "Closed" } else { "One fewer Dill" }
    )
  })
}

test "a member who is picking stays on their week after pressing My box or the logo"
    with scenarios, test_tabs {
  set_time_limit(2m)
  (link, picks_more, is_early) =
    (each("My box", "Swap Table"), each(true, false), each(true, false))
  play(() => {
    farm = new_farm()
    _ = post_week(farm.farmer, Plan { ..kale_plan(11), cutoff: march(9).start_of_day() })
    wait(59m)
    tab = farm.ann.open_tab("/")
    tab.click("Give Kale")
    tab.click(link)
    if picks_more { tab.click("Take Leek") }
    expect tab.count(css(".picks button")) == if picks_more { 2 } else { 1 }
    if is_early { close_swaps(farm.farmer, farm.week) } else { wait(1m) }
    wait(5s)
    expect tab.is_visible("Your box for Thursday, Mar 4") and tab.is_visible("Closed")

    tab.click("My box")
    expect tab.is_visible("Your box for Thursday, Mar 11") and not tab.is_visible("Make this swap")
  })
}

test "a member who is picking stays on a week that closes while My box waits for the network"
    with scenarios, test_tabs {
  play(() => {
    farm = new_farm(dill_plan(4))
    _ = post_week(farm.farmer, dill_plan(11))
    tab = farm.ann.open_tab("/")
    if each(true, false) { tab.click("Give Dill") }
    tab.set_network(:offline)
    for pressed in ["Give Dill", "My box", "Take Onions"] { tab.click(pressed) }
    close_swaps(farm.farmer, farm.week)
    tab.set_network(:ok)
    wait(20s)
    expect tab.is_visible("Your box for Thursday, Mar 4") and tab.is_visible("Closed")
  })
}

test "My box leads from a later week to the next, whatever is in the tray"
    with scenarios, test_tabs {
  play(() => {
    farm = new_farm(dill_plan(4))
    later = post_week(farm.farmer, dill_plan(11))
    tab = farm.ann.open_tab("/?week={later}")
    for pressed in ["Give Dill", "My box"] { tab.click(pressed) }
    expect tab.is_visible("Your box for Thursday, Mar 4") and not tab.is_visible("Make this swap")
  })
}

test "a first pick lasts through a gap in the network" with scenarios, test_tabs {
  play(() => {
    farm = new_farm(dill_plan(4))
    tab = farm.ann.open_tab("/")
    tab.set_network(:offline)
    tab.click("Give Dill")
    wait(40s)
    tab.click("Take Onions")
    tab.set_network(:ok)
    wait(10s)
    tab.click("Make this swap")
    expect in_box(farm.ann) == [1, 4, 0]
  })
}

test "if a week closes while its member is asked about skipping it, the next isn't skipped"
    with scenarios, test_tabs {
  play(() => {
    farm = new_farm()
    _ = post_week(farm.farmer, Plan { ..kale_plan(11), cutoff: march(9).start_of_day() })
    tab = farm.cy.open_tab("/")
    tab.click("Skip this week")
    wait(1h)
    expect tab.is_visible("Your box for Thursday, Mar 4") and not tab.is_visible("Skip it")
    expect farm.cy.send(Server.boxes.my_weeks()).map(week => week.is_skipped) == [false, false]
  })
}

test "a pick or a press about skipping keeps a member on their week, even if it's called off"
    with scenarios, test_tabs {
  set_time_limit(2m)
  play(() => {
    farm = new_farm()
    _ = post_week(farm.farmer, kale_plan(11))
    farm.skip(farm.cy)
    [ann, bo, cy, di] = [farm.ann, farm.bo, farm.cy, farm.di].map(it => it.open_tab("/")) else never
    for pressed in ["Give Kale", "Clear"] { ann.click(pressed) }
    for pressed in ["Skip this week", "Cancel"] { bo.click(pressed) }
    cy.click("Get my box after all")
    close_swaps(farm.farmer, farm.week)
    wait(5s)
    for tab in [ann, bo, cy] {
      expect tab.is_visible("Your box for Thursday, Mar 4") and tab.is_visible("Closed")
      expect tiles(tab, ".crate") == ["Corn ×4", "Kale ×2", "Leek ×1"]
    }

    expect di.is_visible("Your box for Thursday, Mar 11")
  })
}

// ## Drawn presses
// Only the member's own press may take them off a week in which they have something in their tray.

type Press = give | take_one | idea | clear | my_box | logo | back | other_week
type Presses = List<Press> where it.size <= 6

fn press(tab: BrowserTab, pressed: Press) {
  match pressed {
    :give => press_if_there(tab, "Give Dill")
    :take_one => press_if_there(tab, "Take Onions")
    :idea => press_if_there(tab, "Onions for 1 × Dill")
    :clear => press_if_there(tab, "Clear")
    :my_box => tab.click("My box")
    :logo => tab.click("Swap Table")
    :back => {
      tab.click("My box")
      tab.back()
    }
    :other_week => {
      tab.click("Other weeks")
      tab.click(if title(tab).ends_with("Mar 4") { "Mar 11, 2027" } else { "Mar 4, 2027" })
    }
  }
}

fn press_if_there(tab: BrowserTab, label: Str) {
  if tab.is_visible(label) and tab.is_enabled(label) { tab.click(label) }
}

fn title(tab: BrowserTab) -> Text { tab.texts(css("h1")).join("") }
fn tray(tab: BrowserTab) -> List<Text> { tab.texts(css(".picks button")) }

test "whatever a member has pressed, nothing that the farm does moves them off their tray's week" (
  presses: Presses,
  is_closing: Bool,
) with scenarios, test_tabs {
  set_time_limit(5m)
  play(() => {
    farm = new_farm(dill_plan(4))
    later = Plan { ..dill_plan(11), cutoff: march(9).start_of_day() }
    _ = post_week(farm.farmer, later)
    tab = farm.ann.open_tab("/")
    tab.click("Give Onions")
    for pressed in presses { press(tab, pressed) }
    if tray(tab).is_empty() { tab.click("Give Onions") }

    (week, picked) = (title(tab), tray(tab))
    if is_closing {
      close_swaps(farm.farmer, farm.week)
    } else {
      _ = post_week(farm.farmer, dill_plan(3))
    }

    wait(5s)
    expect title(tab) == week
    if is_closing and week.ends_with("Mar 4") {
      expect tab.is_visible("Closed")
    } else {
      expect tray(tab) == picked
    }
  })
}
