// Draws what a member presses and what the farm does meanwhile. Only the member's own press may
// take them off a week in which they have something in their tray.
import test_tabs { BrowserTab, css }
import server/scenarios { wait }
import ./main { play }
import ./planning { Plan }
import ./testing/farm { close_swaps, dill_plan, march, new_farm, post_week }

type Press = give | take_one | idea | clear | my_box | logo | back | other_week
type Presses = List<Press> where it.size <= 6

fn press(tab: BrowserTab, pressed: Press) {
  match pressed {
    :give => press_if_there(tab, "Give Dill")
    :take_one => press_if_there(tab, "Take Onions")
    :idea => press_if_there(tab, "Onions for 1 × Dill")
    :clear => press_if_there(tab, "Clear")
    :my_box => tab.click("My box")
    :logo => tab.click("Swap Table")
    :back => {
      tab.click("My box")
      tab.back()
    }
    :other_week => {
      tab.click("Other weeks")
      tab.click(if title(tab).ends_with("Mar 4") { "Mar 11, 2027" } else { "Mar 4, 2027" })
    }
  }
}

fn press_if_there(tab: BrowserTab, label: Str) {
  if tab.is_visible(label) and tab.is_enabled(label) { tab.click(label) }
}

fn title(tab: BrowserTab) -> Text { tab.texts(css("h1")).join("") }
fn tray(tab: BrowserTab) -> List<Text> { tab.texts(css(".picks button")) }

test "whatever a member has pressed, nothing that the farm does moves them off their tray's week" (
  presses: Presses,
  is_closing: Bool,
) with scenarios, test_tabs {
  set_time_limit(5m)
  play(() => {
    farm = new_farm(dill_plan(4))
    later = Plan { ..dill_plan(11), cutoff: march(9).start_of_day() }
    _ = post_week(farm.farmer, later)
    tab = farm.ann.open_tab("/")
    tab.click("Give Onions")
    for pressed in presses { press(tab, pressed) }
    if tray(tab).is_empty() { tab.click("Give Onions") }

    (week, picked) = (title(tab), tray(tab))
    if is_closing {
      close_swaps(farm.farmer, farm.week)
    } else {
      _ = post_week(farm.farmer, dill_plan(3))
    }

    wait(5s)
    expect title(tab) == week
    if is_closing and week.ends_with("Mar 4") {
      expect tab.is_visible("Closed")
    } else {
      expect tray(tab) == picked
    }
  })
}
