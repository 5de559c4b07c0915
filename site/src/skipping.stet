// Skipping a week, and getting its box after all. Each button first calls `on.begin`, so that the
// screen can stay on this week.
import widgets/dialog
import ../../src/boxes { MyBox }
import ../../src/skips
import ./almanac { Picture }
import ./history { History }
import ./week_parts { day_name }

pub view SkipButton(box: MyBox, on.begin) {
  fn skip_week() {
    on.begin()
    week = copy box.week
    question = "Skip your box for {day_name(week.pickup)}?"
    detail = "Nothing will be packed for you, and any swaps that you've made for it will be called off. Until swaps close, you can get the standard box after all."
    if await dialog.confirm(question, detail: detail, accept: "Skip it") {
      await Server.skips.skip_week(week.id)
    }
  }

  <button on.click={await skip_week()}>"Skip this week"</button>
}

pub view SkippedWeek(box: MyBox, on.begin) {
  fn get_box() {
    on.begin()
    await Server.skips.get_box(box.week.id)
  }

  <div class="empty">
    <Picture name="sprout"/>
    <h2>"Skipped"</h2>
    <p>"You have no box this week. Your other weeks aren't affected."</p>
    if box.week.stage is :open {
      <button class="primary" on.click={await get_box()}>"Get my box after all"</button>
    }
  </div>
  <History box={box}/>
}
