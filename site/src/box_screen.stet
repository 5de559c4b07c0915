// A member's box for one week, and the table that they can swap with.
import router
import ../../src/account
import ../../src/boxes
import ./almanac { Picture }
import ./final_box { FinalBox }
import ./layout { Shell }
import ./skipping { SkipButton, SkippedWeek }
import ./stall { Stall }
import ./week_parts { Cutoff, FarmNote, WeekMenu, day_name }

// With no `week` in its address, this shows the next week that's open, which the farm can change at
// any time. So once a member has begun something, the address is made to name their week:
// - A skip's button is one press, so it sets `week` once.
// - A tray lasts while the member presses other things, and "My box" or the logo takes the week out
//   of the address again. Setting `week` wouldn't put it back, since that has the same value until
//   the server answers. So while they're picking, NameInAddress does that each time.
view BoxScreen(edit week: Text? = none) at "/" in Shell {
  live me = await Server.account.me()
  live weeks = await Server.boxes.my_weeks()
  live mine = await Server.boxes.mine(@week)

  // The address changes as soon as a link is pressed, but `week` and `mine` wait for the server.
  live is_address_bare = router.segments().is_empty() and router.query("week") is none

  // Whether a bare address leads to the week that's shown. If not, the member is leaving this one.
  live is_shown_first =
    @week is none or @weeks.first_where(it => it.stage is :open)?.id == @mine?.week.id

  <title>"My box"</title>
  if @mine is some(box) {
    <header>
      <hgroup>
        <h1>"Your box for {day_name(box.week.pickup)}"</h1>
        <p>"Your member number is " <b>"{box.number}"</b> "."</p>
        <Cutoff week={box.week}/>
      </hgroup>
      <WeekMenu weeks={@weeks} shown={box.week} on.pick={@week = value}/>
      if @me.has_share and box.week.stage is :open and not box.week.is_skipped {
        <SkipButton key={box.week.id} box={box} on.begin={@week = box.week.id}/>
      }
    </header>
    <FarmNote note={box.note}/>
    if box.week.is_skipped {
      <SkippedWeek box={box} on.begin={@week = box.week.id}/>
    } else if box.week.stage is :open {
      <Stall key={box.week.id} box={box}>
        view while_picking() {
          if @is_address_bare and @is_shown_first { <NameInAddress week={box.week.id}/> }
        }
      </Stall>
    } else {
      <FinalBox box={box}/>
    }
  } else {
    <NoBox me={@me}/>
  }
}

// This draws nothing.
view NameInAddress(week: Text) {
  task name_week { router.replace("/?week={week}") }
}

view NoBox(me: account.Profile) {
  <div class="empty">
    <Picture name="sprout"/>
    if me.has_share {
      <h1>"Nothing has been picked yet"</h1>
      <p>"Your box will be here as soon as the farm posts it."</p>
    } else if me.may_farm {
      <h1>"Welcome to your farm"</h1>
      <p>"Post a box for your members. To get one too, give yourself a share under People."</p>
      <a class="button primary" href="/weeks">"Go to your weeks"</a>
    } else {
      <h1>"You don't have a share yet"</h1>
      <p>"Once a farmer gives you one, you'll find your weekly box here."</p>
      if me.may_pack {
        <a class="button primary" href="/packing">"Go to the packing list"</a>
      }
    }
  </div>
}
