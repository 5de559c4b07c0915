// A member's swaps in one week, with a way to undo each or the reason that there isn't one.
import icons { Icon }
import widgets/relative_time { RelativeTime }
import ../../share/produce { Move }
import ../../src/boxes { MyBox, PastSwap }
import ../../src/swaps
import ./week_parts { listed }

pub view History(box: MyBox) {
  if not box.swaps.is_empty() {
    <section>
      <h2>"Your swaps"</h2>
      <ul class="list history">
        for swap in box.swaps { <SwapRow week_id={box.week.id} swap={swap}/> }
      </ul>
    </section>
  }
}

view SwapRow(week_id: Text, swap: PastSwap) {
  live summary = describe(swap.moves)

  <li tabindex="-1">
    <div>
      if swap.standing is :undone { <del class="muted">{@summary}</del> } else { <p>{@summary}</p> }
      <small><RelativeTime at={swap.made_at} is_past={true}/></small>
    </div>
    match swap.standing {
      :can_undo => <button
        aria-label="Undo: {@summary}"
        on.click={await Server.swaps.undo(week_id, swap.id)}
      >
        <Icon name={icons.undo_2}/>"Undo"
      </button>
      :stuck(reason) => <small class="muted">"Can't be undone. {reason}"</small>
      :undone => <span class="badge">"Undone"</span>
      :final => <span class="badge">"Final"</span>
    }
  </li>
}

fn describe(moves: [Move]) -> Text {
  given = listed(moves.filter(move => move.count < 0))
  taken = listed(moves.filter(move => move.count > 0))
  if given.is_empty() { return "Took {taken}" }
  if taken.is_empty() { "Gave {given}" } else { "Gave {given} for {taken}" }
}
