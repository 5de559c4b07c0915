// The swap that a member is putting together, and whether they can make it.
import icons { Icon }
import ../../share/produce { Move, cost }
import ../../share/refusal { why_not }
import ../../share/shelves { expected_refusal }
import ../../src/boxes { MyBox }
import ./almanac { Picture }
import ./week_parts { points }

pub view Tray(box: MyBox, moves: List<Move>, is_sending: Bool, on.adjust: Move, on.clear, on.swap) {
  live problem = expected_refusal(box.shelves, box.spare_points, moves)
  live given = moves.filter(move => move.count < 0)
  live taken = moves.filter(move => move.count > 0)

  <aside class="tray" aria-label="Your swap">
    <Side title="You give" moves={@given} is_sending={is_sending} on.adjust={on.adjust(value)}/>
    <Side title="You take" moves={@taken} is_sending={is_sending} on.adjust={on.adjust(value)}/>
    <div class="verdict">
      <p role="status" class.warning={@problem is not none}>
        match @problem {
          some(refusal) => "{why_not(refusal)}"
          none => "You'll have {points(box.spare_points - cost(moves))} to spend."
        }
      </p>
      <div class="row">
        <button class="ghost" disabled={is_sending} on.click={on.clear()}>"Clear"</button>
        <button class="primary" disabled={@problem is not none} on.click={await on.swap()}>
          "Make this swap"
        </button>
      </div>
    </div>
  </aside>
}

view Side(title: Str, moves: List<Move>, is_sending: Bool, on.adjust: Move) {
  <div>
    <h3>"{title} {points(cost(moves).abs())}"</h3>
    <div class="row picks">
      for move in moves {
        <button
          class="small"
          aria-label="One fewer {move.name}"
          disabled={is_sending}
          on.click={on.adjust(Move { ..move, count: if move.count < 0 { 1 } else { -1 } })}
        >
          <Picture name={move.name}/>
          "{move.count.abs()} × {move.name}"
          <Icon name={icons.circle_minus}/>
        </button>
      }
    </div>
  </div>
}
