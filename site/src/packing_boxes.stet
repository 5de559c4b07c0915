// The boxes on a packing list.
import ../../src/packing { Difference, PackingBox }
import ../../src/tally { Tally }
import ../../src/week { Heading }
import ./almanac { Picture }
import ./week_parts { Vegetable }

pub view StandardBoxes(week: Heading, boxes: List<PackingBox>, tallies: List<Tally>) {
  <section>
    <h2>"Fill {boxes.size.with_noun("standard box", "standard boxes")}"</h2>
    <ul class="recipe">
      for tally in tallies if tally.per_box > 0 {
        <li>
          <Picture name={tally.name}/>
          <b>"{tally.per_box} × {tally.name}"</b>
          <small class="muted">{tally.unit}</small>
        </li>
      }
    </ul>
    <div class="names">
      for box in boxes { <Tick week={week} box={box}/> }
    </div>
  </section>
}

pub view ChangedBoxes(week: Heading, boxes: List<PackingBox>) {
  <section>
    <hgroup>
      <h2>"Pack {boxes.size.with_noun("changed box", "changed boxes")}"</h2>
      <p>
        if boxes.is_empty() {
          "Everyone has the standard box."
        } else {
          "These aren't counted above. Each is like a standard box, with just these changes."
        }
      </p>
    </hgroup>
    <div class="slips">
      for box in boxes {
        <article class="card slip" class.packed={box.packed_by is not none}>
          <h3><Tick week={week} box={box}/></h3>
          <ul>
            for difference in box.differences.sorted_by(it => it.change > 0) {
              <DifferenceRow difference={difference}/>
            }
          </ul>
          if box.packed_by is some(packer) { <small class="success">"Packed by {packer}"</small> }
        </article>
      }
    </div>
  </section>
}

view DifferenceRow(difference: Difference) {
  <li>
    if difference.change < 0 {
      <span class="badge danger">"Take out {-difference.change}"</span>
    } else {
      <span class="badge success">"Add {difference.change}"</span>
    }
    <Vegetable name={difference.name} unit={difference.unit}/>
    <small class="outcome">"{difference.in_box} in box"</small>
  </li>
}

view Tick(week: Heading, box: PackingBox) {
  live is_packed =
    Server.packing.set_packed.pending_for(box.member)?.is_packed else (box.packed_by is not none)

  if week.stage is :closed {
    <label>
      <input
        type="checkbox"
        checked={@is_packed}
        on.change={Server.packing.set_packed(box.member, week.id, checked, box.packed_by, box.differences)}
      />
      <Owner box={box}/>
    </label>
  } else {
    <Owner box={box}/>
  }
}

// The number comes first and is set apart, so that nothing typed in a name can pass for it.
view Owner(box: PackingBox) {
  <span><b class="number">"#{box.number}"</b> " " <bdi>{box.name}</bdi></span>
}
