// The boxes on a packing list.
import ../../src/packing { Difference, PackingBox }
import ../../src/tally { Tally }
import ../../src/week { Heading }
import ./almanac { Picture }
import ./batches { Batch }
import ./week_parts { Vegetable }

pub view StandardBoxes(week: Heading, boxes: List<PackingBox>, tallies: List<Tally>) {
  <section>
    <h2>"Fill {boxes.size.with_noun("standard box", "standard boxes")}"</h2>
    <EqualBoxes week={week} boxes={boxes} tallies={tallies} differences={[]}/>
  </section>
}

pub view BatchOfBoxes(week: Heading, batch: Batch, tallies: List<Tally>) {
  <section class="batch">
    <hgroup>
      <h2>"Fill a batch of {batch.boxes.size.with_noun("box", "boxes")}"</h2>
      <p>"These aren't standard. Each gets just this."</p>
    </hgroup>
    <EqualBoxes week={week} boxes={batch.boxes} tallies={tallies} differences={batch.differences}/>
  </section>
}

// The whole contents of boxes that all have these differences, and a tick for each.
view EqualBoxes(
  week: Heading,
  boxes: List<PackingBox>,
  tallies: List<Tally>,
  differences: List<Difference>,
) {
  <ul class="recipe">
    for tally in tallies {
      count = differences.first_where(it => it.name == tally.name)?.in_box else tally.per_box
      if count > 0 {
        <li>
          <Picture name={tally.name}/>
          <b>"{count} × {tally.name}"</b>
          <small class="muted">{tally.unit}</small>
        </li>
      }
    }
    if tallies.sum(it => it.per_box) + differences.sum(it => it.change) == 0 {
      <li><b>"Nothing"</b></li>
    }
  </ul>
  <div class="names">
    for box in boxes { <Tick week={week} box={box}/> }
  </div>
}

pub view ChangedBoxes(week: Heading, boxes: List<PackingBox>) {
  <section>
    <hgroup>
      <h2>"Pack {boxes.size.with_noun("changed box", "changed boxes")}"</h2>
      <p>
        if boxes.is_empty() {
          "Everyone has the standard box."
        } else {
          "These aren't counted above. Each is like a standard box, with just these changes."
        }
      </p>
    </hgroup>
    <div class="slips">
      for box in boxes {
        <article class="card slip" class.packed={box.packed_by is not none}>
          <h3><Tick week={week} box={box}/></h3>
          <ul>
            for difference in box.differences.sorted_by(it => it.change > 0) {
              <DifferenceRow difference={difference}/>
            }
          </ul>
          if box.packed_by is some(packer) { <small class="success">"Packed by {packer}"</small> }
        </article>
      }
    </div>
  </section>
}

view DifferenceRow(difference: Difference) {
  <li>
    if difference.change < 0 {
      <span class="badge danger">"Take out {-difference.change}"</span>
    } else {
      <span class="badge success">"Add {difference.change}"</span>
    }
    <Vegetable name={difference.name} unit={difference.unit}/>
    <small class="outcome">"{difference.in_box} in box"</small>
  </li>
}

view Tick(week: Heading, box: PackingBox) {
  live is_packed =
    Server.packing.set_packed.pending_for(box.member)?.is_packed else (box.packed_by is not none)

  if week.stage is :closed {
    <label>
      <input
        type="checkbox"
        checked={@is_packed}
        on.change={Server.packing.set_packed(
          box.member, week.id, checked, box.packed_by, box.differences,
        )}
      />
      <Owner box={box}/>
    </label>
  } else {
    <Owner box={box}/>
  }
}

// The number comes first and is set apart, so that nothing typed in a name can pass for it.
view Owner(box: PackingBox) {
  <span><b class="number">"#{box.number}"</b> " " <bdi>{box.name}</bdi></span>
}
