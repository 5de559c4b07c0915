// The fields of a week's plan.
import editing { Draft }
import icons { Icon }
import locale
import text_search
import unicode
import widgets/combobox { Combobox }
import ../../share/produce { Name, Offer }
import ../../src/planning { Plan }
import ./almanac { Kind, Picture, suggested_offer }
import ./layout { Field }
import ./week_parts { points }

// `swapped` has the saved terms of the vegetables that members have swapped.
pub view PlanFields(edit plan: Draft<Plan>, swapped: List<Offer>) {
  live names = @plan.offers.map(offer => Text(offer.name.text()))
  live worth =
    @plan.offers.sum(offer => (offer.points.value() else 0) * (offer.per_box.value() else 0))

  // Only the page knows the farmer's time zone, so the server's limit is looser than this.
  live is_cutoff_late = @plan.pickup.value() is some(pickup)
    and @plan.cutoff.value() is some(cutoff)
    and locale.local_date(cutoff) is some(day)
    and day > pickup

  <div class="columns">
    <Field label="Pickup day" type="date" value={edit @plan.pickup} required/>
    <Field
      label="Swaps close"
      type="datetime-local"
      value={edit @plan.cutoff}
      form-problem={if @is_cutoff_late { "Swaps have to close on or before the pickup day." }}
      required
    />
  </div>
  <label>
    "Note to members"
    <textarea value={edit @plan.note} placeholder="What's happening in the fields?"></textarea>
  </label>
  <hgroup>
    <h2>"Vegetables"</h2>
    <p>"A standard box is worth {points(@worth)}."</p>
  </hgroup>
  <div class="offers">
    for i, offer in @plan.offers {
      <OfferFields
        offer={edit @plan.offers[i]}
        fixed={swapped.first_where(it => it.name == offer.name.text())}
        on.remove={_ = @plan.offers.remove(i)}
      />
    }
  </div>
  <VegetablePicker listed={@names} on.add={@plan.offers.add().set(suggested_offer(value))}/>
}

view OfferFields(edit offer: Draft<Offer>, fixed: Offer?, on.remove) {
  live name = @offer.name.text()
  live is_fixed = fixed is not none

  // Someone may swap this vegetable while the farmer is typing new terms for it.
  task restore_fixed_terms {
    restart on @is_fixed

    saved = fixed else return
    @offer.unit.set(saved.unit)
    @offer.points.set(saved.points)
    @offer.per_box.set(saved.per_box)
  }

  <div class="offer" role="group" aria-label={@name}>
    <span class="vegetable">
      <Picture name={@name}/>
      <span>
        <b>{@name}</b>
        if @is_fixed {
          <small class="muted">"Swapped, so only extras can change"</small>
        }
      </span>
    </span>
    <Field label="Unit" aria-label="Unit of {@name}" value={edit @offer.unit} disabled={@is_fixed}/>
    <Field
      label="Points"
      aria-label="Points for {@name}"
      type="number"
      value={edit @offer.points}
      disabled={@is_fixed}
    />
    <Field
      label="Per box"
      aria-label="{@name} per box"
      type="number"
      value={edit @offer.per_box}
      disabled={@is_fixed}
    />
    <Field label="Extras" aria-label="Extras of {@name}" type="number" value={edit @offer.extras}/>
    <button
      type="button"
      class="ghost icon"
      aria-label="Remove {@name}"
      disabled={@is_fixed}
      on.click={on.remove()}
    >
      <Icon name={icons.x}/>
    </button>
  </div>
}

view VegetablePicker(listed: List<Text>, on.add: Name) {
  var typed = ""

  <label class="short-form">
    "Add a vegetable"
    <Combobox
      placeholder="Pick one, or type any name"
      maxlength="40"
      mode={:auto_highlight}
      text={@typed}
      options={suggestions(@typed, listed)}
      no_options="That's already listed."
      on.input={@typed = value}
      on.pick={
        if Name.of(value) is some(name) { on.add(name) }
        @typed = ""
      }
    >
      view row(name) {
        <span class="vegetable"><Picture name={name}/>{name}</span>
      }
    </Combobox>
  </label>
}

// The common vegetables that match, and then what was typed, without any that's listed already.
fn suggestions(typed: Str, listed: [Text]) -> List<Text> {
  wanted = unicode.trim(typed)
  var names = Kind.all.map(kind => Text(kind.label)).sorted()
  names.retain(name => text_search.contains(name, wanted))
  if not wanted.is_empty() and not has_name(names, wanted) { names.push(wanted) }
  names.filter(name => not has_name(listed, name))
}

fn has_name(names: [Text], wanted: Str) -> Bool {
  names.any(name => unicode.lower(name) == unicode.lower(wanted))
}
