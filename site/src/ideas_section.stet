// The swaps that a member can afford, under a tab for each thing that they could give up.
import icons { Icon }
import widgets/tabs
import ../../share/ideas { Idea, Payment }
import ../../share/produce { Move, cost }
import ../../src/boxes { MyBox }
import ./almanac { Picture }
import ./week_parts { listed, points }

pub view IdeasSection(box: MyBox, ideas: List<Idea>, is_sending: Bool, on.pick: List<Move>) {
  var chosen: Payment? = none
  live payments = every_payment(box).filter(payment => ideas.any(idea => idea.payment == payment))

  // The chosen tab may go as the table changes.
  live shown = if @payments.any(payment => @chosen == payment) {
    @chosen
  } else {
    @payments.first()
  }

  <section id="ideas">
    <hgroup>
      <h2>"Swaps you can afford right now"</h2>
      <p>"What would you give up?"</p>
    </hgroup>
    if @shown is some(shown) {
      <tabs.Tabs
        id="payments"
        aria-label="What to give up"
        items={@payments}
        selected={shown}
        on.select={@chosen = value}
      >
        view label(payment) { <PaymentName payment={payment}/> }
      </tabs.Tabs>
      <tabs.Panel id="payments" class="ideas">
        for idea in ideas.filter(it => it.payment == shown) key idea.taken.name {
          <IdeaButton
            idea={idea}
            spare_points={box.spare_points}
            disabled={is_sending}
            on.click={on.pick(idea.moves())}
          />
        }
      </tabs.Panel>
    } else {
      <p class="empty">
        "There's nothing on the table that you can get yet. That changes as others swap."
      </p>
    }
  </section>
}

fn every_payment(box: MyBox) -> List<Payment> {
  [Payment.spare_points] + box.shelves.map(shelf => Payment.giving(shelf.name)) + [Payment.mix]
}

view PaymentName(payment: Payment) {
  match payment {
    :spare_points => { <Icon name={icons.coins}/>"Spare points" }
    :giving(name) => { <Picture name={name}/>{name} }
    :mix => { <Icon name={icons.shopping_basket}/>"A mix" }
  }
}

view IdeaButton(idea: Idea, spare_points: Int, ...button) {
  live price = if idea.given.is_empty() {
    idea.taken.points.with_noun("spare point", "spare points")
  } else {
    listed(idea.given)
  }

  <button class="plain idea" aria-label="{idea.taken.name} for {@price}" ...>
    <Picture name={idea.taken.name}/>
    <span>
      <b>"1 × {idea.taken.name}"</b>
      <span class="given">"for {@price}"</span>
      <small class="muted">"Leaves you {points(spare_points - cost(idea.moves()))}"</small>
    </span>
  </button>
}
