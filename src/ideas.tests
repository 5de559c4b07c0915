import test_tabs { css }
import server/scenarios { becomes_true }
import ../share/ideas { affordable }
import ../share/produce { Count, Offer, Points, cost }
import ../share/shelves { expected_refusal }
import ./boxes { shelves_for }
import ./main { play }
import ./market { Market }
import ./testing/farm { dill_plan, in_box, new_farm, set_offers }
import ./testing/vegetables { dill, giving, onions, taking, tomatoes }

type Few = Int where 0 <= it <= 3
type Price = Int where 1 <= it <= 9
data Terms { points: Price, per_box: Few, extras: Few, is_given: Bool }

// Ann has already given up one of some of the vegetables.
fn market_with(terms: [Terms]) -> Market {
  offers = List.filled_by(terms.size, i => Offer {
    name: "{i}",
    unit: "bag",
    points: terms[i].points,
    per_box: terms[i].per_box,
    extras: terms[i].extras,
  })

  var market = Market().with_offers(offers)
  market.add_box("ann")
  for i, offer in offers {
    if terms[i].is_given and offer.per_box > 0 { market.swap("ann", [giving(1, offer)]) }
  }

  market
}

test "the market accepts every idea, and none gives more than it has to" (terms: [Terms; 4]) {
  market = market_with(terms)
  spare = market.spare_points("ann")
  for idea in affordable(shelves_for(market, "ann"), spare) {
    expect market.refusal("ann", idea.moves()) is none
    left = spare - cost(idea.moves())
    expect idea.given.sum(move => move.count) == -1 or idea.given.all(move => left < move.points)
  }
}

test "there's an idea for everything on the table that the member could get" (terms: [Terms; 4]) {
  market = market_with(terms)
  shelves = shelves_for(market, "ann")
  ideas = affordable(shelves, market.spare_points("ann"))
  for wanted in shelves {
    others = shelves.filter(shelf => shelf != wanted and shelf.in_box > 0)
    all_in = others.map(shelf => shelf.move(-shelf.in_box)) + [wanted.move(1)]
    expect ideas.any(idea => idea.taken.name == wanted.name)
      == (market.refusal("ann", all_in) is none)
  }
}

type Member = ann | bo | cy
data AnyTerms { points: Points, per_box: Count, extras: Count }
type Harvest = List<AnyTerms> where it.size <= 12
type Picks = List<(Member, u16)> where it.size <= 12

test "members can pick one idea after another, whatever the harvest" (
  harvest: Harvest,
  picks: Picks,
) {
  var market = Market().with_offers(List.filled_by(harvest.size, i => {
    AnyTerms { points, per_box, extras } = harvest[i]
    Offer { name: "{i}", unit: "bag of {i}", points, per_box, extras }
  }))

  for member in Member.all { market.add_box(member.name) }
  for (member, pick) in picks {
    (shelves, spare) = (shelves_for(market, member.name), market.spare_points(member.name))
    ideas = affordable(shelves, spare)

    // The tray would otherwise disable its button, and the server would never be asked.
    expect ideas.all(idea => expected_refusal(shelves, spare, idea.moves()) is none)
    if not ideas.is_empty() {
      market.swap(member.name, ideas[Int(pick) % ideas.size].moves())
    }
  }
}

test "a member picks an idea, and the rest follow the table and their points"
    with scenarios, test_tabs {
  play(() => {
    farm = new_farm(dill_plan(4))
    tab = farm.ann.open_tab("/")
    expect tab.is_visible("2 swaps you can afford") and tab.texts(css("[role=tab]")) == ["Dill"]
    expect tab.texts(css(".idea .given")) == ["for 1 × Dill", "for 2 × Dill"]
    expect tab.texts(css(".idea b")) == ["1 × Onions", "1 × Tomatoes"]
    expect tab.texts(css(".idea small")) == ["Leaves you 2 points", "Leaves you 1 point"]
    tab.click("Tomatoes for 2 × Dill")
    tab.click("Make this swap")
    expect in_box(farm.ann) == [0, 3, 1]

    expect tab.texts(css("[role=tab]")) == ["Spare points", "Onions", "Tomatoes"]
    expect tab.is_visible("Onions for 1 spare point")
    tab.click(css("[role=tab]", text: "Onions"))
    expect tab.is_visible("Dill for 2 × Onions") and tab.is_visible("Leaves you 0 points")
    _ = farm.swap(farm.bo, [giving(1, dill), taking(1, onions)])
    expect becomes_true(3s, () => tab.texts(css("[role=tab]")) == ["Onions", "Tomatoes"])
  })
}

test "a dear item is offered for a mix, unless the whole box isn't enough"
    with scenarios, test_tabs {
  play(() => {
    farm = new_farm(dill_plan(4))
    plain_onions = Offer { ..onions, extras: 0 }
    set_offers(farm.farmer, farm.week, [dill, plain_onions, Offer { ..tomatoes, points: 8 }])
    tab = farm.ann.open_tab("/")
    expect tab.is_visible("Tomatoes for 2 × Dill and 2 × Onions")
    set_offers(farm.farmer, farm.week, [dill, plain_onions, Offer { ..tomatoes, points: 10 }])
    expect becomes_true(3s, () => tab.has_text(css("#ideas"), "There's nothing"))
  })
}
