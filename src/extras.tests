// Which extras a farmer can take off again.
import server/scenarios { kill, start }
import ../share/produce { Offer }
import ./main { play }
import ./market { Market }
import ./overview
import ./swaps
import ./testing/farm { Farm, in_box, new_farm, set_offers }
import ./testing/vegetables { corn, giving, kale, leek, taking }

fn set_extra_corn(farm: Farm, extras: Int) {
  set_offers(farm.farmer, farm.week, [kale, leek, Offer { ..corn, extras }])
}

// How much Corn there is to harvest, and how much is on the table.
fn corn_totals(farm: Farm) -> (Int, Int) {
  tally = farm.farmer.send(Server.overview.one(farm.week)).tallies[0]
  (tally.harvest, tally.on_table)
}

fn pass_corn_from_ann_to_bo(farm: Farm) {
  _ = farm.swap(farm.ann, [giving(4, corn)])
  _ = farm.swap(farm.bo, [giving(2, kale), taking(4, corn)])
}

// Bo has taken Ann's 4 Corn, and the farmer has then added 5 extras.
fn overstocked_farm() -> Farm {
  farm = new_farm()
  pass_corn_from_ann_to_bo(farm)
  set_extra_corn(farm, 5)
  farm
}

test "extras that were added after a trade can be taken off again" with scenarios {
  play(() => {
    farm = overstocked_farm()
    kill()
    start([])
    set_extra_corn(farm, 0)
    expect corn_totals(farm) == (16, 0) and in_box(farm.bo)[0] == 8
  })
}

test "added extras that have since left the table can't be taken off" with scenarios {
  play(() => {
    farm = overstocked_farm()
    _ = farm.swap(farm.cy, [giving(1, leek), taking(2, corn)])
    expect set_extra_corn(farm, 1) fails e and e.message.contains("taken 2 of the extra Corn")
    set_extra_corn(farm, 2)
    expect corn_totals(farm) == (18, 0)
  })
}

test "extras can be taken off once they're put back, but a new gift doesn't stand in for them"
    with scenarios {
  play(() => {
    farm = overstocked_farm()
    swap = farm.swap(farm.cy, [giving(1, leek), taking(2, corn)])
    _ = farm.swap(farm.bo, [giving(3, corn)])
    expect set_extra_corn(farm, 1) fails e and e.message.contains("taken 2 of the extra Corn")
    farm.cy.send(Server.swaps.undo(farm.week, swap))
    set_extra_corn(farm, 0)
    expect corn_totals(farm) == (16, 3)
  })
}

test "extras that are taken after each of two additions add up, through a restart" with scenarios {
  play(() => {
    farm = overstocked_farm()
    _ = farm.swap(farm.cy, [giving(1, leek), taking(2, corn)])
    set_extra_corn(farm, 8)
    _ = farm.swap(farm.di, [giving(1, leek), taking(1, corn)])
    kill()
    start([])
    expect set_extra_corn(farm, 2) fails e
      and e.message
        == "Members have already taken 3 of the extra Corn, so leave at least that many."
    set_extra_corn(farm, 3)
    expect corn_totals(farm) == (19, 0)
  })
}

test "extras that let a member skip count as taken" with scenarios {
  play(() => {
    farm = overstocked_farm()
    farm.skip(farm.ann)
    expect set_extra_corn(farm, 3) fails e and e.message.contains("taken 4 of the extra Corn")
    set_extra_corn(farm, 4)
    expect corn_totals(farm) == (16, 0)
  })
}

test "extras that were there before a trade count as taken before the gift" with scenarios {
  play(() => {
    farm = new_farm()
    set_extra_corn(farm, 5)
    pass_corn_from_ann_to_bo(farm)
    expect set_extra_corn(farm, 3) fails e and e.message.contains("taken 4 of the extra Corn")
    set_extra_corn(farm, 4)
    expect corn_totals(farm) == (20, 4)
  })
}

const members: List<Text> = ["ann", "bo", "cy", "di"]
const much_kale = Offer { ..kale, per_box: 99 }

type Member = Int where 0 <= it < 4
type Few = Int where 1 <= it <= 4
type Extras = Int where 0 <= it <= 9
type Step = give(Member, Few) | take_some(Member, Few) | skip(Member) | set_extras(Extras)

// Everyone has given enough Kale to take plenty of Corn.
fn market_with_points() -> Market {
  var market = Market().with_offers([much_kale, corn])
  for member in members {
    market.add_box(member)
    market.swap(member, [giving(99, kale)])
  }

  market
}

// The plain count has each extra as taken as soon as any Corn leaves the table. It doesn't know
// about putting things back, so once someone has both given and taken, more may come off.
test "the extras that can come off are those that a plain count has on the table" (
  steps: List<Step>,
) {
  var market = market_with_points(), untaken = 0
  var has_given = [false; 4], has_taken = [false; 4]
  for step in steps {
    was = copy market.crops["Corn"]
    _ = match step {
      :give(who, count) => market.swap(members[who], [giving(count, corn)])
      :take_some(who, count) => market.swap(members[who], [taking(count, corn)])
      :skip(who) => if market.members.has(members[who]) { market.skip(members[who]) }
      :set_extras(extras) => market = market.with_offers([much_kale, Offer { ..corn, extras }])
    } catch _ {
      continue
    }

    now = market.crops["Corn"]
    added = now.offer.extras - was.offer.extras
    untaken = max(0, untaken + if added > 0 { added } else { min(0, now.on_table - was.on_table) })
    for who, member in members {
      if now.in_box(member) < was.in_box(member) { has_given[who] = true }
      if now.in_box(member) > was.in_box(member) { has_taken[who] = true }
    }

    is_exact = [0, 1, 2, 3].all(who => not (has_given[who] and has_taken[who]))
    in_boxes = members.sum(member => max(0, now.in_box(member) - 4))
    for extras in 0..now.offer.extras {
      offers = [much_kale, Offer { ..corn, extras }]
      if extras >= now.offer.extras - untaken or extras >= in_boxes {
        _ = market.with_offers(offers)
      } else if is_exact {
        expect market.with_offers(offers) fails :extras_taken(_, count)
          and count == now.offer.extras - untaken
      }
    }
  }
}
