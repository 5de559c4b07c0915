// Which extras a farmer can take off again.
import server/scenarios { TestClient, kill, start }
import ../share/produce { Offer }
import ./harvest { corn, kale, leek }
import ./main { play }
import ./market { giving, taking }
import ./overview
import ./planning { set_offers }
import ./skips { skipping_farm }
import ./swaps { Farm, in_box }

fn set_extra_corn(farm: Farm, extras: Int) {
  set_offers(farm.farmer, farm.week, [kale, leek, Offer { ..corn, extras }])
}

// How much Corn there is to harvest, and how much is on the table.
fn corn_totals(farm: Farm) -> (Int, Int) {
  tally = farm.farmer.send(Server.overview.one(farm.week)).tallies[0]
  (tally.harvest, tally.on_table)
}

fn pass_corn_from_ann_to_bo(farm: Farm) {
  _ = farm.swap(farm.ann, [giving(4, corn)])
  _ = farm.swap(farm.bo, [giving(2, kale), taking(4, corn)])
}

// Bo has taken Ann's 4 Corn, and the farmer has then added 5 extras. Returns Cy too.
fn overstocked_farm() -> (Farm, TestClient) {
  (farm, cy) = skipping_farm()
  pass_corn_from_ann_to_bo(farm)
  set_extra_corn(farm, 5)
  (farm, cy)
}

test "extras that were added after a trade can be taken off again" with scenarios {
  play(() => {
    (farm, _) = overstocked_farm()
    kill()
    start([])
    set_extra_corn(farm, 0)
    expect corn_totals(farm) == (16, 0) and in_box(farm.bo)[0] == 8
  })
}

test "those that have left the table since can't be" with scenarios {
  play(() => {
    (farm, cy) = overstocked_farm()
    _ = farm.swap(cy, [giving(1, leek), taking(2, corn)])
    expect set_extra_corn(farm, 1) fails e and e.message.contains("taken 2 of the extra Corn")
    set_extra_corn(farm, 2)
    expect corn_totals(farm) == (18, 0)
  })
}

test "extras that were there before a trade count as taken before the gift" with scenarios {
  play(() => {
    (farm, _) = skipping_farm()
    set_extra_corn(farm, 5)
    pass_corn_from_ann_to_bo(farm)
    expect set_extra_corn(farm, 3) fails e and e.message.contains("taken 4 of the extra Corn")
    set_extra_corn(farm, 4)
    expect corn_totals(farm) == (20, 4)
  })
}
