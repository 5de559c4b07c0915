// How the screens fit on a phone and on a desk.
import test_tabs { css }
import server/scenarios
import ../share/produce { Item, Offer }
import ./account { take_name }
import ./main { play }
import ./people { invited }
import ./planning { Plan }
import ./testing/farm { Farm, close_swaps, farm_at_cutoff, march, new_farm }
import ./testing/vegetables { corn, giving, kale, short, taking, tomatoes }

const basil = Offer { name: "Basil", unit: "bunch", points: 2, per_box: 0, extras: 4 }
const beets = Offer { name: "Chioggia beets", unit: "bunch", points: 3, per_box: 1, extras: 0 }
const carrots = Offer { name: "Carrots", unit: "bunch", points: 3, per_box: 1, extras: 2 }
const cherry_tomatoes = Offer { ..tomatoes, name: "Cherry tomatoes", extras: 4 }
const eggplant = Offer { name: "Eggplant", unit: "piece", points: 3, per_box: 1, extras: 0 }
const garlic = Offer { name: "Garlic", unit: "bulb", points: 2, per_box: 0, extras: 6 }
const lettuce = Offer { name: "Lettuce", unit: "head", points: 2, per_box: 1, extras: 0 }
const peas = Offer { name: "Snap peas", unit: "pint", points: 4, per_box: 0, extras: 3 }
const sweet_corn = Offer { ..corn, name: "Sweet corn" }
const zucchini = Offer { name: "Zucchini", unit: "piece", points: 1, per_box: 3, extras: 0 }

// The middle of a realistic week. It's also handy for taking screenshots with `stet eval`.
pub fn busy_farm() -> Farm {
  farm = new_farm(Plan {
    pickup: march(4),
    cutoff: march(2).start_of_day() + 20h,
    note: "The first cherry tomatoes are in! There aren't enough for every box, so they're on the table.",
    offers: [
      basil,
      beets,
      carrots,
      sweet_corn,
      eggplant,
      garlic,
      kale,
      lettuce,
      peas,
      cherry_tomatoes,
      zucchini,
    ],
  })

  for (member, name) in [(farm.ann, "Annika"), (farm.bo, "Boris"), (farm.cy, "Carmen")] {
    take_name(member, name)
  }

  others = ["Esther", "Farid", "Grace", "Hiro", "Imani"].map(name => invited(name).0)
  _ = farm.swap(farm.ann, [giving(1, eggplant), taking(1, garlic)])
  _ = farm.swap(farm.ann, [giving(1, zucchini)])
  _ = farm.swap(farm.bo, [giving(2, kale), taking(1, cherry_tomatoes)])
  _ = farm.swap(farm.cy, [
    giving(1, beets),
    giving(2, sweet_corn),
    taking(1, eggplant),
    taking(1, basil),
  ])
  _ = farm.swap(others[1], [giving(3, zucchini), taking(1, carrots)])
  farm
}

test "no screen is wider than a phone" with scenarios, test_tabs {
  set_time_limit(2m)
  play(() => {
    farm = busy_farm()
    tab = farm.ann.open_tab("/")
    tab.resize(360, 740)
    tab.click("Take Cherry tomatoes")
    expect not tab.overflows_horizontally(css("html"))

    office = farm.farmer.open_tab("/")
    office.resize(360, 740)
    addresses: List<Text> = [
      "/packing",
      "/people",
      "/weeks",
      "/weeks/{farm.week}",
      "/weeks/{farm.week}/edit",
    ]
    for address in addresses {
      office.visit(address)
      expect not office.overflows_horizontally(css("html"))
    }
  })
}

test "no screen about a shortfall is wider than a phone" with scenarios, test_tabs {
  set_time_limit(2m)
  play(() => {
    farm = busy_farm()
    close_swaps(farm.farmer, farm.week)
    _ = farm.record(short(9, "Carrots", instead: cherry_tomatoes.item()))
    for (person, address) in [
      (farm.ann, "/"),
      (farm.farmer, "/packing"),
      (farm.farmer, "/weeks/{farm.week}"),
    ] {
      tab = person.open_tab(address)
      tab.resize(360, 740)
      expect not tab.overflows_horizontally(css("html"))
    }

    office = farm.farmer.open_tab("/weeks/{farm.week}/shortfall")
    office.resize(360, 740)
    for (label, text) in [
      ("Vegetable", "Chioggia beets"),
      ("How many are missing", "5"),
      ("Substitute", "listed Cherry tomatoes"),
    ] {
      office.type(label, text)
    }

    expect not office.overflows_horizontally(css("html"))
    office.click("See who goes short")
    expect office.is_visible("Save this shortfall")
      and not office.overflows_horizontally(css("html"))
  })
}

test "on a wide screen, the box is beside the table" with scenarios, test_tabs {
  play(() => {
    tab = busy_farm().ann.open_tab("/")
    tab.resize(1280, 800)
    expect tab.bounding_box(css(".crate")).y == tab.bounding_box(css(".cloth")).y
  })
}

test "every column of the harvest list fits on a screen 1,280 pixels wide"
    with scenarios, test_tabs {
  longest = Item { name: "M".repeat(40), unit: "M".repeat(20), points: 1 }
  substitute = each(Item { name: "Cherry tomatoes", unit: "pint", points: 5 }, longest)
  play(() => {
    farm = farm_at_cutoff()
    _ = farm.record(short(3, "Kale", instead: substitute))
    tab = farm.farmer.open_tab("/weeks/{farm.week}")
    tab.resize(1280, 800)
    expect tab.texts(css("thead th")).last() == "On the table"
    for part in ["html", ".data-table", "th button", "td"] {
      expect not tab.overflows_horizontally(css(part))
    }
  })
}
