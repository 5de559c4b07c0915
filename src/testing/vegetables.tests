// The vegetables that tests use. Each name has one set of terms, and a test that needs others says
// so, as in `Offer { ..kale, points: 1 }`.
import ../../share/produce { Item, Missing, Move, Offer }
import ../harvest { Report }

// Most tests use these, which are all in the standard box.
pub const corn = Offer { name: "Corn", unit: "ear", points: 1, per_box: 4, extras: 0 }
pub const kale = Offer { name: "Kale", unit: "bunch", points: 3, per_box: 2, extras: 1 }
pub const leek = Offer { name: "Leek", unit: "piece", points: 2, per_box: 1, extras: 2 }

// Tests of swapping use these. Dill starts only in the boxes, tomatoes only on the table, and
// onions in both.
pub const dill = Offer { name: "Dill", unit: "bunch", points: 3, per_box: 2, extras: 0 }
pub const onions = Offer { name: "Onions", unit: "bulb", points: 1, per_box: 3, extras: 1 }
pub const tomatoes = Offer { name: "Tomatoes", unit: "pint", points: 5, per_box: 0, extras: 2 }

// A substitute that's in no plan.
pub const chard = Item { name: "Chard", unit: "bunch", points: 2 }

pub fn taking(count: Int, offer: Offer) -> Move {
  Move { name: offer.name, unit: offer.unit, points: offer.points, count }
}

pub fn giving(count: Int, offer: Offer) -> Move { taking(-count, offer) }

pub fn short(missing: Missing, vegetable: Str, instead: Item? = none) -> Report {
  Report { vegetable, missing, substitute: instead }
}
