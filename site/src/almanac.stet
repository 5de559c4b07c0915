// Common vegetables: their pictures, and the terms that are suggested when a farmer adds one.
import unicode
import ../../share/produce { Name, Offer, Points }

// Each case has a picture of the same name in site/public/vegetables.
pub table Kind | label: Str       | unit: Str | points: Points | words: Str {
  beans        | "Green beans"    | "bag"     | 3              | "bean"
  beet         | "Beets"          | "bunch"   | 3              | "beet beetroot"
  broccoli     | "Broccoli"       | "head"    | 4              | "broccoli broccolini"
  cabbage      | "Cabbage"        | "head"    | 3              | "cabbage radicchio"
  carrot       | "Carrots"        | "bunch"   | 3              | "carrot"
  cauliflower  | "Cauliflower"    | "head"    | 4              | "cauliflower romanesco"
  chard        | "Chard"          | "bunch"   | 3              | "chard"
  corn         | "Sweet corn"     | "ear"     | 1              | "corn sweetcorn"
  cucumber     | "Cucumbers"      | "piece"   | 1              | "cucumber"
  eggplant     | "Eggplant"       | "piece"   | 3              | "eggplant aubergine"
  garlic       | "Garlic"         | "bulb"    | 2              | "garlic"
  herbs        | "Basil"          | "bunch"   | 2              | "herb basil parsley cilantro coriander mint sage dill"
  kale         | "Kale"           | "bunch"   | 3              | "kale collard"
  leek         | "Leeks"          | "piece"   | 2              | "leek scallion"
  lettuce      | "Lettuce"        | "head"    | 2              | "lettuce romaine salad"
  mushroom     | "Mushrooms"      | "basket"  | 5              | "mushroom shiitake"
  onion        | "Onions"         | "bulb"    | 1              | "onion shallot"
  peas         | "Snap peas"      | "pint"    | 4              | "pea"
  pepper       | "Peppers"        | "piece"   | 2              | "pepper"
  potato       | "Potatoes"       | "bag"     | 3              | "potato"
  radish       | "Radishes"       | "bunch"   | 2              | "radish"
  spinach      | "Spinach"        | "bag"     | 3              | "spinach arugula choy"
  sprout       | "Microgreens"    | "tray"    | 4              | ""
  squash       | "Winter squash"  | "piece"   | 4              | "squash pumpkin"
  sweet_potato | "Sweet potatoes" | "bag"     | 4              | "yam"
  tomato       | "Tomatoes"       | "pint"    | 5              | "tomato"
  turnip       | "Turnips"        | "bunch"   | 2              | "turnip rutabaga kohlrabi swede"
  zucchini     | "Zucchini"       | "piece"   | 1              | "zucchini courgette"
}

// The last word that's known decides, so "corn salad" is drawn as a salad.
pub fn kind_of(name: Str) -> Kind {
  words = unicode.lower(name).replace("sweet potato", "yam").replace(",", " ")
  words.split(' ').list().filter_map(word => kind_called(word)).last() else :sprout
}

fn kind_called(word: Str) -> Kind? {
  if word.size < 3 { return none }
  Kind.all.first_where(kind => {
    kind.words.split(' ').list().any(known => word.strip_prefix(known) is some("" | "s" | "es"))
  })
}

pub fn suggested_offer(name: Name) -> Offer {
  kind = kind_of(name)
  if kind is :sprout and name != kind.label {
    return Offer { name, unit: "piece", points: 2, per_box: 1, extras: 0 }
  }

  Offer { name, unit: kind.unit, points: kind.points, per_box: 1, extras: 0 }
}

// The name is always written beside it, so the picture has no text of its own.
pub view Picture(name: Str) {
  <img class="picture" src="/vegetables/{kind_of(name).name}.svg" alt="" width="64" height="64"/>
}
