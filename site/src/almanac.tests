test "each suggested name gets its own picture" {
  for kind in Kind.all { expect kind_of(kind.label) == kind }
}

test "a farmer's own names get a likely picture, or else a sprout" {
  expect kind_of("Red Russian KALE") is :kale
  expect kind_of("Tomatoes, cherry") is :tomato
  expect kind_of("Corn salad") is :lettuce
  expect kind_of(each("Peaches", "Peppermint", "Okra", "")) is :sprout
}

test "a vegetable that isn't known is counted by the piece" {
  expect suggested_offer("Golden beets").unit == "bunch"
  expect suggested_offer("Okra").unit == "piece"
}
