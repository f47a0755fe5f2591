test "the first melon rides loose, and the rest is bagged in order" {
  load = pack(["tea", "melon", "jam", "watermelon"])
  expect load.listed_melon == "melon"
  expect load.bags == [["tea"], ["jam"], ["watermelon"]]
}

test "each hand has a bag, however short the list" {
  expect pack(["tea"]) == Load { bags: [["tea"], []], listed_melon: none }
}

test "a long list is shared evenly" {
  load = pack(List.filled_by(100, n => "thing {n}"))
  expect load.bags.map(bag => bag.size) == [13, 13, 13, 13, 12, 12, 12, 12]
}

test "the heaviest is a whole bag, or the melon" {
  expect pack(["tea", "potatoes", "melon"]).heaviest() == :bag(1)
  expect pack(["9 kg tea", "potatoes", "melon"]).heaviest() == :bag(0)
  expect pack(["tea", "potatoes", "6 kg melon"]).heaviest() == :melon
  expect pack(["milk", "milk", "wine", "jam", "jam", "jam"]).heaviest() == :bag(0)
  expect pack(["milk", "milk"]).heaviest() == :bag(0)
}
