import random

test "the first melon rides loose, and the rest is bagged in order" {
  load = pack(["tea", "melon", "jam", "watermelon"])
  expect load.listed_melon == "melon"
  expect load.bags == [["tea"], ["jam"], ["watermelon"]]
}

test "each hand has a bag, however short the list" {
  expect pack(["tea"]) == Load { bags: [["tea"], []], listed_melon: none }
}

test "a long list is shared evenly" {
  load = pack(List.filled_by(100, n => "thing {n}"))
  expect load.bags.map(bag => bag.size) == [13, 13, 13, 13, 12, 12, 12, 12]
}

test "the heaviest is a whole bag, or the melon" {
  expect pack(["tea", "potatoes", "melon"]).heaviest() == :bag(1)
  expect pack(["9 kg tea", "potatoes", "melon"]).heaviest() == :bag(0)
  expect pack(["tea", "potatoes", "6 kg melon"]).heaviest() == :melon
  expect pack(["milk", "milk", "wine", "jam", "jam", "jam"]).heaviest() == :bag(0)
  expect pack(["milk", "milk"]).heaviest() == :bag(0)
}

test "a tie goes to the melon, and then to the earlier bag" {
  expect pack(["900 g tea", "900 g rice"]).heaviest() == :melon
  expect pack(["900 g tea", "901 g rice", "901 g jam"]).heaviest() == :bag(1)
}

// There are only a few weights, so that bags often tie.
type Hectograms = Int where 1 <= it <= 12
data Purchase { hectograms: Hectograms, is_melon: Bool }

// Each has a name of its own, so that its weight can be looked up in whichever bag it's found.
fn Purchase.entry(self, serial: Int) -> Text {
  "{100 * @hectograms} g {if @is_melon { "melon" } else { "tea" }} {"z".repeat(serial + 1)}"
}

test "however full the bags are, the heaviest is found by adding up what's in each" (
  purchases: List<Purchase>,
  seed: Int,
) {
  // Drawn lists are mostly short, so these are topped up to fill the bags.
  var rng = random.new(seed)
  filling = List.filled_by(each(0, 7, 17, 60), _ => {
    Purchase { hectograms: rng.between(1, 12), is_melon: false }
  })

  var weights = Map<Text, Int>()
  for serial, purchase in purchases + filling {
    weights[purchase.entry(serial)] = purchase.hectograms
  }

  load = pack(weights.keys())
  melon = load.listed_melon.map(name => weights[name]) else 9
  totals = load.bags.map(bag => bag.sum(name => weights[name]))
  most = totals.max() else panic("there are at least two bags")
  expect load.heaviest() == match totals.find(most) {
    some(bag) if most > melon => Burden.bag(bag)
    else => :melon
  }
}
