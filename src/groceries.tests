// Each rule about amounts is tested in groceries/, beside the module that has it.
import ./packing
import ./shopping
import ./groceries/shopper { Measured }

test "an amount sets the weight" {
  expect grams_of("potatoes") == 2500.0
  expect grams_of("6 eggs") == 360.0
  expect grams_of("2 dozen eggs") == 1440.0
  expect grams_of("milk x2") == 2060.0
  expect grams_of("1,5kg flour") == 1500.0
  expect grams_of("1/2 lb cheese") == 227.0
  expect grams_of("6 x 1.5 litres water") == 9000.0
}

test "anything has a weight" (item: Text) { expect grams_of(item) >= 0.0 }

test "so does an endless count of an amount that rounds to nothing" {
  expect grams_of("0.{"0".repeat(322)}1 mg x 1{"0".repeat(308)} dozen") > 0.0
}

test "nothing that's carried outweighs what the linen puckers toward" (
  tea: Measured,
  rice: Measured,
  melon: Measured,
) {
  list = "{tea.entry("tea")}, {melon.entry("melon")}\n{rice.entry("rice")}"
  chosen = match packing.pack(shopping.parse(list)).heaviest() {
    :bag(bag) => [tea.grams(), rice.grams()][bag]
    :melon => melon.grams()
  }

  for amount in [tea, rice, melon] { expect amount.grams() <= chosen * (1.0 + 1e-9) }
}
