// Units, and an entry that has several measures.
import ../groceries { grams_of }
import ./shopper { Imperial, Measured, Packs }

test "an amount weighs what it says, however it's written" (amount: Measured) {
  entry = amount.entry(each("flour", "eggs", "quince paste"))
  expect grams_of(entry).is_near(amount.grams(), 1e-9 * amount.grams())
}

test "mg, gr and fl oz are units" {
  expect grams_of("500mg aspirin") == 0.5
  expect grams_of("200gr cheese") == 200.0
  expect grams_of(each("12 fl oz cream", "cream 12 FL. OZ.")) == grams_of("12 oz cream")
}

test "fluid ounces and millilitres can be spelled out" {
  expect grams_of("12 fluid ounce{each("", "s")} cream") == grams_of("12 fl oz cream")
  expect grams_of("500 millilitres cream") == 500.0
  expect grams_of("1,500 {each("millilitre", "milliliters")} cream") == 1500.0
}

test "a comma groups thousands only before three digits and a small unit" {
  expect grams_of(each("1,500 g rice", "1,500ml milk", "1,500,000 mg salt")) == 1500.0
  expect grams_of("1,500.5 grams rice") == 1500.5
  expect grams_of(each("1,50 g yeast", "1,5000 g yeast")) == 1.5
  expect grams_of("1,200 kg flour") == 1200.0
  expect grams_of("1,500 cl wine") == 15.0
  expect grams_of("1,500 melons") == 2700.0
}

test "ounces straight after pounds add to them" {
  expect grams_of("{each("1 lb 8 oz", "1lb8oz", "1 lb. 8 oz.", "1-lb 8-oz")} mince") == 678.0
  expect grams_of(each("2 x 1 lb 8 oz mince", "3 packs mince 1 lb 8 oz x2")) == 1356.0
}

test "pounds and ounces weigh their sum, however they're written" (amount: Imperial, packs: Packs) {
  entry = each("{packs} x {amount.written()} mince", "4 mince pies {amount.written()} x{packs}")
  grams = F64(packs) * amount.grams()
  expect grams_of(entry).is_near(grams, 1e-9 * grams)
}

test "of any other two measures, the later one is used" {
  expect grams_of("1 lb {each("(16 oz)", "- 16 oz", "mince 16 oz", "16 fl oz")}") == 448.0
  expect grams_of(each("1 kg 16 oz", "1 lb 8 oz 16 oz")) == 448.0
  expect grams_of(each("8 oz 1 lb", "2 lb 1 lb")) == 454.0
}
