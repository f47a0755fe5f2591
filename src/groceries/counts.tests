// Which numbers are counts, and which of them multiply.
import ../groceries { grams_of }
import ./kinds { Kind }
import ./shopper { Measured, Packs, Whole }

test "other numbers don't set the weight" {
  expect grams_of(each("2% milk", "0 milk", "1/0 milk", "milk...", "infinity milk")) == 1030.0
}

test "with no unit, a number above 12 describes the packet" {
  expect grams_of("{each("80", "13", "12½", "12.5")} tea bags") == grams_of("tea bags")
  expect grams_of("24 fish fingers") == grams_of("fish fingers")
  expect grams_of("200 napkins size L") == grams_of("napkins")
  expect grams_of("20 tins of tomatoes") == grams_of("tins of tomatoes")
  expect grams_of(each("2 x 80 tea bags", "80 tea bags x2")) == 800.0
}

test "smaller counts, dozens, measured packs, eggs, fruit and vegetables are counted" {
  expect grams_of("12 tea bags") == 4800.0
  expect grams_of("13 dozen biscuits") == 62400.0
  expect grams_of(each("24 x 330 ml beer", "330 ml beer x24")) == 7920.0
  expect grams_of("30 eggs") == 1800.0
  expect grams_of(each("20 plums", "20 mushrooms")) == 5000.0
}

const sold_singly =
  "egg melon apple orange lemon banana grape pineapple carrot leek lettuce potato onion tomato"

test "a bare number counts anything up to 12, and then only eggs, fruit and vegetables" (
  number: Whole,
  is_amount_first: Bool,
) {
  kind = each(Kind.all)
  thing = kind.words.words().first() else "widgets"
  for count in [number + 1, 12, 13] {
    entry = if is_amount_first { "{count} {thing}" } else { "{thing} x{count}" }
    is_counted = count <= 12 or sold_singly.words().has(thing)
    expect grams_of(entry) == if is_counted { F64(count) * kind.each } else { kind.usual }
  }
}

test "an x multiplies a count, and a later number doesn't replace dozens" {
  expect grams_of(each("2 x 6 eggs", "6 eggs ×2", "6 eggs 2x", "a dozen eggs size 2")) == 720.0
  expect grams_of("a dozen eggs x2") == 1440.0
  expect grams_of(each("24 x 330 ml beer x2", "2 x beer 24 x 330 ml")) == 15840.0
}

type Few = Int where 1 <= it <= 12

test "several of anything weigh that many times as much" (times: Few, eggs: Packs, rice: Measured) {
  one = each("{eggs} eggs", "eggs x{eggs}", "{eggs} dozen eggs", "a dozen eggs", rice.entry("rice"))
  sign = each("x", "X", "×")
  several = each("{times} {sign} {one}", "{one} {sign}{times}", "{one} ({times}{sign})")
  grams = F64(times) * grams_of(one)
  expect grams_of(several).is_near(grams, 1e-9 * grams)
}

// Such as "2019", "3 dozen" or "a dozen".
type Count = plain(Whole) | dozens(Packs) | a_dozen

table Count.written(self) -> Text {
  :plain(number)  => "{number + 1}"
  :dozens(number) => "{number} dozen"
  :a_dozen        => "a dozen"
}

table Count.size(self) -> F64 {
  :plain(number)  => F64(number + 1)
  :dozens(number) => F64(12 * number)
  :a_dozen        => 12.0
}

test "a count that's given twice counts once" {
  expect grams_of(each("12 eggs (2 x 6)", "a dozen eggs (2 x 6)", "2 x 6 eggs (12)")) == 720.0
  expect grams_of(each("6 beers (6 x 330 ml)", "6 x 330 ml beer 6 pack")) == 1980.0
}

test "of two counts with no x, the later is used, unless the earlier is in dozens" (
  earlier: Count,
  later: Count,
) {
  (first, second) = (earlier.written(), later.written())
  entry =
    each("{first} eggs ({second})", "{first} boxes of {second} eggs", "eggs {first}, {second}")
  used = if earlier is :plain(_) { later } else { earlier }
  expect grams_of(entry) == 60.0 * used.size()
}

test "no later number takes away from dozens" (dozens: Packs, number: Whole) {
  entry = "{dozens} dozen eggs {each("size ", "class ", "(", "")}{number}"
  expect grams_of(entry) == grams_of("{12 * dozens} eggs")
}

test "a count with no x next to it leaves a measure alone" {
  expect grams_of(each("12 eggs 700g", "a dozen eggs 700g", "2 dozen eggs 700g")) == 700.0
  expect grams_of("80 tea bags 250 g") == 250.0
  expect grams_of("wine 2019 75cl") == 750.0
  expect grams_of("2-3 kg potatoes") == 3000.0
  expect grams_of(each("2 tins 400 g", "2 tins x 400 g", "400 g * 2")) == 400.0
}

test "a count with an x next to it multiplies a measure" {
  expect grams_of(each("24 beers 330 ml x24", "2 dozen x 330 ml", "330 ml x 2 dozen")) == 7920.0
  expect grams_of(each("2 x 6 beers 330 ml", "330 ml x a dozen", "(12) x 330 ml")) == 3960.0
  expect grams_of(each("80 tea bags 250 g x2", "2 x tea 80 bags 250 g")) == 500.0
  expect grams_of("6 x 330 ml beer (6 x 330 ml)") == 1980.0
}

test "a measure is multiplied by the count that's next to an x, and by no other" (
  amount: Measured,
  packs: Count,
  other: Count,
) {
  one = Measured { ..amount, packs: 1 }.entry("eggs")
  label = each("{other.written()} big {one}", "{one} {other.written()}", "{other.written()}-{one}")
  expect grams_of(label) == grams_of(one)

  sign = each("x", "×")
  several = each("{packs.written()} {sign} box {label}", "{label} box {sign} {packs.written()}")
  grams = packs.size() * grams_of(one)
  expect grams_of(several).is_near(grams, 1e-9 * grams)
}
