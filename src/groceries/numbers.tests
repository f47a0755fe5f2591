// Mixed numbers, half, a dozen, and the article between a fraction and its unit.
import ../groceries { grams_of }
import ./shopper { Fraction, Measured, Whole, jumble, listed_grams }

test "a whole number and a fraction are their sum" {
  expect grams_of(each("1 1/2 kg flour", "1½ kg flour", "1 ½kg flour")) == 1500.0
  expect grams_of("½ kg potatoes") == 500.0
  expect grams_of("melon ¼.") == 450.0
  expect grams_of("2 1/2 dozen eggs") == 1800.0
  expect grams_of("1 1/2% milk") == grams_of("milk")
}

test "a fraction isn't added to a number that isn't whole, or isn't next to it" {
  expect grams_of("3{each(" x ", " × ", "*")}{each("1/2", "½")} kg flour") == 1500.0
  expect grams_of("{each("3 (", "1-", "2.5 ")}{each("1/2", "½")} kg flour") == 500.0
}

test "half a unit or a dozen is ½ of it" {
  expect grams_of("{each("half a dozen", "half dozen", "a half-dozen")} eggs") == 360.0
  expect grams_of("half a gallon of milk") == 1892.5
  expect grams_of(each("Half an ounce of yeast", "half a fl oz vanilla")) == 14.0
  expect grams_of(each("2 x half a kilo rice", "2 * half a kilo rice")) == 1000.0
  expect grams_of(each("half a dozen x 330 ml", "330 ml x a half dozen")) == 1980.0
  expect grams_of("eggs x12 £2{each(" per ", "/")}{each("half dozen", "half a kilo")}") == 720.0
}

test "half of any unit, or of a dozen, weighs as ½ of it does" (amount: Measured) {
  half = each("half a", "Half an", "half-a", "half of a", "Half-of-an")
  unit = each(amount.unit_name(), "dozen")
  (before, after) = each(("", " eggs"), ("eggs ", ""), ("3 x ", " eggs"), ("3 eggs ", " x2"))
  expect grams_of("{before}{half} {unit}{after}") == grams_of("{before}½ {unit}{after}")
}

test "any other half is no amount" {
  expect grams_of(each("half a melon", "half melon", "half kilo melon", "melon half a")) == 1800.0
}

test "an a between a fraction and its unit or dozen changes nothing" {
  (entry, grams) = each(
    ("1/2 a dozen eggs", 360.0),
    ("¼ of a dozen eggs", 180.0),
    ("half of a dozen eggs", 360.0),
    ("1/2 a gallon milk", 1892.5),
    ("1/4 of a pound of ham", 113.5),
    ("1 lb ½ an ounce yeast", 468.0),
  )

  expect grams_of(entry) == grams
}

// What a shopper might put between a fraction and its unit.
const articles: List<Text> = [" a ", " an ", " of a ", " OF AN ", "-of-a-", "a "]

test "a fraction of a unit or a dozen weighs that much of one" (
  fraction: Fraction,
  amount: Measured,
) {
  (unit, one) = each((amount.unit_name(), amount.measure().grams), ("dozen", 720.0))
  written = "{fraction.written()}{each(articles)}{unit}"
  (entry, times) = each(
    ("{written} of eggs", 1),
    ("6 eggs ({written})", 1),
    ("{amount.packs} x {written} eggs", amount.packs),
    ("eggs {written} x{amount.packs}", amount.packs),
  )

  grams = F64(times) * fraction.size() * one
  expect listed_grams(entry).is_near(grams, 1e-9 * grams)
}

test "an entry weighs as it would with no a between its fraction and its unit or dozen" {
  (fraction, article, unit) = each(("1/2", "a", "dozen"), ("½", "of an", "ounce"))
  before = each("", "eggs x6 £3 ", "eggs x6 £3 per ")
  for left in jumble {
    if left == "€" { continue }  // In "€ 1/2", the fraction is a price.
    for right in jumble {
      expect grams_of("{before}{left} {fraction} {article} {unit} {right} eggs")
        == grams_of("{before}{left} {fraction} {unit} {right} eggs")
    }
  }
}

test "marks and dots don't part a fraction from its a, but an x does" {
  expect grams_of("{each("1/2 (a dozen)", "**½** a dozen", "½...a dozen", "½. A dozen")} eggs")
    == 360.0
  expect grams_of("1/2 {each("x", "*")} a dozen 330 ml beers") == 1980.0
}

test "an a that isn't between a fraction and a unit or dozen stays" {
  expect grams_of(each("1/2 a loaf", "½ of a loaf")) == 350.0
  expect grams_of("{each("0.5", "2 of", "⅓", "1/0", "½ box of", "½ a")} a dozen eggs") == 720.0
  expect grams_of("2 a gallon milk") == grams_of("2 milk")
  expect grams_of("half of a melon") == grams_of("melon")
}

test "a dozen is one dozen, and multiplies nothing without an x" {
  expect grams_of(each("12 eggs (a dozen)", "6 eggs or a dozen", "24 eggs (two dozen)")) == 720.0
  expect grams_of(each("2 boxes of a dozen eggs", "eggs x6 £3 a dozen")) == 720.0
  expect grams_of("half a dozen eggs or a dozen") == 360.0
  expect grams_of("2{each(" x a ", " * a ", " x ", "-", "...", " £3 ")}dozen eggs") == 1440.0
  expect grams_of("eggs 3.50/dozen") == 720.0
  expect grams_of("eggs x6 £3 per {each("", "a ", "1 ")}dozen") == 360.0
}

test "a dozen weighs as 1 dozen does, except after a fraction, and so does dozen after a word" {
  (before, after) =
    each(("", " eggs"), ("6 eggs ", ""), ("2 x 330 ml ", " x3"), ("eggs x6 £3 ", ""))
  for left in jumble {
    for right in jumble {
      counted = grams_of("{before}{left} fresh 1 dozen {right}{after}")
      expect grams_of("{before}{left} fresh dozen {right}{after}") == counted

      // "half a dozen" is six, and in "€ 1" the 1 is a price.
      if left is "half" | "€" { continue }
      dozen = if left is "1/2" | "½" | "1½" { "dozen" } else { "1 dozen" }
      expect grams_of("{before}{left} a dozen {right}{after}")
        == grams_of("{before}{left} {dozen} {right}{after}")
    }
  }
}

test "a * between two numbers is an x" {
  expect grams_of(each("2*6 eggs", "2 * 6 eggs", "2 * eggs 12", "2 eggs * 12")) == 720.0
  expect grams_of("24*330ml beer") == 7920.0
}

test "any two numbers weigh the same with a * between them as with an x" (
  times: Whole,
  amount: Measured,
) {
  gap = each("", " ")
  one = each("{amount.number()} eggs", Measured { ..amount, is_amount_first: true }.entry("rice"))
  expect grams_of("{times}{gap}*{gap}{one}") == grams_of("{times} x {one}")
}
