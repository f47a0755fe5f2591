// Slashes and dots.
import ../groceries { grams_of }
import ./shopper { Imperial, Measured, Packs, Price, jumble, listed_grams }

test "a slash or dots beside a number don't lose the amount" {
  (entry, grams) = each(
    ("500g/1lb 2oz mince", 510.0),
    ("2.5kg/5lb 8oz potatoes", 2494.0),
    ("100g/3½oz sugar", 98.0),
    ("potatoes approx.5kg", 5000.0),
    ("potatoes...5kg", 5000.0),
    ("eggs x30/£5", 1800.0),
    ("eggs x30...£5", 1800.0),
    ("1lb.8oz mince", 678.0),
  )

  expect grams_of(entry) == grams
}

test "a full stop is a decimal point after a space or a lone x" {
  expect grams_of(each(".5 kg flour", "flour .5kg", "flour (.5kg)", "flour/.5kg")) == 500.0
  expect grams_of(each("2x.5kg flour", "2 X.5kg flour", "2×.5kg flour")) == 1000.0
  expect grams_of("cake mix.5kg") == 5000.0
}

// What a shopper might put between the parts of an entry, with no spaces.
const joints: List<Text> = ["/", "//", "..", "...", "......", ".../"]

test "an amount weighs what it says, whatever slash or dots join it to the rest" (
  amount: Measured,
  other: Measured,
  imperial: Imperial,
  eggs: Packs,
) {
  joint = each(joints)
  measure = Measured { ..amount, packs: 1 }.entry("").trim()
  earlier = Measured { ..other, packs: 1 }.entry("").trim()
  (entry, grams) = each(
    ("flour{joint}{measure}", amount.size() * amount.measure().grams),
    ("flour approx.{measure}", amount.size() * amount.measure().grams),
    ("{measure}{joint}flour", amount.size() * amount.measure().grams),
    ("{earlier}{joint}{measure} flour", amount.size() * amount.measure().grams),
    ("{earlier}{joint}{imperial.written().trim()} mince", imperial.grams()),
    ("{eggs}{joint}eggs", 60.0 * F64(eggs)),
    ("eggs{joint}{eggs}", 60.0 * F64(eggs)),
    ("eggs x{eggs}{joint}£5", 60.0 * F64(eggs)),
  )

  expect listed_grams(entry).is_near(grams, 1e-9 * grams)
}

test "any two words weigh the same with spaces around the slash or dots between them" {
  joint = each(joints)
  (before, after) = each(("", " eggs"), ("eggs x6 ", ""), ("2 x ", " kg rice"))
  for left in jumble {
    for right in jumble {
      is_one_number = joint == "/" and left[left.size - 1].is_digit() and right[0].is_digit()
      if is_one_number { continue }
      expect listed_grams("{before}{left}{joint}{right}{after}")
        == listed_grams("{before}{left} {joint} {right}{after}")
    }
  }
}

test "the fraction slash is a slash" {
  expect grams_of("1\u{2044}4 lb ham") == 113.5
  expect grams_of("1 1\u{2044}2 lb mince") == 681.0
}

test "an entry weighs the same with fraction slashes as with plain ones" (
  amount: Measured,
  price: Price,
) {
  entry = each("{amount.entry("rice")} {price.written()}", "500g/{amount.entry("rice").trim()}")
  expect grams_of(entry.replace("/", "\u{2044}")) == grams_of(entry)
}
