// A price never changes a weight.
import ../groceries { grams_of }
import ./shopper { Fraction, Measured, Price, jumble, measures }

test "a price is no amount" {
  price = each("£12.99", "$ 3", "8,50 €", "3€", "(£1,299.99)", "€0", "£2½", "£2 1/2", "2 ½ €")
  expect grams_of("wine {price}") == grams_of("wine")
  expect grams_of("eggs 6 {price}") == 360.0
}

test "a price at the end of any text leaves its weight alone" (entry: Text, price: Price) {
  expect grams_of("{entry} {price.written()}") == grams_of(entry)
}

test "a price at the end of a jumble of amounts and prices leaves its weight alone" (
  picks: List<u8>,
  price: Price,
) {
  entry = picks.map(pick => jumble[Int(pick) % jumble.size]).join(" ")
  expect grams_of("{entry} {price.written()}") == grams_of(entry)
}

test "an amount beside a price still counts" {
  expect grams_of(each("£3 1/2 kg flour", "£3 ½kg flour", "£1½ 500 g flour")) == 500.0
  expect grams_of(each("eggs 6 € 2", "2 € (6 eggs)", "2€ - 6 eggs", "eggs 6 3€ 2€")) == 360.0
  expect grams_of("apples x6 {each("£2/kg", "£1.20/100g", "2€/kg", "2€/100g")}") == 960.0
}

// Whether it starts with a fraction, a unit or "dozen", which would join a number before it.
fn continues_number(text: Str) -> Bool {
  text.replace("\u{2044}", "/").cut(' ').0.has('/')
    or ["¼", "½", "¾"].any(fraction => text.starts_with(fraction))
    or measures.any(measure => measure.spellings.any(unit => "{text} ".starts_with("{unit} ")))
    or ["oz.", "ounce", "Ounces", "dozen"].any(unit => text.starts_with(unit))
}

test "a price between any two words leaves an entry's weight alone" (
  amount: Measured,
  fraction: Fraction,
  price: Price,
) {
  entry = each(
    amount.entry("flour"),
    "{amount.number()} eggs",
    "tea x {amount.packs}",
    "2 * 6 eggs",
    "2 lb 8 oz mince",
    "half a {amount.unit_name()} flour",
    "half of a dozen eggs",
    "{fraction.written()} a {amount.unit_name()} flour",
    "eggs {fraction.written()} of a dozen",
  )

  words = entry.words().list()
  for at in 0..=words.size {
    before = words[..at].join(" ")
    after = words[at..].join(" ")

    // By the owner's rules, the 6 in "2 € 6 eggs" is the price, and so is all of "£2 per 6 ½ kg".
    is_number_next = after.chars.first() is some('0'..='9' | '¼' | '½' | '¾')
    if price.tag == :spaced_sign_last and price.rate is none and is_number_next { continue }
    if price.rate?.per is some(:number) and continues_number(after) { continue }

    // So is all of "£2 per ½ a kg".
    is_article_next = after.starts_with("a ") or after.starts_with("of a ")
    if price.rate is some(rate) and rate.is_bare_fraction() and is_article_next { continue }

    expect grams_of("{before} {price.written()} {after}") == grams_of(entry)
  }
}

test "a sign takes the number after it, unless it touches only the one before" {
  expect grams_of("2{each(" €", " € ", "£", "$")}6 eggs") == grams_of("2 eggs")
  expect grams_of("2{each("€ ", "£ ", "$ ", "½€ ")}6 eggs") == grams_of("6 eggs")
}

test "pence, cents and a € between digits are prices" {
  price = each("99p", "99P", "50¢", "2½p", "£1.99p", "3€50", "3€50¢")
  expect grams_of("bananas {price}") == grams_of("bananas")
  expect grams_of("wine {price}") == grams_of("wine")
  expect grams_of(each("eggs 6 {price}", "{price} 6 eggs", "{price} eggs 6 9 €")) == 360.0
  expect grams_of("wine £3 1/2 {price}") == grams_of("wine")
}

test "a p or a ¢ has to touch its number, and a p has to be the whole word" {
  expect grams_of("eggs {each("6 p", "6 ¢", "¢6", "p6", "6pk", "6pcs")}") == 360.0
  expect grams_of("milk 2pt") == 1136.0
}

test "what a price is per is part of the price" {
  expect grams_of("eggs x6 £3/dozen") == grams_of("eggs x6")
  rate = each("per 100 g", "/ 100g", "(per 100 g)", "per 5-lb bag", "per 2 dozen", "per 4", "/4")
  expect grams_of("apples x6 {each("£2", "99p", "2 €", "3€50", "£2 1/2")} {rate}") == 960.0
  expect grams_of("wine £3 1/2 {each("per litre", "£4/l")}") == grams_of("wine")
  expect grams_of("eggs x6 £3 1/2{each("/dozen", "/ 100 g", "/1 1/2 kg")}") == 360.0
}

test "a price is per one thing, and only a price is" {
  expect grams_of("{each("£2/kg", "£2 per 100 g", "£2 per 4", "£2 per bag")} 500 g rice") == 500.0
  expect grams_of("£2/£3 1/2 kg rice") == 500.0
  expect grams_of(each("rice per 500 g", "£2 rice per 500 g", "rice £ per 500 g")) == 500.0
}

test "a price can be per a fraction of a unit or a dozen" {
  expect grams_of("eggs x4 £2 per 1/2 a dozen") == 240.0
  expect grams_of("apples x6 £2 per ½ a kilo") == 960.0
}

test "a price that's per a fraction of a unit or a dozen is no amount" (
  price: Price,
  fraction: Fraction,
  amount: Measured,
) {
  per =
    "{each(fraction.written(), "half")}{each(" a ", " of an ")}{each(amount.unit_name(), "dozen")}"
  priced = "{price.sum()}{each(" per ", "/")}{per}"
  expect grams_of("eggs x4 {priced}") == 240.0 and grams_of("{priced} 4 eggs") == 240.0
}

test "what a price is per stops at dots and before half, though an amount wouldn't" {
  expect grams_of("eggs x4 £2 per ½...a dozen") == 720.0
  expect grams_of("£2 per 2 half a kilo rice") == 500.0
}

test "what a price is per takes a * and a mixed number that starts after a slash" {
  expect grams_of("eggs x4 £2 per ½ * a dozen") == 240.0
  expect grams_of("eggs x4 {each("£2/1", "£1/2/1", "£2 per 3/1")} 1/2 kg") == 240.0
}

test "a fraction goes with a dozen unless it's part of a price" {
  expect grams_of(each("eggs £3½ a dozen", "eggs £1/2 a dozen", "eggs x4 £2 per 6 a dozen"))
    == 720.0
  expect grams_of(each("eggs £3 1/2 a dozen", "eggs ½ £3 a dozen", "eggs ½ £3½ a dozen")) == 360.0
}

test "a fraction in a price's own number isn't one of the dozen that follows" (fraction: Fraction) {
  number = fraction.written()
  price = each("{number}€", "{number} €", "{number}p", "£{number.replace(" ", "")}", "£3 1/2/4")
  expect grams_of("eggs {each("", "x6 ")}{price}{each(" a ", " of a ")}dozen") == 720.0
}
