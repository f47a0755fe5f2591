// These tests draw amounts, write them down as a shopper might, and have them read back.
import ./groceries { grams_of }
import ./groceries/kinds { Kind }
import ./packing
import ./shopping

data Measure { grams: F64, spellings: List<Text>, is_grouped: Bool = false }

const measures: List<Measure> = [
  Measure { grams: 0.001, spellings: ["mg"], is_grouped: true },
  Measure { grams: 1, spellings: ["g", "gr", "gram", "Grams", "ml"], is_grouped: true },
  Measure { grams: 1, spellings: ["millilitre", "millilitres", "milliliters"], is_grouped: true },
  Measure { grams: 10, spellings: ["cl"] },
  Measure { grams: 1000, spellings: ["kg", "kilos", "L", "litres"] },
  Measure { grams: 28, spellings: ["oz", "fl oz", "fl. oz.", "floz"] },
  Measure { grams: 28, spellings: ["ounces", "fluid ounce", "Fluid Ounces"] },
  Measure { grams: 454, spellings: ["lb", "pounds"] },
  Measure { grams: 568, spellings: ["pt", "pints"] },
  Measure { grams: 3785, spellings: ["gal"] },
]

type Notation = point | comma | thousandths | slash | fraction_slash | glyph | spaced_glyph
type Whole = Int where 0 <= it <= 2_000_000
type Quarters = Int where 0 <= it <= 3
type Packs = Int where 1 <= it <= 48

// Such as "6 x 1½ kg flour" or "tea 1,500g".
data Measured {
  packs: Packs,
  whole: Whole,
  quarters: Quarters,
  notation: Notation,
  groups_thousands: Bool,
  unit: u8,
  spelling: u8,
  is_spaced: Bool,
  is_amount_first: Bool,
} where whole + quarters > 0

fn Measured.measure(self) -> Measure { measures[Int(@unit) % measures.size] }

fn Measured.size(self) -> F64 { F64(@whole) + F64(@quarters) / 4.0 }
fn Measured.grams(self) -> F64 { F64(@packs) * @size() * @measure().grams }
fn Measured.number(self) -> Text { @number_for(@measure().is_grouped) }

fn Measured.number_for(self, is_grouped: Bool) -> Text {
  whole = if @groups_thousands and is_grouped { @whole.with_commas() } else { "{@whole}" }
  if @quarters == 0 { return whole }
  lead = if @whole == 0 { "" } else { whole[..] }
  match @notation {
    :point => "{whole}.{25 * @quarters}"
    :comma => "{whole},{25 * @quarters}"
    :thousandths => "{whole}{if is_grouped { "." } else { "," }}{250 * @quarters}"
    :slash => "{lead} {["1/4", "1/2", "3/4"][@quarters - 1]}"
    :fraction_slash =>
      "{lead} {["1", "1", "3"][@quarters - 1]}\u{2044}{["4", "2", "4"][@quarters - 1]}"
    :glyph => "{lead}{["¼", "½", "¾"][@quarters - 1]}"
    :spaced_glyph => "{lead} {["¼", "½", "¾"][@quarters - 1]}"
  }
}

fn Measured.unit_name(self) -> Text {
  @measure().spellings[Int(@spelling) % @measure().spellings.size]
}

fn Measured.entry(self, thing: Str) -> Text {
  packs = if @packs == 1 { "" } else { "{@packs} x " }
  amount = "{packs}{@number()}{if @is_spaced { " " } else { "" }}{@unit_name()}"
  if @is_amount_first { "{amount} {thing}" } else { "{thing} {amount}" }
}

test "an amount weighs what it says, however it's written" (amount: Measured) {
  entry = amount.entry(each("flour", "eggs", "quince paste"))
  expect grams_of(entry).is_near(amount.grams(), 1e-9 * amount.grams())
}

test "nothing that's carried outweighs what the linen puckers toward" (
  tea: Measured,
  rice: Measured,
  melon: Measured,
) {
  list = "{tea.entry("tea")}, {melon.entry("melon")}\n{rice.entry("rice")}"
  chosen = match packing.pack(shopping.parse(list)).heaviest() {
    :bag(bag) => [tea.grams(), rice.grams()][bag]
    :melon => melon.grams()
  }

  for amount in [tea, rice, melon] { expect amount.grams() <= chosen * (1.0 + 1e-9) }
}

const sold_singly =
  "egg melon apple orange lemon banana grape pineapple carrot leek lettuce potato onion tomato"

test "a bare number counts anything up to 12, and then only eggs, fruit and vegetables" (
  number: Whole,
  is_amount_first: Bool,
) {
  kind = each(Kind.all)
  thing = kind.words.words().first() else "widgets"
  for count in [number + 1, 12, 13] {
    entry = if is_amount_first { "{count} {thing}" } else { "{thing} x{count}" }
    is_counted = count <= 12 or sold_singly.words().has(thing)
    expect grams_of(entry) == if is_counted { F64(count) * kind.each } else { kind.usual }
  }
}

type Few = Int where 1 <= it <= 12

test "several of anything weigh that many times as much" (times: Few, eggs: Packs, rice: Measured) {
  one = each("{eggs} eggs", "eggs x{eggs}", "{eggs} dozen eggs", "a dozen eggs", rice.entry("rice"))
  sign = each("x", "X", "×")
  several = each("{times} {sign} {one}", "{one} {sign}{times}", "{one} ({times}{sign})")
  grams = F64(times) * grams_of(one)
  expect grams_of(several).is_near(grams, 1e-9 * grams)
}

// Such as "2019", "3 dozen" or "a dozen".
type Count = plain(Whole) | dozens(Packs) | a_dozen

table Count.written(self) -> Text {
  :plain(number)  => "{number + 1}"
  :dozens(number) => "{number} dozen"
  :a_dozen        => "a dozen"
}

table Count.size(self) -> F64 {
  :plain(number)  => F64(number + 1)
  :dozens(number) => F64(12 * number)
  :a_dozen        => 12.0
}

test "a measure is multiplied by the count that's next to an x, and by no other" (
  amount: Measured,
  packs: Count,
  other: Count,
) {
  one = Measured { ..amount, packs: 1 }.entry("eggs")
  label = each("{other.written()} big {one}", "{one} {other.written()}", "{other.written()}-{one}")
  expect grams_of(label) == grams_of(one)

  sign = each("x", "×")
  several = each("{packs.written()} {sign} box {label}", "{label} box {sign} {packs.written()}")
  grams = packs.size() * grams_of(one)
  expect grams_of(several).is_near(grams, 1e-9 * grams)
}

test "of two counts with no x, the later is used, unless the earlier is in dozens" (
  earlier: Count,
  later: Count,
) {
  (first, second) = (earlier.written(), later.written())
  entry =
    each("{first} eggs ({second})", "{first} boxes of {second} eggs", "eggs {first}, {second}")
  used = if earlier is :plain(_) { later } else { earlier }
  expect grams_of(entry) == 60.0 * used.size()
}

test "any two numbers weigh the same with a * between them as with an x" (
  times: Whole,
  amount: Measured,
) {
  gap = each("", " ")
  one = each("{amount.number()} eggs", Measured { ..amount, is_amount_first: true }.entry("rice"))
  expect grams_of("{times}{gap}*{gap}{one}") == grams_of("{times} x {one}")
}

test "no later number takes away from dozens" (dozens: Packs, number: Whole) {
  entry = "{dozens} dozen eggs {each("size ", "class ", "(", "")}{number}"
  expect grams_of(entry) == grams_of("{12 * dozens} eggs")
}

test "half of any unit, or of a dozen, weighs as ½ of it does" (amount: Measured) {
  half = each("half a", "Half an", "half-a", "half of a", "Half-of-an")
  unit = each(amount.unit_name(), "dozen")
  (before, after) = each(("", " eggs"), ("eggs ", ""), ("3 x ", " eggs"), ("3 eggs ", " x2"))
  expect grams_of("{before}{half} {unit}{after}") == grams_of("{before}½ {unit}{after}")
}

type Part = quarter | half | three_quarters | slashed(Packs, Packs) | pasted(Packs, Packs)

// Such as "¾", "1½" or "2 5/8".
data Fraction { whole: Packs?, part: Part, is_spaced: Bool }

fn Fraction.size(self) -> F64 {
  F64(@whole else 0) + match @part {
    :quarter => 0.25
    :half => 0.5
    :three_quarters => 0.75
    :slashed(above, below) | :pasted(above, below) => F64(above) / F64(below)
  }
}

fn Fraction.written(self) -> Text {
  gap = if @is_spaced { " " } else { "" }
  part = match @part {
    :quarter => "{gap}¼"
    :half => "{gap}½"
    :three_quarters => "{gap}¾"
    :slashed(above, below) => " {above}/{below}"
    :pasted(above, below) => " {above}\u{2044}{below}"
  }

  if @whole is some(whole) { "{whole}{part}" } else { part.trim() }
}

// What a shopper might put between a fraction and its unit.
const articles: List<Text> = [" a ", " an ", " of a ", " OF AN ", "-of-a-", "a "]

test "a fraction of a unit or a dozen weighs that much of one" (
  fraction: Fraction,
  amount: Measured,
) {
  (unit, one) = each((amount.unit_name(), amount.measure().grams), ("dozen", 720.0))
  written = "{fraction.written()}{each(articles)}{unit}"
  (entry, times) = each(
    ("{written} of eggs", 1),
    ("6 eggs ({written})", 1),
    ("{amount.packs} x {written} eggs", amount.packs),
    ("eggs {written} x{amount.packs}", amount.packs),
  )

  grams = F64(times) * fraction.size() * one
  expect listed_grams(entry).is_near(grams, 1e-9 * grams)
}

// Such as "1 lb 8 oz".
data Imperial { pounds: Measured, ounces: Measured, spelling: u8 }

fn Imperial.grams(self) -> F64 { 454.0 * @pounds.size() + 28.0 * @ounces.size() }

fn Imperial.written(self) -> Text {
  (pound, ounce) = [("lb", "oz"), ("lbs.", "oz."), ("pounds", "ounces")][Int(@spelling) % 3]
  gap = if @pounds.is_spaced { " " } else { "" }
  (pounds, ounces) = (@pounds.number_for(is_grouped: false), @ounces.number_for(is_grouped: false))
  "{pounds}{gap}{pound} {ounces}{gap}{ounce}"
}

test "pounds and ounces weigh their sum, however they're written" (amount: Imperial, packs: Packs) {
  entry = each("{packs} x {amount.written()} mince", "4 mince pies {amount.written()} x{packs}")
  grams = F64(packs) * amount.grams()
  expect grams_of(entry).is_near(grams, 1e-9 * grams)
}

type Sign = pound | dollar | euro

// Such as "£12.99", "£ 12.99", "12.99€", "12.99 €", "12€99", "99p" and "99¢".
type Tag =
  | sign_first
  | spaced_sign_first
  | sign_last
  | spaced_sign_last
  | euro_inside
  | pence
  | cents

type Per = number | unit | dozen | number_and_unit | number_and_dozen | half_unit | half_dozen

// Such as " per 100 g" or "/dozen".
data Rate { joint: u8, per: Per, amount: Measured }

fn Rate.written(self) -> Text {
  joint = [" per ", " PER ", "/", " / ", " /", "/ "][Int(@joint) % 6]
  gap = if @amount.is_spaced { " " } else { "" }
  match @per {
    :number => "{joint}{@amount.number().trim()}"
    :unit => "{joint}{@amount.unit_name()}"
    :dozen => "{joint}dozen"
    :number_and_unit => "{joint}{@amount.number().trim()}{gap}{@amount.unit_name()}"
    :number_and_dozen => "{joint}{@amount.number().trim()}{gap}dozen"
    :half_unit => "{joint}half a {@amount.unit_name()}"
    :half_dozen => "{joint}half dozen"
  }
}

fn Rate.is_bare_fraction(self) -> Bool {
  @per == :number
    and @amount.quarters > 0
    and @amount.notation is not :point | :comma | :thousandths
}

data Price { tag: Tag, sign: Sign, whole: Whole, cents: u8?, has_comma: Bool, rate: Rate? }

fn Price.written(self) -> Text { "{@sum()}{@rate?.written() else ""}" }

fn Price.sum(self) -> Text {
  sign = ["£", "$", "€"][Int(@sign)]
  point = if @has_comma { "," } else { "." }
  cents = @cents.map(cents => Int(cents % 100).zero_pad(2))
  number = "{@whole}{cents.map(digits => "{point}{digits}") else ""}"
  match @tag {
    :sign_first => "{sign}{number}"
    :spaced_sign_first => "{sign} {number}"
    :sign_last => "{number}{sign}"
    :spaced_sign_last => "{number} {sign}"
    :euro_inside => "{@whole}€{cents else "00"}"
    :pence => "{number}p"
    :cents => "{number}¢"
  }
}

test "a price at the end of any text leaves its weight alone" (entry: Text, price: Price) {
  expect grams_of("{entry} {price.written()}") == grams_of(entry)
}

const jumble: List<Text> = """
  tea eggs x × * dozen % g kg fl oz 2 6 80 1,500 1.5 1/2 ½ 1½ £3 4€ (£5) € 9p 9¢ 3€50 p per / £2/
  half a fluid ounce lb
  """.words()
  .map(word => word)

test "a price at the end of a jumble of amounts and prices leaves its weight alone" (
  picks: List<u8>,
  price: Price,
) {
  entry = picks.map(pick => jumble[Int(pick) % jumble.size]).join(" ")
  expect grams_of("{entry} {price.written()}") == grams_of(entry)
}

// Whether it starts with a fraction, a unit or "dozen", which would join a number before it.
fn continues_number(text: Str) -> Bool {
  text.replace("\u{2044}", "/").cut(' ').0.has('/')
    or ["¼", "½", "¾"].any(fraction => text.starts_with(fraction))
    or measures.any(measure => measure.spellings.any(unit => "{text} ".starts_with("{unit} ")))
    or ["oz.", "ounce", "Ounces", "dozen"].any(unit => text.starts_with(unit))
}

test "a price between any two words leaves an entry's weight alone" (
  amount: Measured,
  fraction: Fraction,
  price: Price,
) {
  entry = each(
    amount.entry("flour"),
    "{amount.number()} eggs",
    "tea x {amount.packs}",
    "2 * 6 eggs",
    "2 lb 8 oz mince",
    "half a {amount.unit_name()} flour",
    "half of a dozen eggs",
    "{fraction.written()} a {amount.unit_name()} flour",
    "eggs {fraction.written()} of a dozen",
  )

  words = entry.words().list()
  for at in 0..=words.size {
    before = words[..at].join(" ")
    after = words[at..].join(" ")

    // By the owner's rules, the 6 in "2 € 6 eggs" is the price, and so is all of "£2 per 6 ½ kg".
    is_number_next = after.chars.first() is some('0'..='9' | '¼' | '½' | '¾')
    if price.tag == :spaced_sign_last and price.rate is none and is_number_next { continue }
    if price.rate?.per is some(:number) and continues_number(after) { continue }

    // So is all of "£2 per ½ a kg".
    is_article_next = after.starts_with("a ") or after.starts_with("of a ")
    if price.rate is some(rate) and rate.is_bare_fraction() and is_article_next { continue }

    expect grams_of("{before} {price.written()} {after}") == grams_of(entry)
  }
}

test "a price that's per a fraction of a unit or a dozen is no amount" (
  price: Price,
  fraction: Fraction,
  amount: Measured,
) {
  per =
    "{each(fraction.written(), "half")}{each(" a ", " of an ")}{each(amount.unit_name(), "dozen")}"
  priced = "{price.sum()}{each(" per ", "/")}{per}"
  expect grams_of("eggs x4 {priced}") == 240.0 and grams_of("{priced} 4 eggs") == 240.0
}

test "a fraction in a price's own number isn't one of the dozen that follows" (fraction: Fraction) {
  number = fraction.written()
  price = each("{number}€", "{number} €", "{number}p", "£{number.replace(" ", "")}", "£3 1/2/4")
  expect grams_of("eggs {each("", "x6 ")}{price}{each(" a ", " of a ")}dozen") == 720.0
}

// What a shopper might put between the parts of an entry, with no spaces.
const joints: List<Text> = ["/", "//", "..", "...", "......", ".../"]

// As the program weighs it, which is after reading it from a list.
fn listed_grams(entry: Str) -> F64 { shopping.parse(entry).sum(item => grams_of(item)) }

test "an amount weighs what it says, whatever slash or dots join it to the rest" (
  amount: Measured,
  other: Measured,
  imperial: Imperial,
  eggs: Packs,
) {
  joint = each(joints)
  measure = Measured { ..amount, packs: 1 }.entry("").trim()
  earlier = Measured { ..other, packs: 1 }.entry("").trim()
  (entry, grams) = each(
    ("flour{joint}{measure}", amount.size() * amount.measure().grams),
    ("flour approx.{measure}", amount.size() * amount.measure().grams),
    ("{measure}{joint}flour", amount.size() * amount.measure().grams),
    ("{earlier}{joint}{measure} flour", amount.size() * amount.measure().grams),
    ("{earlier}{joint}{imperial.written().trim()} mince", imperial.grams()),
    ("{eggs}{joint}eggs", 60.0 * F64(eggs)),
    ("eggs{joint}{eggs}", 60.0 * F64(eggs)),
    ("eggs x{eggs}{joint}£5", 60.0 * F64(eggs)),
  )

  expect listed_grams(entry).is_near(grams, 1e-9 * grams)
}

test "any two words weigh the same with spaces around the slash or dots between them" {
  joint = each(joints)
  (before, after) = each(("", " eggs"), ("eggs x6 ", ""), ("2 x ", " kg rice"))
  for left in jumble {
    for right in jumble {
      is_one_number = joint == "/" and left[left.size - 1].is_digit() and right[0].is_digit()
      if is_one_number { continue }
      expect listed_grams("{before}{left}{joint}{right}{after}")
        == listed_grams("{before}{left} {joint} {right}{after}")
    }
  }
}

test "an entry weighs the same with fraction slashes as with plain ones" (
  amount: Measured,
  price: Price,
) {
  entry = each("{amount.entry("rice")} {price.written()}", "500g/{amount.entry("rice").trim()}")
  expect grams_of(entry.replace("/", "\u{2044}")) == grams_of(entry)
}

test "a dozen weighs as 1 dozen does, except after a fraction, and so does dozen after a word" {
  (before, after) =
    each(("", " eggs"), ("6 eggs ", ""), ("2 x 330 ml ", " x3"), ("eggs x6 £3 ", ""))
  for left in jumble {
    for right in jumble {
      counted = grams_of("{before}{left} fresh 1 dozen {right}{after}")
      expect grams_of("{before}{left} fresh dozen {right}{after}") == counted

      // "half a dozen" is six, and in "€ 1" the 1 is a price.
      if left is "half" | "€" { continue }
      dozen = if left is "1/2" | "½" | "1½" { "dozen" } else { "1 dozen" }
      expect grams_of("{before}{left} a dozen {right}{after}")
        == grams_of("{before}{left} {dozen} {right}{after}")
    }
  }
}

test "an entry weighs as it would with no a between its fraction and its unit or dozen" {
  (fraction, article, unit) = each(("1/2", "a", "dozen"), ("½", "of an", "ounce"))
  before = each("", "eggs x6 £3 ", "eggs x6 £3 per ")
  for left in jumble {
    if left == "€" { continue }  // In "€ 1/2", the fraction is a price.
    for right in jumble {
      expect grams_of("{before}{left} {fraction} {article} {unit} {right} eggs")
        == grams_of("{before}{left} {fraction} {unit} {right} eggs")
    }
  }
}

test "the limits that README.md gives for numbering and commas" {
  (list, grams) = each(
    ("9 - milk; 9. milk", [9270.0, 1030.0]),
    ("flour, 2 kg", [1000.0, 2000.0]),
    ("eggs 6,2 leeks; flour 2 kg", [1240.0, 2000.0]),
    ("eggs 6, 2 leeks", [360.0, 400.0]),
  )

  expect shopping.parse(list).map(item => grams_of(item)) == grams
}
