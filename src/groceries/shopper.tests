// Amounts and prices for tests to draw, each with the ways that a shopper might write it down.
// Its units and weights are its own, so that a slip in the program's can't change them too.
import ../groceries { grams_of }
import ../shopping

pub data Measure { grams: F64, spellings: List<Text>, is_grouped: Bool = false }

pub const measures: List<Measure> = [
  Measure { grams: 0.001, spellings: ["mg"], is_grouped: true },
  Measure { grams: 1, spellings: ["g", "gr", "gram", "Grams", "ml"], is_grouped: true },
  Measure { grams: 1, spellings: ["millilitre", "millilitres", "milliliters"], is_grouped: true },
  Measure { grams: 10, spellings: ["cl"] },
  Measure { grams: 1000, spellings: ["kg", "kilos", "L", "litres"] },
  Measure { grams: 28, spellings: ["oz", "fl oz", "fl. oz.", "floz"] },
  Measure { grams: 28, spellings: ["ounces", "fluid ounce", "Fluid Ounces"] },
  Measure { grams: 454, spellings: ["lb", "pounds"] },
  Measure { grams: 568, spellings: ["pt", "pints"] },
  Measure { grams: 3785, spellings: ["gal"] },
]

pub type Whole = Int where 0 <= it <= 2_000_000
pub type Positive = Whole where it > 0
pub type Packs = Int where 1 <= it <= 48

pub type Part = quarter | half | three_quarters | slashed(Packs, Packs) | pasted(Packs, Packs)

// Such as "¾", "1½" or "2 5/8".
pub data Fraction { whole: Positive?, part: Part, is_spaced: Bool }

pub fn Fraction.size(self) -> F64 {
  F64(@whole else 0) + match @part {
    :quarter => 0.25
    :half => 0.5
    :three_quarters => 0.75
    :slashed(above, below) | :pasted(above, below) => F64(above) / F64(below)
  }
}

pub fn Fraction.written(self, has_commas: Bool = false) -> Text {
  (part, needs_gap) = match @part {
    :quarter => ("¼", false)
    :half => ("½", false)
    :three_quarters => ("¾", false)
    :slashed(above, below) => ("{above}/{below}", @whole is not none)
    :pasted(above, below) => ("{above}\u{2044}{below}", @whole is not none)
  }

  lead = @whole.map(whole => in_digits(whole, has_commas)) else ""
  "{lead}{if @is_spaced or needs_gap { " " } else { "" }}{part}"
}

fn in_digits(whole: Whole, has_commas: Bool) -> Text {
  if has_commas { whole.with_commas() } else { "{whole}" }
}

pub type Quarters = Int where 1 <= it <= 3
pub type Decimals = point | comma | thousandths

// Such as "12", "1,25" or "1 1/4".
pub type Numeral = whole(Positive) | decimal(Whole, Quarters, Decimals) | fraction(Fraction)

// Such as "6 x 1½ kg flour" or "tea 1,500g".
pub data Measured {
  packs: Packs,
  numeral: Numeral,
  groups_thousands: Bool,
  unit: u8,
  spelling: u8,
  is_spaced: Bool,
  is_amount_first: Bool,
}

pub fn Measured.measure(self) -> Measure { measures[Int(@unit) % measures.size] }

pub fn Measured.size(self) -> F64 {
  match @numeral {
    :whole(whole) => F64(whole)
    :decimal(whole, quarters, _) => F64(whole) + F64(quarters) / 4.0
    :fraction(fraction) => fraction.size()
  }
}

pub fn Measured.grams(self) -> F64 { F64(@packs) * @size() * @measure().grams }
pub fn Measured.number(self) -> Text { @number_for(@measure().is_grouped) }

fn Measured.number_for(self, is_grouped: Bool) -> Text {
  has_commas = @groups_thousands and is_grouped
  match @numeral {
    :whole(whole) => in_digits(whole, has_commas)
    :fraction(fraction) => fraction.written(has_commas)
    :decimal(whole, quarters, decimals) => in_digits(whole, has_commas) + match decimals {
      :point => ".{25 * quarters}"
      :comma => ",{25 * quarters}"
      :thousandths => "{if is_grouped { "." } else { "," }}{250 * quarters}"
    }
  }
}

pub fn Measured.unit_name(self) -> Text {
  @measure().spellings[Int(@spelling) % @measure().spellings.size]
}

pub fn Measured.entry(self, thing: Str) -> Text {
  packs = if @packs == 1 { "" } else { "{@packs} x " }
  amount = "{packs}{@number()}{if @is_spaced { " " } else { "" }}{@unit_name()}"
  if @is_amount_first { "{amount} {thing}" } else { "{thing} {amount}" }
}

// Such as "1 lb 8 oz".
pub data Imperial { pounds: Measured, ounces: Measured, spelling: u8 }

pub fn Imperial.grams(self) -> F64 { 454.0 * @pounds.size() + 28.0 * @ounces.size() }

pub fn Imperial.written(self) -> Text {
  (pound, ounce) = [("lb", "oz"), ("lbs.", "oz."), ("pounds", "ounces")][Int(@spelling) % 3]
  gap = if @pounds.is_spaced { " " } else { "" }
  (pounds, ounces) = (@pounds.number_for(is_grouped: false), @ounces.number_for(is_grouped: false))
  "{pounds}{gap}{pound} {ounces}{gap}{ounce}"
}

pub type Sign = pound | dollar | euro

// Such as "£12.99", "£ 12.99", "12.99€", "12.99 €", "12€99", "99p" and "99¢".
pub type Tag =
  | sign_first
  | spaced_sign_first
  | sign_last
  | spaced_sign_last
  | euro_inside
  | pence
  | cents

pub type Per = number | unit | dozen | number_and_unit | number_and_dozen | half_unit | half_dozen

// Such as " per 100 g" or "/dozen".
pub data Rate { joint: u8, per: Per, amount: Measured }

pub fn Rate.written(self) -> Text {
  joint = [" per ", " PER ", "/", " / ", " /", "/ "][Int(@joint) % 6]
  gap = if @amount.is_spaced { " " } else { "" }
  match @per {
    :number => "{joint}{@amount.number().trim()}"
    :unit => "{joint}{@amount.unit_name()}"
    :dozen => "{joint}dozen"
    :number_and_unit => "{joint}{@amount.number().trim()}{gap}{@amount.unit_name()}"
    :number_and_dozen => "{joint}{@amount.number().trim()}{gap}dozen"
    :half_unit => "{joint}half a {@amount.unit_name()}"
    :half_dozen => "{joint}half dozen"
  }
}

pub fn Rate.is_bare_fraction(self) -> Bool { @per == :number and @amount.numeral is :fraction(_) }

pub data Price { tag: Tag, sign: Sign, whole: Whole, cents: u8?, has_comma: Bool, rate: Rate? }

pub fn Price.written(self) -> Text { "{@sum()}{@rate?.written() else ""}" }

pub fn Price.sum(self) -> Text {
  sign = ["£", "$", "€"][Int(@sign)]
  point = if @has_comma { "," } else { "." }
  cents = @cents.map(cents => Int(cents % 100).zero_pad(2))
  number = "{@whole}{cents.map(digits => "{point}{digits}") else ""}"
  match @tag {
    :sign_first => "{sign}{number}"
    :spaced_sign_first => "{sign} {number}"
    :sign_last => "{number}{sign}"
    :spaced_sign_last => "{number} {sign}"
    :euro_inside => "{@whole}€{cents else "00"}"
    :pence => "{number}p"
    :cents => "{number}¢"
  }
}

pub const jumble: List<Text> = """
  tea eggs x × * dozen % g kg fl oz 2 6 80 1,500 1.5 1/2 ½ 1½ £3 4€ (£5) € 9p 9¢ 3€50 p per / £2/
  half a fluid ounce lb
  """.words()
  .map(word => word)

// As the program weighs it, which is after reading it from a list.
pub fn listed_grams(entry: Str) -> F64 { shopping.parse(entry).sum(item => grams_of(item)) }
