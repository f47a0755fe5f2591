// Guesses what a thing on the list is, and what it weighs.
import text_search
import unicode

// `usual` is the grams that one buys without giving an amount, and `each` is the grams of one.
pub table Kind | usual: F64 | each: F64 | words: Str {
  melon        | 1800       | 1800      | "melon watermelon cantaloupe honeydew galia"
  baguette     | 300        | 300       | "baguette breadstick ciabatta"
  loaf         | 700        | 700       | "bread loaf loaves sourdough brioche cake"
  milk         | 1030       | 1030      | "milk cream kefir juice"
  eggs         | 400        | 60        | "egg"
  cheese       | 300        | 300       | "cheese cheddar brie gouda parmesan mozzarella feta butter"
  carrot       | 600        | 80        | "carrot parsnip radish"
  leek         | 450        | 200       | "leek celery asparagus scallion cucumber courgette zucchini"
  greens       | 400        | 400       | "lettuce cabbage spinach kale broccoli salad parsley basil herb"
  potato       | 2500       | 180       | "potato spud yam"
  onion        | 750        | 150       | "onion shallot garlic turnip"
  tomato       | 500        | 100       | "tomato"
  apple        | 900        | 160       | "apple pear"
  orange       | 1000       | 180       | "orange clementine satsuma tangerine grapefruit peach"
  lemon        | 300        | 100       | "lemon lime"
  banana       | 750        | 130       | "banana plantain"
  grapes       | 500        | 6         | "grape berry blueberry blackberry raspberry cherry"
  pineapple    | 1300       | 1300      | "pineapple"
  fish         | 450        | 450       | "fish salmon trout cod haddock mackerel herring kipper"
  meat         | 600        | 150       | "sausage salami chorizo bacon ham beef pork lamb mince steak chicken"
  wine         | 1250       | 1250      | "wine champagne prosecco beer cider gin whisky oil vinegar"
  water        | 1500       | 1500      | "water lemonade soda cola tonic bleach detergent shampoo"
  tin          | 420        | 420       | "tin tinned can canned bean soup tuna chickpea"
  jar          | 450        | 450       | "jar jam honey marmalade pickle mustard mayonnaise yogurt yoghurt"
  sack         | 1000       | 1000      | "flour sugar rice oat lentil salt litter"
  box          | 400        | 400       | "cereal cornflake tea coffee pasta spaghetti biscuit cookie cracker"
  paper        | 500        | 120       | "paper tissue towel loo toilet"
  flowers      | 300        | 40        | "flower tulip rose daffodil"
  unfamiliar   | 500        | 250       | ""
}

// Before a unit that `groups` thousands, 1,500 is 1500. Before any other, it's one and a half.
table Unit    | grams: F64 | groups: Bool | words: Str {
  milligram   | 0.001      | true         | "mg"
  gram        | 1          | true         | "g gr gram ml millilitre milliliter"
  centilitre  | 10         | false        | "cl"
  kilogram    | 1000       | false        | "kg kilo kilogram l litre liter"
  ounce       | 28         | false        | "oz ounce"
  fluid_ounce | 28         | false        | "floz fluidounce"
  pound       | 454        | false        | "lb pound"
  pint        | 568        | false        | "pt pint"
  gallon      | 3785       | false        | "gal gallon"
}

pub fn kind_of(item: Str) -> Kind { kind_in(entry_of(item).words) }

// The last familiar word decides, so orange juice is no orange. But a tin of anything is a tin.
fn kind_in(words: [Text]) -> Kind {
  kinds = words.filter_map(word => if is_letters(word) { kind_named(word) } else { none })
  if kinds.has(:tin) { return :tin }
  if kinds.has(:jar) { return :jar }
  kinds.last() else :unfamiliar
}

fn kind_named(word: Str) -> Kind? { Kind.all.first_where(kind => is_among(word, kind.words)) }

// A bigger number is taken to describe the packet, as in "80 tea bags".
const max_bare_count = 12.0

// Understands "potatoes", "6 eggs", "a dozen eggs", "1½kg flour" and "2 x 1.5 l water".
pub fn grams_of(item: Str) -> F64 {
  // So it's never NaN, which would be neither heavier nor lighter than anything.
  claim result >= 0.0

  // Prices go first, so that what's on either side of one reads as if it weren't there.
  unpriced = without_prices(entry_of(item))
  plain = with_halves_read(without_articles(unpriced))
  marked = with_stars_read(with_fractions_joined(with_dozens_numbered(plain)))
  words = marked.filter(word => not is_mark(word))
  kind = kind_in(words)
  measure = measure_in(marked)
  is_limited = measure is none and not is_sold_singly(kind, words)
  match count_in(words, is_limited, needs_x: measure is not none) {
    some(count) => count * (measure else kind.each)
    none => measure else kind.usual
  }
}

// The grams of the last number that has a unit. Ounces straight after pounds add to them. This
// needs the marks, to tell "1 lb 8 oz" from "1 lb (16 oz)".
fn measure_in(words: [Text]) -> F64? {
  claim if result is some(grams) { grams > 0.0 }

  var measure: F64? = none, pounds_end: Int? = none
  for at, word in words {
    if not is_figure(word) { continue }
    (unit, end) = unit_at(words, at + 1) else continue
    number = number_in(if unit.groups { ungrouped(word) } else { word }) else continue
    pounds = if unit == :ounce and pounds_end == at { measure } else { none }
    grams = (pounds else 0.0) + number * unit.grams
    if grams > 0.0 {
      measure = grams
      pounds_end = if unit == :pound { end } else { none }
    }
  }

  measure
}

// A number that goes with an x multiplies the count so far. Any other replaces it, unless it's in
// dozens. With `needs_x`, a count that has no x next to it is passed over.
fn count_in(words: [Text], is_limited: Bool, needs_x: Bool) -> F64? {
  claim if result is some(count) { count > 0.0 }

  var count: F64? = none, is_in_dozens = false, follows_x = false
  for at, word in words {
    invariant if count is some(number) { number > 0.0 }

    if word == "x" { follows_x = true }
    if word != "dozen" and not is_figure(word) { continue }
    next = words.get(at + 1) else ""
    if is_figure(word) and (next == "%" or unit_at(words, at + 1) is not none) {
      follows_x = false
      continue
    }

    if needs_x and not is_next_to_x(words, at) { continue }
    if word == "dozen" {
      count = (count else 1.0) * 12.0
      is_in_dozens = true
      follows_x = false
      continue
    }

    multiplies = follows_x or words[at + 1..] is ["x"]
    follows_x = false
    number = number_in(word) else continue
    if is_limited and number > max_bare_count and next != "dozen" { continue }
    if is_in_dozens and not multiplies { break }
    total = if multiplies { (count else 1.0) * number } else { number }
    if total > 0.0 { count = total }  // Two tiny numbers can multiply to nothing.
  }

  count
}

// Whether an x stands next to the count that the word at `at` is part of, such as "2 dozen".
fn is_next_to_x(words: [Text], at: Size) -> Bool {
  last = if words.get(at + 1) is some("dozen") { at + 1 } else { at }
  var first = last
  if words[last] == "dozen" {
    first -= 1
    if words.get(first - 1) is some("a") { first -= 1 }  // as in "a half dozen"
  }

  words.get(first - 1) is some("x") or words.get(last + 1) is some("x")
}

// Fruit and vegetables that have no drawing of their own.
const other_produce = """
  apricot avocado coconut cranberry date fig gooseberry kiwi lychee mandarin mango nectarine papaya
  plum pomegranate quince rhubarb strawberry artichoke aubergine beet beetroot cauliflower chili
  chilli eggplant fennel mushroom okra pepper pumpkin sprout squash swede sweetcorn fruit vegetable
  """

// Eggs, fruit and vegetables.
fn is_sold_singly(kind: Kind, words: [Text]) -> Bool {
  match kind {
    :eggs | :melon | :apple | :orange | :lemon | :banana | :grapes | :pineapple => true
    :carrot | :leek | :greens | :potato | :onion | :tomato => true
    :baguette | :loaf | :milk | :cheese | :fish | :meat | :wine | :water => false
    :tin | :jar | :sack | :box | :paper | :flowers => false
    :unfamiliar => words.any(word => is_among(word, other_produce))
  }
}

fn without_prices(entry: Entry) -> List<Text> {
  var prices = Set<Int>(), next_price = entry.words.size, last_letters: Int? = none

  // This goes backward, so that in "9 € 8€" the first sign finds the 8 already taken.
  for at, word in reverse entry.words {
    if last_letters is none and is_letters(word) { last_letters = at }
    (start, sum_end) = entry.sum_at(at, next_price, last_letters is not none) else continue
    end = price_end(entry.words[..next_price], sum_end)
    for part in start..end { prices.add(part) }
    next_price = start

    // Letters in a price, as in "99p per kg", don't count.
    if last_letters is some(last) and last < end { last_letters = none }
  }

  var rest = List<Text>()
  for at, word in entry.words {
    if not prices.has(at) { rest.push(word) }
  }

  rest
}

// Where the sum of money starts and ends, if the word at `at` is the sign of one.
fn Entry.sum_at(self, at: Size, next_price: Int, letters_follow: Bool) -> (Int, Int)? {
  if @is_small_change(at) { return (number_start(@words, at), at + 1) }
  if @words[at] is not "£" | "$" | "€" { return none }

  next = @words.get(at + 1) else ""
  touches_next = @attached.has(at + 1)
  if @words[at] == "€" and @touches_number(at) and touches_next and next.get(0) is some('0'..='9') {
    return (number_start(@words, at), at + 2)
  }

  // In "£1.99p", both signs have the same number.
  is_next_free = at + 1 < next_price or (touches_next and @is_small_change(at + 2))
  looks_ahead = touches_next or not @touches_number(at)
  if looks_ahead and is_next_free and is_figure(next) {
    has_fraction =
      is_digits(ungrouped(next)) and is_price_fraction(@words[..next_price], at + 2, letters_follow)
    return (at, if has_fraction { at + 3 } else { at + 2 })
  }

  if is_figure(@words.get(at - 1) else "") { (number_start(@words, at), at + 1) } else { none }
}

// The half is part of the price in "wine £3 1/2", "£3 1/2 per kg" and "£3 1/2/100g", but not in
// "£3 1/2 kg flour".
fn is_price_fraction(words: [Text], at: Int, letters_follow: Bool) -> Bool {
  word = words.get(at) else return false
  if is_fraction(word) {
    return not letters_follow or rate_end(words, at + 1) is not none
  }

  word.cut_last('/') is (fraction, some(_)) and is_fraction(fraction)
}

fn Entry.is_small_change(self, at: Int) -> Bool {
  @words.get(at) is some("p" | "¢") and @touches_number(at)
}

// Whether the word at `at` is written straight after a digit or a fraction.
fn Entry.touches_number(self, at: Int) -> Bool {
  @attached.has(at) and @words.get(at - 1)?.chars.last() is some('0'..='9' | '¼' | '½' | '¾')
}

// Where the number starts that ends at `end`.
fn number_start(words: [Text], end: Int) -> Int {
  if is_mixed_number(words, end - 2) { end - 2 } else { end - 1 }
}

// Where a price ends, with whatever it's per, given where its sum of money does.
fn price_end(words: [Text], sum_end: Int) -> Int {
  if rate_end(words, sum_end) is some(end) { return end }

  // A slash between digits is part of their word, as in "£2/100g". The first slash of
  // "£3 1/2/100g" is the sum's own.
  last = words.get(sum_end - 1) else ""
  has_fraction = is_figure(words.get(sum_end - 2) else "")
  (_, per) = if has_fraction { last.cut_last('/') } else { last.cut('/') }
  if per is some(number) { counted_quantity_end(words, sum_end - 1, number) } else { sum_end }
}

// Where a "per 100 g" or a "/dozen" ends, if one starts at `from`.
fn rate_end(words: [Text], from: Int) -> Int? {
  at = past_marks(words, from)
  if words.get(at) is some("per" | "/") { quantity_end(words, at + 1) } else { none }
}

// Where a number, a unit or "dozen", or a number with one of those, ends.
fn quantity_end(words: [Text], from: Int) -> Int? {
  at = past_marks(words, from)
  word = try words.get(at)
  if is_a_dozen(words, at) { return unit_or_dozen_end(words, at + 1) }
  if not is_figure(word) { return unit_or_dozen_end(words, half_end(words, at) else at) }
  counted_quantity_end(words, at, word)
}

// The same, for one that starts with `number`, which is all or the end of the word at `at`.
fn counted_quantity_end(words: [Text], at: Int, number: Str) -> Int {
  (_, after_slash) = number.cut_last('/')
  is_mixed =
    is_digits(ungrouped(after_slash else number)) and is_fraction(words.get(at + 1) else "")
  end = if is_mixed { at + 2 } else { at + 1 }
  has_fraction = is_mixed or ends_in_fraction(number)
  article = if has_fraction { article_end(words, past_marks(words, end)) } else { none }
  unit_or_dozen_end(words, article else end) else end
}

// Where the "a", "an", "of a" or "of an" at `from` ends, if a unit or "dozen" comes next.
fn article_end(words: [Text], from: Int) -> Int? {
  at = if words.get(from) is some("of") { past_marks(words, from + 1) } else { from }
  if words.get(at) is not some("a" | "an") { return none }
  if unit_or_dozen_end(words, at + 1) is none { none } else { at + 1 }
}

fn unit_or_dozen_end(words: [Text], from: Int) -> Int? {
  at = past_marks(words, from)
  if words.get(at) is some("dozen") { at + 1 } else { unit_at(words, at)?.1 }
}

// The unit that's named next, and where its name ends, with any full stop.
fn unit_at(words: [Text], from: Int) -> (Unit, Int)? {
  first = past_marks(words, from)
  word = try words.get(first)
  last = if word is "fl" | "fluid" { past_marks(words, past_stop(words, first + 1)) } else { first }
  name = if last == first { word } else { "{word}{try words.get(last)}" }
  unit = try Unit.all.first_where(each => is_among(name, each.words))
  (unit, past_stop(words, last + 1))
}

fn past_marks(words: [Text], from: Int) -> Int {
  var at = from
  while words.get(at) is some(word) and is_mark(word) { at += 1 }
  at
}

fn past_stop(words: [Text], at: Int) -> Int {
  if words.get(at) is some(".") { at + 1 } else { at }
}

// Drops each comma that has exactly three digits after it.
fn ungrouped(figure: Str) -> Text {
  var plain = ""
  for at, piece in figure.split(',').list() {
    if at > 0 and piece.bytes.skip(0, digits) != 3 { plain.push(',') }
    plain.add(piece)
  }

  plain
}

// Makes "1/2 dozen" of "1/2 a dozen", and "¼ pound" of "¼ of a pound".
fn without_articles(words: [Text]) -> List<Text> {
  var rest = List<Text>(), kept_from = 0
  for at, word in words {
    if not ends_in_fraction(word) { continue }
    if words.get(at + 1) is some("*") and is_a_dozen(words, at + 2) { continue }  // That's an x.
    var start = at + 1
    while words.get(start) is some(next) and is_punctuation(next) { start += 1 }
    end = article_end(words, start) else continue
    rest.extend(words[kept_from..start])
    kept_from = end
  }

  rest.extend(words[kept_from..])
  rest
}

fn with_halves_read(words: [Text]) -> List<Text> {
  var rest = List<Text>(), at = 0
  while at < words.size {
    end = half_end(words, at)
    rest.push(if end is none { words[at] } else { "½" })
    at = end else (at + 1)
  }

  rest
}

// Where the words end that stand for ½ in "half a kilo", "half of an ounce" or "half dozen".
fn half_end(words: [Text], at: Int) -> Int? {
  if words.get(at) is not some("half") { return none }
  next = past_marks(words, at + 1)
  if words.get(next) is some("dozen") { next } else { article_end(words, next) }
}

// Gives every "dozen" a number of its own, so that it never takes an earlier count for one. That's
// 1 in "a dozen", and after any other word.
fn with_dozens_numbered(words: [Text]) -> List<Text> {
  var numbered = List<Text>(), follows_figure = false
  for at, written in words {
    word = if is_a_dozen(words, at) { "1" } else { written[..] }
    if word == "dozen" and not follows_figure { numbered.push("1") }
    numbered.push(word)
    if not is_punctuation(word) { follows_figure = is_figure(word) }
  }

  numbered
}

fn is_a_dozen(words: [Text], at: Int) -> Bool {
  words.get(at) is some("a") and words.get(past_marks(words, at + 1)) is some("dozen")
}

// Makes an x of each * that's between two numbers.
fn with_stars_read(words: [Text]) -> List<Text> {
  List.filled_by(words.size, at => {
    is_times = words[at] == "*" and [at - 1, at + 1].all(side => is_figure(words.get(side) else ""))
    if is_times { "x" } else { words[at] }
  })
}

// Makes one word of "1" and "1/2".
fn with_fractions_joined(words: [Text]) -> List<Text> {
  var joined = List<Text>()
  for at, word in words {
    if is_mixed_number(words, at - 1) { continue }
    joined.push(if is_mixed_number(words, at) { "{word} {words[at + 1]}" } else { word })
  }

  joined
}

// Whether the word at `at` is a whole number, and the next is a fraction.
fn is_mixed_number(words: [Text], at: Int) -> Bool {
  whole = words.get(at) else return false
  fraction = words.get(at + 1) else return false
  is_fraction(fraction) and is_digits(ungrouped(whole))
}

fn is_fraction(word: Str) -> Bool {
  if word is "¼" | "½" | "¾" { return true }
  (above, some(below)) = word.cut('/') else return false
  is_digits(above) and is_digits(below.trim_suffix(".")) and number_in(word) is not none
}

// As "1/2" and "1½" do.
fn ends_in_fraction(word: Str) -> Bool {
  word.chars.last() is some('¼' | '½' | '¾') or is_fraction(word)
}

const digits = ascii_set("0123456789")

fn is_digits(word: Str) -> Bool {
  not word.is_empty() and word.bytes.all(byte => byte.is_digit())
}

// Whether it's written as a number, even as one that's no amount, such as "0" or "1.2.3".
fn is_figure(word: Str) -> Bool {
  word.chars.any(c => c.is_digit() or class_of(c) == :fraction)
}

fn number_in(figure: Str) -> F64? {
  claim if result is some(number) { number > 0.0 }

  spelled = figure.replace("¼", " 1/4").replace("½", " 1/2").replace("¾", " 3/4")
  number = spelled.words().filter_map(term => quotient_in(term)).sum()
  if number > 0.0 and number.is_finite() { number } else { none }
}

fn quotient_in(term: Str) -> F64? {
  (above, below) = term.cut('/')
  (try above.replace(",", ".").to_float()) / (try (below else "1").to_float())
}

fn is_among(word: Str, singulars: Str) -> Bool {
  singulars.words().any(singular => {
    if word.strip_prefix(singular) is some(ending) { return ending is "" | "s" | "es" }
    singular.strip_suffix("y") is some(stem) and word.strip_suffix("ies") == stem
  })
}

type CharClass = letter | numeral | fraction | percent | space | mark

fn class_of(c: Char) -> CharClass {
  match c {
    '0'..='9' | '.' | ',' | '/' => :numeral
    '¼' | '½' | '¾' => :fraction
    '%' => :percent
    else => if unicode.is_letter(c) { :letter } else if c.is_space() { :space } else { :mark }
  }
}

fn is_letters(word: Str) -> Bool { word.chars.all(c => class_of(c) == :letter) }
fn is_mark(word: Str) -> Bool { word.chars.all(c => class_of(c) == :mark) }
fn is_punctuation(word: Str) -> Bool { is_mark(word) or word.chars.all(c => c is '.' | ',') }

// `attached` has the position of each word that has no space before it.
data Entry { words: List<Text> = [], attached: Set<Int> = Set() }

const fraction_slash = "\u{2044}"

// Splits "2× 1½l Crème" into "2", "x", "1½", "l" and "creme". Each mark is a word of its own, which
// is how "2-1/2" differs from "2 1/2".
fn entry_of(item: Str) -> Entry {
  plain = text_search.fold(item).replace("×", " x ").replace(fraction_slash, "/")
  var entry = Entry {}, previous = CharClass.space
  for c in with_punctuation_spaced(plain).chars {
    class = class_of(c)
    continues = class == previous or (previous == :numeral and class == :fraction)
    if class != :space {
      if class == :mark or not continues {
        if previous != :space { entry.attached.add(entry.words.size) }
        entry.words.push("")
      }

      entry.words[entry.words.size - 1].push_char(c)
    }

    previous = class
  }

  entry
}

// Parts a number from a slash or full stops that aren't its own, as in "500g/1lb", "rice...5kg" and
// "approx.5kg".
fn with_punctuation_spaced(text: Str) -> Text {
  chars = text.char_list()
  var spaced = ""
  for at, c in chars {
    (before, after) = (chars.get(at - 1) else ' ', chars.get(at + 1) else ' ')
    match c {
      '/' if not (before.is_digit() and after.is_digit()) => spaced.add(" / ")
      '.' if before != '.' and after == '.' => spaced.add(" .")
      '.' if before == '.' and after != '.' => spaced.add(". ")
      '.' if after.is_digit() and ends_in_word(chars[..at]) => spaced.add(". ")
      else => spaced.push_char(c)
    }
  }

  spaced
}

// The x of "2x.5kg" is a sign, and not a word.
fn ends_in_word(chars: [Char]) -> Bool {
  match chars.last_items(2) {
    [before, 'x'] => unicode.is_letter(before)
    [.., last] => last != 'x' and unicode.is_letter(last)
    else => false
  }
}
