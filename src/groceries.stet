// Guesses what a thing on the list is, and what it weighs.
import text_search
import unicode

// `usual` is the grams that one buys without giving an amount, and `each` is the grams of one.
pub table Kind | usual: F64 | each: F64 | words: Str {
  melon        | 1800       | 1800      | "melon watermelon cantaloupe honeydew galia"
  baguette     | 300        | 300       | "baguette breadstick ciabatta"
  loaf         | 700        | 700       | "bread loaf loaves sourdough brioche cake"
  milk         | 1030       | 1030      | "milk cream kefir juice"
  eggs         | 400        | 60        | "egg"
  cheese       | 300        | 300       | "cheese cheddar brie gouda parmesan mozzarella feta butter"
  carrot       | 600        | 80        | "carrot parsnip radish"
  leek         | 450        | 200       | "leek celery asparagus scallion cucumber courgette zucchini"
  greens       | 400        | 400       | "lettuce cabbage spinach kale broccoli salad parsley basil herb"
  potato       | 2500       | 180       | "potato spud yam"
  onion        | 750        | 150       | "onion shallot garlic turnip"
  tomato       | 500        | 100       | "tomato"
  apple        | 900        | 160       | "apple pear"
  orange       | 1000       | 180       | "orange clementine satsuma tangerine grapefruit peach"
  lemon        | 300        | 100       | "lemon lime"
  banana       | 750        | 130       | "banana plantain"
  grapes       | 500        | 6         | "grape berry blueberry blackberry raspberry cherry"
  pineapple    | 1300       | 1300      | "pineapple"
  fish         | 450        | 450       | "fish salmon trout cod haddock mackerel herring kipper"
  meat         | 600        | 150       | "sausage salami chorizo bacon ham beef pork lamb mince steak chicken"
  wine         | 1250       | 1250      | "wine champagne prosecco beer cider gin whisky oil vinegar"
  water        | 1500       | 1500      | "water lemonade soda cola tonic bleach detergent shampoo"
  tin          | 420        | 420       | "tin tinned can canned bean soup tuna chickpea"
  jar          | 450        | 450       | "jar jam honey marmalade pickle mustard mayonnaise yogurt yoghurt"
  sack         | 1000       | 1000      | "flour sugar rice oat lentil salt litter"
  box          | 400        | 400       | "cereal cornflake tea coffee pasta spaghetti biscuit cookie cracker"
  paper        | 500        | 120       | "paper tissue towel loo toilet"
  flowers      | 300        | 40        | "flower tulip rose daffodil"
  unfamiliar   | 500        | 250       | ""
}

table Unit   | grams: F64 | words: Str {
  gram       | 1          | "g gram ml"
  centilitre | 10         | "cl"
  kilogram   | 1000       | "kg kilo kilogram l litre liter"
  ounce      | 28         | "oz ounce"
  pound      | 454        | "lb pound"
  pint       | 568        | "pt pint"
  gallon     | 3785       | "gal gallon"
}

// The last familiar word decides, so orange juice is no orange. But a tin of anything is a tin.
pub fn kind_of(item: Str) -> Kind {
  kinds = words_of(item).filter_map(word => kind_named(word))
  if kinds.has(:tin) { return :tin }
  if kinds.has(:jar) { return :jar }
  kinds.last() else :unfamiliar
}

fn kind_named(word: Str) -> Kind? { Kind.all.first_where(kind => is_among(word, kind.words)) }

// Understands "potatoes", "6 eggs", "a dozen eggs", "5kg flour" and "2 x 1.5 l water".
pub fn grams_of(item: Str) -> F64 {
  words = words_of(item)
  var count: F64? = none, measure: F64? = none
  for at, word in words {
    if word == "dozen" { count = (count else 1.0) * 12.0 }
    number = number_in(word) else continue
    next = words.get(at + 1) else ""
    match Unit.all.first_where(unit => is_among(next, unit.words)) {
      some(unit) => measure = number * unit.grams
      none => if next != "%" { count = number }
    }
  }

  kind = kind_of(item)
  if count is some(times) { times * (measure else kind.each) } else { measure else kind.usual }
}

fn number_in(word: Str) -> F64? {
  if not word.bytes.any(byte => byte.is_digit()) { return none }
  (above, below) = word.cut('/')
  number = (try above.replace(",", ".").to_float()) / (try (below else "1").to_float())
  if number > 0.0 and number.is_finite() { number } else { none }
}

fn is_among(word: Str, singulars: Str) -> Bool {
  singulars.words().any(singular => {
    if word.strip_prefix(singular) is some(ending) { return ending is "" | "s" | "es" }
    singular.strip_suffix("y") is some(stem) and word.strip_suffix("ies") == stem
  })
}

type CharClass = letter | numeral | percent | other

fn class_of(c: Char) -> CharClass {
  match c {
    '0'..='9' | '.' | ',' | '/' => :numeral
    '%' => :percent
    else => if unicode.is_letter(c) { :letter } else { :other }
  }
}

// Splits "2x Crème" into "2", "x" and "creme".
fn words_of(item: Str) -> List<Text> {
  var spaced = "", previous = CharClass.other
  for c in text_search.fold(item).chars {
    class = class_of(c)
    if class != previous { spaced.push(' ') }
    if class != :other { spaced.push_char(c) }
    previous = class
  }

  var words = List<Text>()
  for word in spaced.words() { words.push(word) }
  words
}
