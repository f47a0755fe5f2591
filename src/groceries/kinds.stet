// Guesses what sort of thing an entry is.
import ./splitting { is_among, is_letters }

// `usual` is the grams that one buys without giving an amount, and `each` is the grams of one.
pub table Kind | usual: F64 | each: F64 | words: Str {
  melon        | 1800       | 1800      | "melon watermelon cantaloupe honeydew galia"
  baguette     | 300        | 300       | "baguette breadstick ciabatta"
  loaf         | 700        | 700       | "bread loaf loaves sourdough brioche cake"
  milk         | 1030       | 1030      | "milk cream kefir juice"
  eggs         | 400        | 60        | "egg"
  cheese       | 300        | 300       | "cheese cheddar brie gouda parmesan mozzarella feta butter"
  carrot       | 600        | 80        | "carrot parsnip radish"
  leek         | 450        | 200       | "leek celery asparagus scallion cucumber courgette zucchini"
  greens       | 400        | 400       | "lettuce cabbage spinach kale broccoli salad parsley basil herb"
  potato       | 2500       | 180       | "potato spud yam"
  onion        | 750        | 150       | "onion shallot garlic turnip"
  tomato       | 500        | 100       | "tomato"
  apple        | 900        | 160       | "apple pear"
  orange       | 1000       | 180       | "orange clementine satsuma tangerine grapefruit peach"
  lemon        | 300        | 100       | "lemon lime"
  banana       | 750        | 130       | "banana plantain"
  grapes       | 500        | 6         | "grape berry blueberry blackberry raspberry cherry"
  pineapple    | 1300       | 1300      | "pineapple"
  fish         | 450        | 450       | "fish salmon trout cod haddock mackerel herring kipper"
  meat         | 600        | 150       | "sausage salami chorizo bacon ham beef pork lamb mince steak chicken"
  wine         | 1250       | 1250      | "wine champagne prosecco beer cider gin whisky oil vinegar"
  water        | 1500       | 1500      | "water lemonade soda cola tonic bleach detergent shampoo"
  tin          | 420        | 420       | "tin tinned can canned bean soup tuna chickpea"
  jar          | 450        | 450       | "jar jam honey marmalade pickle mustard mayonnaise yogurt yoghurt"
  sack         | 1000       | 1000      | "flour sugar rice oat lentil salt litter"
  box          | 400        | 400       | "cereal cornflake tea coffee pasta spaghetti biscuit cookie cracker"
  paper        | 500        | 120       | "paper tissue towel loo toilet"
  flowers      | 300        | 40        | "flower tulip rose daffodil"
  unfamiliar   | 500        | 250       | ""
}

// The last familiar word decides, so orange juice is no orange. But a tin of anything is a tin.
pub fn kind_in(words: [Text]) -> Kind {
  kinds = words.filter_map(word => if is_letters(word) { kind_named(word) } else { none })
  if kinds.has(:tin) { return :tin }
  if kinds.has(:jar) { return :jar }
  kinds.last() else :unfamiliar
}

fn kind_named(word: Str) -> Kind? { Kind.all.first_where(kind => is_among(word, kind.words)) }

// Fruit and vegetables that have no drawing of their own.
const other_fruit_and_vegetables = """
  apricot avocado coconut cranberry date fig gooseberry kiwi lychee mandarin mango nectarine papaya
  plum pomegranate quince rhubarb strawberry artichoke aubergine beet beetroot cauliflower chili
  chilli eggplant fennel mushroom okra pepper pumpkin sprout squash swede sweetcorn fruit vegetable
  """

// Eggs, fruit and vegetables.
pub fn is_sold_singly(kind: Kind, words: [Text]) -> Bool {
  match kind {
    :eggs | :melon | :apple | :orange | :lemon | :banana | :grapes | :pineapple => true
    :carrot | :leek | :greens | :potato | :onion | :tomato => true
    :baguette | :loaf | :milk | :cheese | :fish | :meat | :wine | :water => false
    :tin | :jar | :sack | :box | :paper | :flowers => false
    :unfamiliar =>
      words.any(word => is_letters(word) and is_among(word, other_fruit_and_vegetables))
  }
}
