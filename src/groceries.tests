test "things are known in any case, and in the plural" {
  expect kind_of("POTATOES") == :potato
  expect kind_of("blueberries") == :grapes
  expect kind_of("a ripe Melón!") == :melon
  expect kind_of("teapot") == :unfamiliar
  expect kind_of("豆腐") == :unfamiliar
}

test "the last word decides, unless it comes in a tin or a jar" {
  expect kind_of("melon juice") == :milk
  expect kind_of("tinned tomatoes") == :tin
  expect kind_of("jar of onions") == :jar
}

test "an amount sets the weight" {
  expect grams_of("potatoes") == 2500.0
  expect grams_of("6 eggs") == 360.0
  expect grams_of("2 dozen eggs") == 1440.0
  expect grams_of("milk x2") == 2060.0
  expect grams_of("1,5kg flour") == 1500.0
  expect grams_of("1/2 lb cheese") == 227.0
  expect grams_of("6 x 1.5 litres water") == 9000.0
}

test "other numbers don't" {
  expect grams_of(each("2% milk", "0 milk", "1/0 milk", "milk...", "infinity milk")) == 1030.0
}

test "every word names just one kind" {
  kind = each(Kind.all)
  for word in kind.words.words() { expect kind_of(word) == kind }
}

test "anything has a weight" (item: Text) { expect grams_of(item) >= 0.0 }
