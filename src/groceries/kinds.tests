import ../groceries { kind_of }

test "things are known in any case, and in the plural" {
  expect kind_of("POTATOES") == :potato
  expect kind_of("blueberries") == :grapes
  expect kind_of("a ripe Melón!") == :melon
  expect kind_of("teapot") == :unfamiliar
  expect kind_of("豆腐") == :unfamiliar
}

test "the last word decides, unless it comes in a tin or a jar" {
  expect kind_of("melon juice") == :milk
  expect kind_of("tinned tomatoes") == :tin
  expect kind_of("jar of onions") == :jar
}

test "every word names just one kind" {
  kind = each(Kind.all)
  for word in kind.words.words() { expect kind_of(word) == kind }
}
