test "every familiar kind has the drawing that a heap refers to" {
  kind = each(Kind.all)
  word = kind.words.words().first() else return
  expect heap([word], 60).text().contains("href='#grocery-{kind.name}'")
  expect definitions([word]).text().contains("<g id='grocery-{kind.name}'><")
}

test "unfamiliar things get parcels of their own" {
  expect parcel("quince paste").text() != parcel("shoelaces").text()
}

test "a heap leaves nothing out" {
  count = each(0, 1, 2, 7, 300)
  expect heap(List.filled_by(count, n => "{n} eggs"), 60).text().count("class='item'") == count
}
