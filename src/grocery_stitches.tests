test "every familiar kind has the drawing that a heap refers to" {
  kind = each(Kind.all)
  word = kind.words.words().first() else return
  expect heap([word], 60).text().contains("href='#grocery-{kind.name}'")
  expect definitions([word]).text().contains("<g id='grocery-{kind.name}'><")
}

test "unfamiliar things get parcels of their own" {
  expect parcel("quince paste").text() != parcel("shoelaces").text()
}

test "a heap leaves nothing out" {
  count = each(0, 1, 2, 7, 300)
  expect heap(List.filled_by(count, n => "{n} eggs"), 60).text().count("class='item'") == count
}

test "a short thing is stitched in front of tall ones, wherever it is on the list" {
  var items: List<Text> = ["leeks", "leeks", "leeks", "leeks"]
  items.insert(each(0..=4), "eggs")
  (_, in_front) = heap(items, 60).text().cut_text("<title>eggs</title>")
  expect in_front is some(rest) and not rest.contains("leeks")
}
