test "every motto can be stitched, and fits inside the border" {
  words = each(Motto.all)
  chart = chart_of(wording.read(each(words.first_line, words.second_line)).lines[0])
  width = cross_stitch.size_of(chart).x
  expect chart.words().all(row => F64(row.size) == width)
  expect width * F64(motto_square) <= F64(full_width) and full_width < 820
}

test "a line's chart is as wide as wrapping takes it to be" {
  [line] = wording.read("Crème ½ Brûlée!").lines else panic("there's no bar")
  width = chart_of(line).words().list()[0].size
  expect wrapping.wrap(line, width).size == 1 and wrapping.wrap(line, width - 1).size == 2
}

fn bottom_of(written: Str) -> Int { motto(wording.read(written), :quicker, :madder).bottom }

test "a line takes more room only for accents that rise above the capitals" {
  expect bottom_of("Eg") == motto_top + 78 and bottom_of("ë") == bottom_of("Eg")
  expect bottom_of("é") == motto_top + 78 + 8 and bottom_of("É") == motto_top + 78 + 24
}

test "my own motto is stitched just as the same one would be if it were chosen" {
  own = motto(wording.read("There Is|A System."), :quicker, :indigo)
  chosen = motto(none, :system, :indigo)
  expect own.stitches.text().ends_with(try chosen.stitches.text().cut_text("</title>").1)
  expect own.bottom == chosen.bottom
}

test "a double quote doesn't look like two single ones" {
  expect chart_of(wording.read("\"").lines[0]) != chart_of(wording.read("''").lines[0])
}
