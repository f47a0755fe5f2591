// Cross-stitches the motto and the alphabet.
import markup
import ./cross_stitch
import ./geometry { at }
import ./glyphs
import ./stitches { Floss }

pub table Motto | first_line: Str    | second_line: Str {
  quicker       | "It Is Quicker"    | "This Way."
  one_trip      | "Blessed Are They" | "Who Make One Trip."
  manage        | "No Thank You."    | "I Can Manage."
  system        | "There Is"         | "A System."
  no_need       | "No Need To Put"   | "Anything Down."
  nearly        | "Home Sweet"       | "Very Nearly Home."
}

const motto_square = 8.0

pub fn motto(words: Motto, floss: Floss) -> Html {
  first = cross_stitch.centered(chart_of(words.first_line), at(500, 1054), motto_square, floss)
  second = cross_stitch.centered(chart_of(words.second_line), at(500, 1132), motto_square, floss)
  "<g><title>{words.first_line} {words.second_line}</title>{first}{second}</g>"
}

pub fn alphabet(flosses: [Floss]) -> Html {
  var letters = List<Html>()
  for index, letter in "ABCDEFGHIJKLMNOPQRSTUVWXYZ".bytes {
    center = at(112.5 + 31.0 * F64(index), 124)
    letters.push(
      cross_stitch.centered(glyph(letter), center, 4.5, flosses[index / 2 % flosses.size])
    )
  }

  Html.join(letters)
}

fn chart_of(line: Str) -> Text {
  letters = line.bytes.map(letter => with_room_for_tail(glyph(letter)))
  cross_stitch.beside(letters.map(letter => letter[..]), ".")
}

fn with_room_for_tail(chart: Str) -> Text {
  rows = chart.words().list()
  chart + " {".".repeat(rows[0].size)}".repeat(9 - rows.size)
}

fn glyph(letter: u8) -> Str {
  glyphs.chart_for(Char(letter)) else panic("there's no chart for a letter")
}

test "every motto can be stitched, and fits inside the border" {
  words = each(Motto.all)
  chart = chart_of(each(words.first_line, words.second_line))
  width = cross_stitch.size_of(chart).x
  expect chart.words().all(row => F64(row.size) == width)
  expect width * motto_square < 820.0
}
