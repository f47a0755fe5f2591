// Cross-stitches the motto and the alphabet.
import markup
import ./cross_stitch
import ./geometry { at }
import ./glyphs
import ./stitches { Floss }

pub table Motto | first_line: Str    | second_line: Str {
  quicker       | "It Is Quicker"    | "This Way."
  one_trip      | "Blessed Are They" | "Who Make One Trip."
  manage        | "No Thank You."    | "I Can Manage."
  system        | "There Is"         | "A System."
  no_need       | "No Need To Put"   | "Anything Down."
  nearly        | "Home Sweet"       | "Very Nearly Home."
}

const motto_square = 8.0

pub fn motto(words: Motto, floss: Floss) -> Html {
  first = cross_stitch.centered(chart_of(words.first_line), at(500, 1054), motto_square, floss)
  second = cross_stitch.centered(chart_of(words.second_line), at(500, 1132), motto_square, floss)
  "<g><title>{words.first_line} {words.second_line}</title>{first}{second}</g>"
}

pub fn alphabet(flosses: [Floss]) -> Html {
  var letters = List<Html>()
  for index, letter in "ABCDEFGHIJKLMNOPQRSTUVWXYZ".bytes {
    center = at(112.5 + 31.0 * F64(index), 124)
    chart = glyphs.chart_for(Char(letter)) else panic("every capital has a chart")
    letters.push(cross_stitch.centered(chart, center, 4.5, flosses[index / 2 % flosses.size]))
  }

  Html.join(letters)
}

// The rows for accents are left out, as far down as they're bare.
fn chart_of(line: Str) -> Text {
  letters = line.char_list().map(c => glyphs.letter_for(c) else panic("a letter has no chart"))
  chart = cross_stitch.beside(letters.map(letter => letter.chart[..]), ".")
  rows = chart.words().list()
  top = rows[..glyphs.accent_rows].find_where(row => row.has('#')) else glyphs.accent_rows
  rows[top..].join(" ")
}

test "every motto can be stitched, and fits inside the border" {
  words = each(Motto.all)
  chart = chart_of(each(words.first_line, words.second_line))
  width = cross_stitch.size_of(chart).x
  expect chart.words().all(row => F64(row.size) == width)
  expect width * motto_square < 820.0
}
