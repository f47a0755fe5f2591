import unicode

test "lines, commas and semicolons all separate things" {
  expect parse("milk\r\neggs, brown  bread;tea\n") == ["milk", "eggs", "brown bread", "tea"]
}

test "a line that's broken as some notes apps do it is two lines" {
  expect parse("5 kg potatoes\u{2028}200 g tea") == ["5 kg potatoes", "200 g tea"]
}

test "bullets, boxes and numbering aren't groceries" {
  expect parse("\u{feff}- milk\n* [x] eggs\n12. jam\n3) tea\n• figs\n-")
    == ["milk", "eggs", "jam", "tea", "figs"]
}

test "numbering goes even if it's alone, after a bullet, or has no space after it" {
  expect parse("1. jam\n2. \n3.") == ["jam"]
  expect parse("12.milk\n11)tea\n- 3. jam\n\u{2610} 4. ham") == ["milk", "tea", "jam", "ham"]
  expect parse("* - figs\n---") == ["figs"]
}

test "a number before a run of full stops is an amount, and not numbering" {
  expect parse("30...eggs\n1..5kg rice\n2. ...tea") == ["30...eggs", "1..5kg rice", "...tea"]
}

test "amounts and repeats are kept" {
  expect parse("1,5 kg flour,2 eggs,2 eggs") == ["1,5 kg flour", "2 eggs", "2 eggs"]
}

expect parse("豆腐，米、茶") == ["豆腐，米、茶"]
expect parse(" \n,\t;\u{a0}").is_empty()
expect parse("•\u{feff}").is_empty()

test "no thing is blank, whatever is written" (text: Text) {
  expect parse(text).all(item => not item.is_blank())
}

// Some of these come close to being a separator, a bullet or numbering.
const things: List<Text> = [
  "milk", "x", "2", "2 eggs", "1,5 kg flour", "1.5 l water", "1 1/2 lb cheese", "7-Up", "eggs x 6",
  "jam (2)", "No. 5 flour", "tea - green", "[organic] figs", "豆腐", "crème fraîche", "🍈",
]

const markers: List<Text> = [
  "-",
  "*",
  "+",
  "•",
  "◦",
  "·",
  "\u{2013}",
  "\u{2014}",
  "[ ]",
  "[]",
  "[x]",
  "[X]",
  "☐",
  "☑",
  "✓",
  "1.",
  "3.",
  "12)",
  "100.",
]

const spaces: List<Text> = [" ", "  ", "\t", "\u{a0}", " \u{3000}"]

// These include all that Unicode calls a mandatory line break.
const separators: List<Text> = [
  "\n",
  "\r\n",
  "\r",
  ";",
  ", ",
  " ,",
  "\n\n",
  ",\n",
  "\n-\n",
  "\u{b}",
  "\u{c}",
  "\u{85}",
  "\u{2028}",
  "\u{2029}",
]

data Marker { choice: u8, is_spaced: Bool }

// A line may have a lead-in and no thing.
data Line { thing: u8?, lead_in: List<Marker>, space: u8, is_padded: Bool, separator: u8 }

fn pick(options: [Text], choice: u8) -> Text { options[Int(choice) % options.size] }

fn Line.named(self) -> Text? { @thing.map(choice => pick(things, choice)) }

fn Line.written(self) -> Text {
  var entry = @named() else ""
  for marker in reverse @lead_in {
    mark = pick(markers, marker.choice)
    would_be_decimal = mark.ends_with(".") and entry.get(0) is some('0'..='9')
    entry = "{mark}{if marker.is_spaced or would_be_decimal { " " } else { "" }}{entry}"
  }

  padding = if @is_padded { " " } else { "" }
  "{padding}{entry}{padding}".replace(" ", pick(spaces, @space)) + pick(separators, @separator)
}

test "a list reads back as the things that were written, however it's laid out" (
  lines: List<Line>,
) {
  list = each("", "\u{feff}") + lines.map(line => line.written()).join("")
  expect parse(list) == lines.filter_map(line => line.named())
}

// An x may be the tick in a box.
fn letters_in(text: Str) -> List<Char> {
  text.char_list().filter(c => unicode.is_letter(c) and c is not 'x' | 'X')
}

test "no letter is lost, whatever is written" (text: Text) {
  expect letters_in(parse(text).join("")) == letters_in(text)
}
