// The charts of the letters.
import unicode

// Every letter's chart has this many rows above the capitals, for accents, and this many from the
// top of the capitals down, which leaves two for tails.
pub const accent_rows = 3
pub const body_rows = 9

// In crosses. The fractions are the widest.
pub const widest_letter = 11
pub type Width = Int where 1 <= it <= widest_letter

pub data Letter { chart: Text, width: Width }

// Returns none for a character that can't be stitched.
pub fn letter_for(c: Char) -> Letter? {
  if chart_for(plain(c)) is some(chart) { return letter_of(chart) }
  if c is not 'À'..='ÿ' { return none }
  [base, mark] = unicode.nfd("{c}").char_list() else return none
  accented(base, mark)
}

// Stands for a character that has no chart.
pub fn lozenge() -> Letter { letter_of("..... ..#.. .###. ##### .###. ..#.. .....") }

table plain(c: Char) -> Char {
  '\u{2018}'..='\u{201b}' => '\''
  '\u{201c}'..='\u{201f}' => '"'
  '\u{2012}'..='\u{2015}' => '-'
  '\u{2044}'              => '/'
  else                    => c
}

fn letter_of(chart: Str) -> Letter {
  rows = chart.words().list()
  bare = " {".".repeat(rows[0].size)} "
  Letter {
    chart: bare.repeat(accent_rows) + chart + bare.repeat(body_rows - rows.size),
    width: rows[0].size,
  }
}

// The accent goes in the rows just above the letter's highest cross.
fn accented(base: Char, mark: Char) -> Letter {
  chart = if base == 'i' { dotless_i } else { chart_for(base) else panic("the base is ASCII") }
  letter = letter_of(chart)
  var rows = letter.chart.words().list()
  top = rows.find_where(row => row.has('#')) else panic("the base has crosses")
  for y, row in accent(mark, letter.width).words().list() { rows[top - accent_rows + y] = row }
  Letter { chart: rows.join(" "), width: letter.width }
}

const dotless_i = "... ... ##. .#. .#. .#. ###"

// By Unicode's combining marks: grave, acute, circumflex, tilde, diaeresis and ring.
table accent(mark: Char, width: Int) -> Str {
  '\u{300}' | 3 => "#.. .#. ..."
  '\u{300}' | 4 => ".#.. ..#. ...."
  '\u{300}' | 5 => ".#... ..#.. ....."
  '\u{301}' | 3 => "..# .#. ..."
  '\u{301}' | 4 => "..#. .#.. ...."
  '\u{301}' | 5 => "...#. ..#.. ....."
  '\u{302}' | 3 => ".#. #.# ..."
  '\u{302}' | 4 => ".##. #..# ...."
  '\u{302}' | 5 => "..#.. .#.#. ....."
  '\u{303}' | 4 => ".#.# #.#. ...."
  '\u{303}' | 5 => ".##.# #..#. ....."
  '\u{308}' | 3 => "... #.# ..."
  '\u{308}' | 4 => ".... #..# ...."
  '\u{308}' | 5 => "..... .#.#. ....."
  '\u{30a}' | 5 => "..#.. .#.#. ..#.."
  _         | _ => panic("Latin-1 has no such letter")
}

// A capital is seven rows high, and any rows after the seventh hang below the line.
pub table chart_for(c: Char) -> Str? {
  'A'  => ".###. #...# #...# ##### #...# #...# #...#"
  'B'  => "####. #...# #...# ####. #...# #...# ####."
  'C'  => ".###. #...# #.... #.... #.... #...# .###."
  'D'  => "####. .#..# .#..# .#..# .#..# .#..# ####."
  'E'  => "##### #.... #.... ####. #.... #.... #####"
  'F'  => "##### #.... #.... ####. #.... #.... #...."
  'G'  => ".###. #...# #.... #.### #...# #...# .###."
  'H'  => "#...# #...# #...# ##### #...# #...# #...#"
  'I'  => "### .#. .#. .#. .#. .#. ###"
  'J'  => "..### ...#. ...#. ...#. #..#. #..#. .##.."
  'K'  => "#...# #..#. #.#.. ##... #.#.. #..#. #...#"
  'L'  => "#.... #.... #.... #.... #.... #...# #####"
  'M'  => "#...# ##.## #.#.# #.#.# #...# #...# #...#"
  'N'  => "#...# ##..# ##..# #.#.# #..## #..## #...#"
  'O'  => ".###. #...# #...# #...# #...# #...# .###."
  'P'  => "####. #...# #...# ####. #.... #.... #...."
  'Q'  => ".###. #...# #...# #...# #...# #.#.# .###. ...##"
  'R'  => "####. #...# #...# ####. #.#.. #..#. #...#"
  'S'  => ".###. #...# #.... .###. ....# #...# .###."
  'T'  => "##### #.#.# ..#.. ..#.. ..#.. ..#.. .###."
  'U'  => "#...# #...# #...# #...# #...# #...# .###."
  'V'  => "#...# #...# #...# #...# .#.#. .#.#. ..#.."
  'W'  => "#.....# #.....# #..#..# #..#..# #.#.#.# .#...#. .#...#."
  'X'  => "#...# #...# .#.#. ..#.. .#.#. #...# #...#"
  'Y'  => "#...# #...# .#.#. ..#.. ..#.. ..#.. .###."
  'Z'  => "##### ....# ...#. ..#.. .#... #.... #####"
  'a'  => "..... ..... .##.. ...#. .###. #..#. .####"
  'b'  => "#... #... ###. #..# #..# #..# ###."
  'c'  => ".... .... .### #... #... #... .###"
  'd'  => "...# ...# .### #..# #..# #..# .###"
  'e'  => ".... .... .##. #..# #### #... .###"
  'f'  => "..## .#.. ###. .#.. .#.. .#.. .#.."
  'g'  => ".... .... .### #..# #..# #..# .### ...# ###."
  'h'  => "#... #... ###. #..# #..# #..# #..#"
  'i'  => ".#. ... ##. .#. .#. .#. ###"
  'j'  => "..# ... .## ..# ..# ..# ..# ..# ##."
  'k'  => "#... #... #..# #.#. ##.. #.#. #..#"
  'l'  => "##. .#. .#. .#. .#. .#. ###"
  'm'  => "..... ..... ####. #.#.# #.#.# #.#.# #.#.#"
  'n'  => ".... .... ###. #..# #..# #..# #..#"
  'o'  => ".... .... .##. #..# #..# #..# .##."
  'p'  => ".... .... ###. #..# #..# #..# ###. #... #..."
  'q'  => ".... .... .### #..# #..# #..# .### ...# ...#"
  'r'  => ".... .... #.## ##.. #... #... #..."
  's'  => ".... .... .### #... .##. ...# ###."
  't'  => ".#.. .#.. ###. .#.. .#.. .#.# ..#."
  'u'  => ".... .... #..# #..# #..# #..# .###"
  'v'  => "..... ..... #...# #...# .#.#. .#.#. ..#.."
  'w'  => "..... ..... #...# #...# #.#.# #.#.# .#.#."
  'x'  => "..... ..... #...# .#.#. ..#.. .#.#. #...#"
  'y'  => ".... .... #..# #..# #..# #..# .### ...# ###."
  'z'  => ".... .... #### ...# .##. #... ####"
  '0'  => ".##. #..# #..# #..# #..# #..# .##."
  '1'  => "..#. .##. #.#. ..#. ..#. ..#. ####"
  '2'  => ".##. #..# ...# ..#. .#.. #... ####"
  '3'  => "###. ...# ...# .##. ...# ...# ###."
  '4'  => "...#. ..##. .#.#. #..#. ##### ...#. ...#."
  '5'  => "#### #... ###. ...# ...# #..# .##."
  '6'  => ".##. #... #... ###. #..# #..# .##."
  '7'  => "#### ...# ...# ..#. .#.. .#.. .#.."
  '8'  => ".##. #..# #..# .##. #..# #..# .##."
  '9'  => ".##. #..# #..# .### ...# ...# .##."
  ' '  => ".. .. .. .. .. .. .."
  '!'  => "# # # # # . #"
  '"'  => "#..# #..# .... .... .... .... ...."
  '#'  => ".#.#. .#.#. ##### .#.#. ##### .#.#. .#.#."
  '$'  => "..#.. .#### #.#.. .###. ..#.# ####. ..#.."
  '%'  => "##..# ##..# ...#. ..#.. .#... #..## #..##"
  '&'  => ".##.. #..#. #.#.. .#... #.#.# #..#. .##.#"
  '\'' => "# # . . . . ."
  '('  => ".# #. #. #. #. #. .#"
  ')'  => "#. .# .# .# .# .# #."
  '*'  => "..#.. #.#.# .###. #.#.# ..#.. ..... ....."
  '+'  => "..... ..#.. ..#.. ##### ..#.. ..#.. ....."
  ','  => ".. .. .. .. .. .. .# .# #."
  '-'  => "... ... ... ... ### ... ..."
  '.'  => ". . . . . . #"
  '/'  => "....# ....# ...#. ..#.. .#... #.... #...."
  ':'  => ". . . # . . #"
  ';'  => ".. .. .. .# .. .. .# .# #."
  '<'  => "...# ..#. .#.. #... .#.. ..#. ...#"
  '='  => ".... .... #### .... #### .... ...."
  '>'  => "#... .#.. ..#. ...# ..#. .#.. #..."
  '?'  => ".###. #...# ....# ...#. ..#.. ..... ..#.."
  '@'  => ".#####. #.....# #..##.# #.#.#.# #..###. #...... .####.."
  '['  => "### #.. #.. #.. #.. #.. ###"
  '\\' => "#.... #.... .#... ..#.. ...#. ....# ....#"
  ']'  => "### ..# ..# ..# ..# ..# ###"
  '^'  => "..#.. .#.#. #...# ..... ..... ..... ....."
  '_'  => "..... ..... ..... ..... ..... ..... ..... #####"
  '`'  => "#. .# .. .. .. .. .."
  '{'  => "..## .#.. .#.. #... .#.. .#.. ..##"
  '|'  => "# # # # # # # # #"
  '}'  => "##.. ..#. ..#. ...# ..#. ..#. ##.."
  '~'  => "...... ...... ...... .##..# #..##. ...... ......"
  '£'  => "..##. .#..# .#... ###.. .#... .#... #####"
  '€'  => "..#### .#.... #####. .#.... ####.. .#.... ..####"
  '¢'  => "..... ..#.. .#### #.#.. #.#.. #.#.. .#### ..#.."
  '×'  => "... ... #.# .#. #.# ... ..."
  '½'  => ".#....#.... ##....#.... .#...#..... .#...#..##. .#..#.....# ....#....#. ...#....#.. ...#....###"
  '¼'  => ".#....#.... ##....#.... .#...#..... .#...#..#.# .#..#...#.# ....#...### ...#......# ...#......#"
  '¾'  => "##.....#... ..#....#... .#....#.... ..#...#.#.# ##...#..#.# .....#..### ....#.....# ....#.....#"
  'Æ'  => ".###### #..#... #..#... ######. #..#... #..#... #..####"
  'Ç'  => ".###. #...# #.... #.... #.... #...# .###. ..#.. .##.."
  'Ð'  => ".####. .#...# .#...# ###..# .#...# .#...# .####."
  'Ø'  => "..###.# .#...#. .#..##. .#.#.#. .##..#. .#...#. #.###.."
  'Þ'  => "#.... ####. #...# #...# #...# ####. #...."
  'ß'  => ".##.. #..#. #..#. #.#.. #..#. #...# #.##. #...."
  'æ'  => "....... ....... .##.##. ...#..# .###### #..#... .##.###"
  'ç'  => ".... .... .### #... #... #... .### ..#. .##."
  'ð'  => ".#.#. ..#.. .#.#. ....# .#### #...# .###."
  'ø'  => "....... ....... ..###.# .#..##. .#.#.#. .##..#. #.###.."
  'þ'  => "#... #... ###. #..# #..# #..# ###. #... #..."
  else => none
}
