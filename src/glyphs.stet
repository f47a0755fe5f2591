// The charts of the letters.
//
// A capital is seven rows high, and any rows after the seventh hang below the line.

pub table chart_for(c: Char) -> Str? {
  'A'  => ".###. #...# #...# ##### #...# #...# #...#"
  'B'  => "####. #...# #...# ####. #...# #...# ####."
  'C'  => ".###. #...# #.... #.... #.... #...# .###."
  'D'  => "####. .#..# .#..# .#..# .#..# .#..# ####."
  'E'  => "##### #.... #.... ####. #.... #.... #####"
  'F'  => "##### #.... #.... ####. #.... #.... #...."
  'G'  => ".###. #...# #.... #.### #...# #...# .###."
  'H'  => "#...# #...# #...# ##### #...# #...# #...#"
  'I'  => "### .#. .#. .#. .#. .#. ###"
  'J'  => "..### ...#. ...#. ...#. #..#. #..#. .##.."
  'K'  => "#...# #..#. #.#.. ##... #.#.. #..#. #...#"
  'L'  => "#.... #.... #.... #.... #.... #...# #####"
  'M'  => "#...# ##.## #.#.# #.#.# #...# #...# #...#"
  'N'  => "#...# ##..# ##..# #.#.# #..## #..## #...#"
  'O'  => ".###. #...# #...# #...# #...# #...# .###."
  'P'  => "####. #...# #...# ####. #.... #.... #...."
  'Q'  => ".###. #...# #...# #...# #...# #.#.# .###. ...##"
  'R'  => "####. #...# #...# ####. #.#.. #..#. #...#"
  'S'  => ".###. #...# #.... .###. ....# #...# .###."
  'T'  => "##### #.#.# ..#.. ..#.. ..#.. ..#.. .###."
  'U'  => "#...# #...# #...# #...# #...# #...# .###."
  'V'  => "#...# #...# #...# #...# .#.#. .#.#. ..#.."
  'W'  => "#.....# #.....# #..#..# #..#..# #.#.#.# .#...#. .#...#."
  'X'  => "#...# #...# .#.#. ..#.. .#.#. #...# #...#"
  'Y'  => "#...# #...# .#.#. ..#.. ..#.. ..#.. .###."
  'Z'  => "##### ....# ...#. ..#.. .#... #.... #####"
  'a'  => "..... ..... .##.. ...#. .###. #..#. .####"
  'b'  => "#... #... ###. #..# #..# #..# ###."
  'c'  => ".... .... .### #... #... #... .###"
  'd'  => "...# ...# .### #..# #..# #..# .###"
  'e'  => ".... .... .##. #..# #### #... .###"
  'f'  => "..## .#.. ###. .#.. .#.. .#.. .#.."
  'g'  => ".... .... .### #..# #..# #..# .### ...# ###."
  'h'  => "#... #... ###. #..# #..# #..# #..#"
  'i'  => ".#. ... ##. .#. .#. .#. ###"
  'j'  => "..# ... .## ..# ..# ..# ..# ..# ##."
  'k'  => "#... #... #..# #.#. ##.. #.#. #..#"
  'l'  => "##. .#. .#. .#. .#. .#. ###"
  'm'  => "..... ..... ####. #.#.# #.#.# #.#.# #.#.#"
  'n'  => ".... .... ###. #..# #..# #..# #..#"
  'o'  => ".... .... .##. #..# #..# #..# .##."
  'p'  => ".... .... ###. #..# #..# #..# ###. #... #..."
  'q'  => ".... .... .### #..# #..# #..# .### ...# ...#"
  'r'  => ".... .... #.## ##.. #... #... #..."
  's'  => ".... .... .### #... .##. ...# ###."
  't'  => ".#.. .#.. ###. .#.. .#.. .#.# ..#."
  'u'  => ".... .... #..# #..# #..# #..# .###"
  'v'  => "..... ..... #...# #...# .#.#. .#.#. ..#.."
  'w'  => "..... ..... #...# #...# #.#.# #.#.# .#.#."
  'x'  => "..... ..... #...# .#.#. ..#.. .#.#. #...#"
  'y'  => ".... .... #..# #..# #..# #..# .### ...# ###."
  'z'  => ".... .... #### ...# .##. #... ####"
  '0'  => ".##. #..# #..# #..# #..# #..# .##."
  '1'  => "..#. .##. #.#. ..#. ..#. ..#. ####"
  '2'  => ".##. #..# ...# ..#. .#.. #... ####"
  '3'  => "###. ...# ...# .##. ...# ...# ###."
  '4'  => "...#. ..##. .#.#. #..#. ##### ...#. ...#."
  '5'  => "#### #... ###. ...# ...# #..# .##."
  '6'  => ".##. #... #... ###. #..# #..# .##."
  '7'  => "#### ...# ...# ..#. .#.. .#.. .#.."
  '8'  => ".##. #..# #..# .##. #..# #..# .##."
  '9'  => ".##. #..# #..# .### ...# ...# .##."
  ' '  => ".. .. .. .. .. .. .."
  '!'  => "# # # # # . #"
  '"'  => "#.# #.# ... ... ... ... ..."
  '#'  => ".#.#. .#.#. ##### .#.#. ##### .#.#. .#.#."
  '$'  => "..#.. .#### #.#.. .###. ..#.# ####. ..#.."
  '%'  => "##..# ##..# ...#. ..#.. .#... #..## #..##"
  '&'  => ".##.. #..#. #.#.. .#... #.#.# #..#. .##.#"
  '\'' => "# # . . . . ."
  '('  => "..# .#. #.. #.. #.. .#. ..#"
  ')'  => "#.. .#. ..# ..# ..# .#. #.."
  '*'  => "..#.. #.#.# .###. #.#.# ..#.. ..... ....."
  '+'  => "..... ..#.. ..#.. ##### ..#.. ..#.. ....."
  ','  => ".. .. .. .. .. .. .# .# #."
  '-'  => "... ... ... ... ### ... ..."
  '.'  => ". . . . . . #"
  '/'  => "....# ....# ...#. ..#.. .#... #.... #...."
  ':'  => ". . . # . . #"
  ';'  => ".. .. .. .# .. .. .# .# #."
  '<'  => "...# ..#. .#.. #... .#.. ..#. ...#"
  '='  => ".... .... #### .... #### .... ...."
  '>'  => "#... .#.. ..#. ...# ..#. .#.. #..."
  '?'  => ".###. #...# ....# ...#. ..#.. ..... ..#.."
  '@'  => ".#####. #.....# #..##.# #.#.#.# #..###. #...... .####.."
  '['  => "### #.. #.. #.. #.. #.. ###"
  '\\' => "#.... #.... .#... ..#.. ...#. ....# ....#"
  ']'  => "### ..# ..# ..# ..# ..# ###"
  '^'  => "..#.. .#.#. #...# ..... ..... ..... ....."
  '_'  => "..... ..... ..... ..... ..... ..... ..... #####"
  '`'  => "#. .# .. .. .. .. .."
  '{'  => "..## .#.. .#.. #... .#.. .#.. ..##"
  '|'  => "# # # # # # # # #"
  '}'  => "##.. ..#. ..#. ...# ..#. ..#. ##.."
  '~'  => "...... ...... ...... .##..# #..##. ...... ......"
  else => none
}
