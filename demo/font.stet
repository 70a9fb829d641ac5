// Just the glyphs that the demo needs. A real sign would pass its font to `Bitmap.from_bits`.

import lampsign { BadBitmap, Bitmap }

// The glyphs stand side by side, in the order of their names.
const route_sheet: List<Text> = [
  "######## .######. ...##...",
  "######## ######## ..####..",
  "##...... ##....## .##..##.",
  "##...... ##....## ##....##",
  "##...... ##....## ##....##",
  "#######. ##....## ##....##",
  "######## ##....## ##....##",
  "......## ######## ##....##",
  "......## .####### ########",
  "......## ......## ########",
  "......## ......## ##....##",
  "......## ......## ##....##",
  "......## ......## ##....##",
  "##....## ##....## ##....##",
  "######## ######## ##....##",
  ".######. .######. ##....##",
]

const chinese_sheet: List<Text> = [
  ".....#....... ......#...... ..#.....#.... ......#...... ....##.......",
  ".....#....... ......#...... ..#.....#.... ......#...... .###.........",
  ".....#....... ......#....#. ........##### ......#...... ...#....#####",
  ".....#....... ......##..#.. #####...#.... ############# ...#....#...#",
  ".....#....... #####.##.#... ........#.... ......#...... #######.#...#",
  ".....######.. ....#.#.#.... .#..#...#.... ......#...... ...#....#...#",
  ".....#....... ....#.#.#.... .#..#.####### .....#.#..... ..###...#...#",
  ".....#....... ...#..#..#... .#..#.#.....# .....#.#..... ..##.#..#...#",
  ".....#....... ...#..#..#... .#.#..#.....# ....#...#.... .#.#..#.#...#",
  ".....#....... ..#...#...#.. ...#..#.....# ...#.#...#... #..#....#...#",
  ".....#....... .#....#....#. ...##.#.....# ..#...#...#.. ...#....#####",
  ".....#....... #.....#.....# ###...####### .#.....#...#. ...#....#...#",
  "############# ....###...... ......#.....# #...........# ...#.........",
]

const english_sheet: List<Text> = [
  "6###6 ##### 6###6 #...# ### #...# 6###6 6###6 ##### #...# #...# #...# ..",
  "#...# #.... #...# #...# .#. ##..# #...# #...# ..#.. #...# #...# #...# ..",
  "#...# #.... #.... #...# .#. #6#.# #...# #.... ..#.. #...# #...# #...# ..",
  "##### ####. #.### ##### .#. #.#6# #...# 6###6 ..#.. #...# #...# #.#.# ..",
  "#...# #.... #...# #...# .#. #..## #...# ....# ..#.. #...# #...# #.#.# ..",
  "#...# #.... #...# #...# .#. #...# #...# #...# ..#.. #...# .#.#. ##.## ..",
  "#...# ##### 6###6 #...# ### #...# 6###6 6###6 ..#.. 6###6 ..#.. #...# ..",
]

pub fn route(text: Str) -> Bitmap fails BadBitmap { line_of(text, "59A", route_sheet) }
pub fn chinese(text: Str) -> Bitmap fails BadBitmap { line_of(text, "上水站太和", chinese_sheet) }

pub fn english(text: Str) -> Bitmap fails BadBitmap {
  line_of(text, "AEGHINOSTUVW ", english_sheet)
}

fn line_of(text: Str, names: Str, sheet: [Text]) -> Bitmap fails BadBitmap {
  glyphs = text.char_list().map(char => {
    index = names.char_list().find(char) else panic("the demo's font has no {char}")
    Bitmap.from_art(sheet.map(row => row.words().list()[index]))
  })

  Bitmap.join(glyphs, 1)
}
