// The places, options and names that the tests make their puzzles and pages from.
import sim
import ./geometry { Point }
import ./landmark { Kind, Landmark }
import ./maker { SpotCount }
import ./puzzle { Level, Puzzle }

pub fn meters(x: Int, y: Int) -> Point { Point { x: x * 100, y: y * 100 } }
pub fn at(kind: Kind, x: Int, y: Int) -> Landmark { Landmark(kind, meters(x, y), 0.0) }

// A large easy sheet takes seconds to find, so it's only tried on fixed seeds.
pub data Sample { seed: Int, level: Level, spots: SpotCount } where level != :easy or spots <= 4

pub fn Sample.puzzle(self) -> Puzzle { maker.make(@seed, @level, @spots) }

// Unicode's default-ignorable characters, written out as the first and last of each range.
pub const invisible_ranges: List<(u32, u32)> = [
  (0xad, 0xad),
  (0x34f, 0x34f),
  (0x61c, 0x61c),
  (0x115f, 0x1160),
  (0x17b4, 0x17b5),
  (0x180b, 0x180f),
  (0x200b, 0x200f),
  (0x202a, 0x202e),
  (0x2060, 0x206f),
  (0x3164, 0x3164),
  (0xfe00, 0xfe0f),
  (0xfeff, 0xfeff),
  (0xffa0, 0xffa0),
  (0xfff0, 0xfff8),
  (0x1bca0, 0x1bca3),
  (0x1d173, 0x1d17a),
  (0xe0000, 0xe0fff),
]

// Draws up to two invisible characters.
pub fn draw_invisible() -> Text {
  List
    .filled_by(Sim.below(3), _ => {
      (first, last) = sim.one_of(invisible_ranges)
      "{Char.of(first + u32(Sim.below(last - first + 1))) else panic("it's a character")}"
    })
    .join("")
}

// Returns the name with invisible characters anywhere in it, even between a letter and its accent.
// Those that are round it may have spaces on their inner side.
pub fn draw_pasted(plain: Str) -> Text {
  var name = ""
  for character in plain.chars { name.add("{draw_invisible()}{character}") }

  (before, after) = (draw_invisible(), draw_invisible())
  gap = sim.one_of(["", " ", "\u{a0}  "])
  "{before}{if before == "" { "" } else { gap }}{name}{if after == "" { "" } else { gap }}{after}"
}
