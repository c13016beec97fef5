// The colors that the map and the pictures share, so that a reader can match one to the other.
import colors { Color }
import ./landmark { Kind }
import ./svg { hex }

pub const grass = hex("#e3eecb")
pub const road = hex("#f6e7c3")
pub const road_edge = hex("#b39b6b")

// Trees are pale, so that the landmarks stand out from them.
pub fn leaves(tint: F64) -> Color { mix(hex("#a5c796"), hex("#c4dba6"), tint) }

// This is a building's roof, or the ground inside a fence.
pub table color_of(kind: Kind) -> Color {
  :church_tower  => hex("#3f66a8")
  :clock_tower   => hex("#2f9a83")
  :round_tower   => hex("#a6a3a0")
  :red_barn      => hex("#c23b2e")
  :thatched_barn => hex("#e6b93f")
  :picket_fence  => hex("#d886b4")
  :rail_fence    => hex("#b98a55")
}

// Returns the color that's `share` of the way from `from` to `to`, where `share` is from 0 to 1.
pub fn mix(from: Color, to: Color, share: F64) -> Color {
  colors.rgb(
    mix_channel(from.red(), to.red(), share),
    mix_channel(from.green(), to.green(), share),
    mix_channel(from.blue(), to.blue(), share),
  )
}

fn mix_channel(from: u8, to: u8, share: F64) -> u8 {
  u8((F64(from) + (F64(to) - F64(from)) * share).round().to_int_clamped(0, 255))
}

expect mix(hex("#000000"), hex("#ff8040"), 0.5) == hex("#804020")
