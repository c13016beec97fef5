// The colors that the map and the pictures share, so that a reader can match one to the other.
import colors { Color }
import ./landmark { Kind }
import ./svg { hex }

pub const grass = hex("#e3eecb")
pub const road = hex("#f6e7c3")
pub const road_edge = hex("#b39b6b")

// Trees are pale, so that the landmarks stand out from them.
pub fn leaves(tint: F64) -> Color { svg.mix(hex("#a5c796"), hex("#c4dba6"), tint) }

// This is a building's roof, or the ground inside a fence.
pub table color_of(kind: Kind) -> Color {
  :church_tower  => hex("#3f66a8")
  :clock_tower   => hex("#2f9a83")
  :round_tower   => hex("#a6a3a0")
  :red_barn      => hex("#c23b2e")
  :thatched_barn => hex("#e6b93f")
  :picket_fence  => hex("#d886b4")
  :rail_fence    => hex("#b98a55")
}
