// The name, trees and hills that make a village look like a place. None of them is a landmark.
import math { tau }
import random
import ./geometry { Point, origin }
import ./village { Village }

// Trees stand this many centimeters from the village's middle or more. That's further out than any
// spot, so a tree never comes between a spot and a landmark.
const woods_start = 9800.0
const woods_depth = 4200.0

// `radius` is the crown's, in centimeters, and `tint` runs from 0 for dark leaves to 1 for light.
pub data Tree { place: Point, radius: F64, tint: F64 }

pub data Scenery { name: Text, trees: List<Tree>, hill_phase: F64 }

const name_starts: List<Text> = [
  "Ash", "Barley", "Bram", "Elm", "Fern", "Hazel", "Lark", "Mill", "Nettle", "Oak", "Thistle",
  "Wren",
]

const name_ends: List<Text> = ["bury", "by", "combe", "field", "ford", "stead", "ton", "wick"]

pub fn Scenery.new(village: Village, seed: Int) -> Scenery {
  var rng = random.stream(seed, 1)
  name = name_starts[rng.below(name_starts.size)] + name_ends[rng.below(name_ends.size)]
  wood_phase = rng.float() * tau

  var trees = List<Tree>()
  for _ in 0..700 {
    angle = rng.float() * tau
    place = origin.moved(woods_start + woods_depth * rng.float().powi(2), angle)
    is_in_wood = rng.float() < 0.15 + (5.0 * angle + wood_phase).sin()
    has_room = not village.road.any(point => point.is_within(900, place))
      and not trees.any(tree => tree.place.is_within(420, place))
    if is_in_wood and has_room {
      trees.push(Tree { place, radius: 220.0 + 120.0 * rng.float(), tint: rng.float() })
    }
  }

  Scenery { name, trees, hill_phase: rng.float() * tau }
}

// Returns the slope up to the skyline of a range of hills, where range 0 is the furthest. The
// bearing is in radians.
pub fn Scenery.skyline(self, range: Int, bearing: F64) -> F64 {
  phase = @hill_phase + 2.0 * F64(range)
  swell = (5.0 * bearing + phase).sin() + 0.45 * (12.0 * bearing + 3.0 * phase).sin()
  (0.075 + 0.028 * swell) / F64(1 + range)
}

test "trees keep off the road, and outside every spot" (seed: Int) {
  var rng = random.new(seed)
  place = Village.random(edit rng, 5)
  trees = Scenery(place, seed).trees
  expect not trees.is_empty()
  for tree in trees {
    expect not tree.place.is_within(9700, origin)
    expect not place.road.any(point => point.is_within(700, tree.place))
  }
}
