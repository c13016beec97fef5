// Lays out a village: landmarks in the middle, and a road that bends round them.
import math { tau }
import random { Rng }
import ./geometry { Point, origin }
import ./landmark { Family, Kind, Landmark }

// Lengths are in centimeters. The road stays well outside the landmarks, so that all of them fit in
// one picture, and have one left-to-right order.
const village_radius = 4200.0
const landmark_spacing = 2000
const road_radius = 8300.0
pub const road_width = 520.0

// The road has a point for each degree. Past the end of its bend, it swings away off the map.
const bend_degrees = 140
const exit_degrees = 28

// There's one of each family at least, and one of each kind at most.
pub type LandmarkCount = Int where 3 <= it <= 7

pub data Village { landmarks: List<Landmark>, road: List<Point> }

pub fn Village.random(edit rng: Rng, landmark_count: LandmarkCount) -> Village {
  claim result.landmarks.size == landmark_count

  var landmarks = List<Landmark>()
  for kind in choose_kinds(edit rng, landmark_count) {
    middle = free_place(edit rng, landmarks)
    landmarks.push(Landmark(kind, middle, rng.float() * tau))
  }

  Village { landmarks, road: lay_road(edit rng) }
}

fn choose_kinds(edit rng: Rng, count: LandmarkCount) -> List<Kind> {
  claim result.size == count

  loop {
    kinds = rng.sample(Kind.all, count)
    if Family.all.all(family => kinds.any(kind => kind.family == family)) {
      return kinds.sorted_by(kind => Int(kind))
    }
  }
}

// There's always room: each landmark rules out under a sixth of the village's edge, and at most six
// are there already.
fn free_place(edit rng: Rng, landmarks: [Landmark]) -> Point {
  loop {
    place = origin.moved(village_radius * rng.float().sqrt(), rng.float() * tau)
    if not landmarks.any(other => place.is_within(landmark_spacing, other.middle)) { return place }
  }
}

fn lay_road(edit rng: Rng) -> List<Point> {
  facing = rng.float() * tau
  slow_phase = rng.float() * tau
  quick_phase = rng.float() * tau
  last = bend_degrees + exit_degrees

  var road = List<Point>()
  for degree in -last..=last {
    angle = F64(degree).to_radians()
    wander = 450.0 * (2.0 * angle + slow_phase).sin() + 300.0 * (5.0 * angle + quick_phase).sin()
    past_bend = F64(max(degree.abs() - bend_degrees, 0)) / F64(exit_degrees)
    road.push(origin.moved(road_radius + wander + 8000.0 * past_bend.powi(3), facing + angle))
  }

  road
}
