// Perspective: where things land in a picture that's taken from a place on the map.
import markup
import vectors { vec2, vec3 }
import ./geometry { Point }
import ./landmark { Landmark }
import ./model { Face, Xyz }
import ./palette
import ./svg { Paint, Xy }

// The traveler is on top of a hay cart. From any lower, the fences would be lost on the horizon.
const eye_height = 4.5

const toward_sun = vec3(-0.48, -0.6, 0.64)

// `forward` is a unit vector, and what's straight ahead on the horizon lands at `middle`.
pub data Camera { eye: Point, forward: Xy, focal_length: F64, middle: Xy }

// Returns how far the point is ahead of the camera, in meters.
pub fn Camera.depth(self, point: Xyz) -> F64 { @offset(point).xy().dot(@forward) }

fn Camera.offset(self, point: Xyz) -> Xyz { point - model.above(@eye, eye_height) }

pub fn Camera.project(self, point: Xyz) -> Xy {
  require @depth(point) > 0.0

  offset = @offset(point)
  @middle + vec2(offset.xy().cross(@forward), -offset.z).scale(@focal_length / @depth(point))
}

pub fn Camera.draw(self, landmark: Landmark) -> Html {
  faces = model.faces(landmark)
  var shown = faces.filter(face => @is_in_front_of(face))

  // A fence's far sides show too. They go over the ground that it encloses, and under the rest.
  if landmark.kind.family == :fence {
    shown = shown[..1] + faces.filter(face => not @is_in_front_of(face)) + shown[1..]
  }

  svg.group(landmark.kind.name, shown.map(face => @draw_face(face)))
}

fn Camera.is_in_front_of(self, face: Face) -> Bool {
  face.outward().dot(@offset(face.points[0])) < 0.0
}

fn Camera.draw_face(self, face: Face) -> Html {
  shadow = 0.1 * (1.0 - face.outward().dot(toward_sun))
  paint = Paint { fill: palette.mix(face.color, svg.ink, shadow), stroke: svg.ink, width: 0.1 }
  svg.polygon(face.points.map(point => @project(point)), paint)
}

const facing_north = Camera {
  eye: Point { x: 0, y: -5000 },
  forward: vec2(0.0, 1.0),
  focal_length: 100.0,
  middle: vec2(40.0, 20.0),
}

test "east is on the right when facing north, and what's twice as far is half the size" {
  expect facing_north.project(vec3(10.0, 0.0, eye_height + 5.0)) == vec2(60.0, 10.0)
  expect facing_north.project(vec3(10.0, 50.0, eye_height + 5.0)) == vec2(50.0, 15.0)
}

test "only the near side of a tower is drawn, but all of a fence is" {
  tower = Landmark(:church_tower, geometry.origin, 0.0)
  expect facing_north.draw(tower).text().count("<polygon") == model.faces(tower).size / 4

  fence = Landmark(:rail_fence, geometry.origin, 0.0)
  expect facing_north.draw(fence).text().count("<polygon") == model.faces(fence).size
}
