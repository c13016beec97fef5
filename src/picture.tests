import ./maker
import ./puzzle { Level }
import ./sight

test "every landmark is inside the picture, in the order that the puzzle was checked with" (
  seed: Int,
  level: Level,
) {
  set_time_limit(120s)
  made = maker.make(seed, level, 4)
  size = vec2(91.0, 36.0)
  for camera in cameras(made, size) {
    for face in made.village.landmarks.flat_map(each => model.faces(each)) {
      places = face.points.map(point => camera.project(point))
      expect places.all(place => 0.0 < place.x < size.x and 0.0 < place.y < size.y)
    }

    visible = sight.visible_order(made.village.landmarks, camera.eye)
    xs = visible.map(each => camera.project(model.above(each.middle, 0.0)).x)
    for i in 1..xs.size { expect xs[i] - xs[i - 1] > 1.0 }
  }
}
