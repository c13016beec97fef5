type Levels = List<Level> where it.size <= 40

fn class_of(levels: [Level]) -> List<Pupil> {
  List.filled_by(levels.size, seat => Pupil { name: "pupil {seat}", level: levels[seat] })
}

test "each level's pupils take the variants in turn, then start again" {
  pupils = class_of([:easy, :hard, :easy, :easy, :medium, :hard, :easy, :easy])
  expect deal(pupils, 3, 6, 1).map(one => one.puzzle.variant) == [1, 1, 1, 1, 1, 1, 1, 1]
  expect deal(pupils, 3, 6, 2).map(one => one.puzzle.variant) == [1, 1, 2, 1, 1, 2, 2, 1]
  expect deal(pupils, 3, 6, 4).map(one => one.puzzle.variant) == [1, 1, 2, 3, 1, 2, 4, 1]
}

test "a variant is the same whoever is listed, and however many are asked for" (
  levels: Levels,
  count: VariantNumber,
  has_spare: Bool,
) {
  set_time_limit(120s)
  alone = Map.of(Level.all, level => (level, variants.all_of(maker.make(3, level, 6, has_spare))))
  pupils = class_of(levels)
  handouts = deal(pupils, 3, 6, count, has_spare)
  expect handouts.size == pupils.size

  var next = Map.of(Level.all, level => (level, 0))
  for seat, pupil in pupils {
    turn = next[pupil.level]
    expect handouts[seat] == Handout { name: pupil.name, puzzle: alone[pupil.level][turn] }
    next[pupil.level] = if turn + 1 == count { 0 } else { turn + 1 }
  }
}
