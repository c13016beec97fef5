import ./maker
import ./puzzle { Level }

test "each other spot is ruled out once, by landmarks that the key numbers" (
  seed: Int,
  level: Level,
) {
  set_time_limit(120s)
  made = maker.make(seed, level, 4)
  for own, spot in made.spots {
    reasons = find_all(made, own)
    expect (reasons.flat_map(reason => reason.rules_out) + [own]).sorted() == [0, 1, 2, 3]

    numbered = sight.visible_order(made.village.landmarks, spot)
      .filter(each => not sight.is_mostly_covered(made.village.landmarks, spot, each))
    for reason in reasons {
      expect numbered.filter(each => each == reason.pair.left or each == reason.pair.right)
        == [reason.pair.left, reason.pair.right]
    }
  }
}
