// Who gets which puzzle.
import ./maker { SpotCount }
import ./puzzle { Level, Puzzle, VariantNumber }
import ./roster { Pupil }
import ./variants

pub data Handout { name: Text, puzzle: Puzzle }

// Each level's pupils take the variants in turn. A level is searched only once, and only if it has
// a pupil.
pub fn deal(
  pupils: [Pupil],
  seed: Int,
  spots: SpotCount,
  variant_count: VariantNumber,
) -> List<Handout> uses nothing {
  require variant_count < spots

  var made = Map<Level, List<Puzzle>>(), handouts = List<Handout>()
  for seat, pupil in pupils {
    if not made.has(pupil.level) {
      made[pupil.level] = variants.all_of(maker.make(seed, pupil.level, spots))
    }

    turn = pupils[..seat].count(earlier => earlier.level == pupil.level)
    handouts.push(Handout { name: pupil.name, puzzle: made[pupil.level][turn % variant_count] })
  }

  handouts
}
