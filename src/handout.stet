// Who gets which puzzle.
import ./maker { SpotCount }
import ./puzzle { Level, Puzzle, VariantNumber }
import ./roster { Pupil }
import ./variants

pub data Handout { name: Text, puzzle: Puzzle }

// Each level's pupils take the variants in turn. A level is searched only once, and only if it has
// a pupil.
pub fn deal(
  pupils: [Pupil],
  seed: Int,
  spots: SpotCount,
  variant_count: VariantNumber,
  has_spare: Bool = false,
) -> List<Handout> uses nothing {
  require variant_count < spots

  claim result.size == pupils.size
  claim every seat, own in result { is_dealt(pupils, seat, own, spots, variant_count) }
  claim every own in result { (own.puzzle.spare is not none) == has_spare }

  // All the pupils at one level get pictures of one village, from the same places.
  claim every own in result {
    every other in result {
      if own.puzzle.level == other.puzzle.level {
        variants.has_same_scene(own.puzzle, other.puzzle)
      }
    }
  }

  // Two pupils at one level have the very same puzzle, or else can't get one right by copying.
  claim every own in result {
    every other in result {
      if own.puzzle.level == other.puzzle.level {
        if own.puzzle.variant == other.puzzle.variant {
          own.puzzle == other.puzzle
        } else {
          variants.copying_fails(own.puzzle, other.puzzle)
        }
      }
    }
  }

  var made = Map<Level, List<Puzzle>>(), handouts = List<Handout>()
  for seat, pupil in pupils {
    invariant every level, found in made { are_variants(found, level, spots, has_spare) }
    invariant handouts.size == seat
    invariant every at, own in handouts { is_dealt(pupils, at, own, spots, variant_count) }
    invariant every own in handouts {
      made.get(own.puzzle.level) is some(found) and found.get(own.puzzle.variant - 1) == own.puzzle
    }

    if not made.has(pupil.level) {
      made[pupil.level] = variants.all_of(maker.make(seed, pupil.level, spots, has_spare))
    }

    turn = pupils[..seat].count(earlier => earlier.level == pupil.level)
    handouts.push(Handout { name: pupil.name, puzzle: made[pupil.level][turn % variant_count] })
  }

  handouts
}

// Whether the handout is for the pupil in this seat, and has the variant whose turn it is.
spec fn is_dealt(pupils: [Pupil], seat: Int, own: Handout, spots: Int, variant_count: Int) -> Bool {
  0 <= seat < pupils.size
    and variant_count > 0
    and own.name == pupils[seat].name
    and own.puzzle.level == pupils[seat].level
    and own.puzzle.spots.size == spots
    and own.puzzle.variant
      == 1 + pupils[..seat].count(other => other.level == pupils[seat].level) % variant_count
    and variants.is_shuffled(own.puzzle)
}

spec fn are_variants(found: [Puzzle], level: Level, spots: Int, has_spare: Bool) -> Bool {
  every i, own in found {
    own.level == level
      and own.spots.size == spots
      and own.variant == i + 1
      and (own.spare is not none) == has_spare
      and variants.is_shuffled(own)
      and (every other in found { variants.has_same_scene(own, other) })
      and every j, other in found { i == j or variants.copying_fails(own, other) }
  }
}
