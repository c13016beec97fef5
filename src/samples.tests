// The options that generated tests make their pages from.
import ./maker { SpotCount }
import ./puzzle { Level, Puzzle }

// A large easy sheet takes seconds to find, so it's only tried on fixed seeds.
pub data Sample { seed: Int, level: Level, spots: SpotCount } where level != :easy or spots <= 4

pub fn Sample.puzzle(self) -> Puzzle { maker.make(@seed, @level, @spots) }
