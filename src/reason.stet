// Works out why a view can only be from its own spot.
import ./puzzle { Puzzle }
import ./rules
import ./sight { Pair, is_clue }

// The view has the pair in this order, and the spots in `rules_out` have it the other way round.
pub data Reason { pair: Pair, rules_out: List<Size> }

// Returns a few reasons that together rule out every spot but `own`.
pub fn find_all(puzzle: Puzzle, own: Size) -> List<Reason> {
  require own < puzzle.spots.size

  claim every other in 0..puzzle.spots.size {
    other == own or any reason in result { reason.rules_out.has(other) }
  }

  // No view is left open to the spare spot.
  claim if puzzle.spare is some(spare) and puzzle.answers.has(own) {
    any reason in result { reason.rules_out.has(spare) }
  }

  claim every reason in result { is_true(puzzle, own, reason) }

  var reasons = List<Reason>()
  for other in 0..puzzle.spots.size {
    if other == own or is_ruled_out(reasons, other) { continue }

    clues = sight.clues(puzzle.village.landmarks, puzzle.spots[own], puzzle.spots[other])
    pair = clues.max_by(clue => newly_ruled_out(puzzle, own, clue, reasons).size)
      else panic("any two spots of a puzzle have a clue")
    reasons.push(Reason { pair, rules_out: newly_ruled_out(puzzle, own, pair, reasons) })
  }

  reasons
}

spec fn is_true(puzzle: Puzzle, own: Size, reason: Reason) -> Bool {
  puzzle.village.landmarks.has(reason.pair.left)
    and puzzle.village.landmarks.has(reason.pair.right)
    and every other in reason.rules_out {
      other < puzzle.spots.size
        and rules.is_evidence(
          puzzle.village.landmarks,
          puzzle.spots[own],
          puzzle.spots[other],
          reason.pair.left,
          reason.pair.right,
        )
    }
}

fn is_ruled_out(reasons: [Reason], spot: Size) -> Bool {
  reasons.any(reason => reason.rules_out.has(spot))
}

fn newly_ruled_out(puzzle: Puzzle, own: Size, pair: Pair, earlier: [Reason]) -> List<Size> {
  require own < puzzle.spots.size

  claim every other in result {
    other < puzzle.spots.size
      and is_clue(puzzle.village.landmarks, puzzle.spots[own], puzzle.spots[other], pair)
  }

  claim every other in 0..puzzle.spots.size {
    if not is_ruled_out(earlier, other)
        and is_clue(puzzle.village.landmarks, puzzle.spots[own], puzzle.spots[other], pair) {
      result.has(other)
    }
  }

  var spots = List<Size>()
  for other, there in puzzle.spots {
    if not is_ruled_out(earlier, other)
        and is_clue(puzzle.village.landmarks, puzzle.spots[own], there, pair) {
      spots.push(other)
    }
  }

  spots
}
