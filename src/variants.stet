// Letters a puzzle's spots and numbers its views in other ways, so that copying gets nothing right.
import ./puzzle { Puzzle, VariantNumber }

// Says how a variant is made from the first. For each view, `pictures` has the first variant's view
// that it takes its picture from, and `letters` has the one that it takes its answer from.
data Shuffle { pictures: List<Size>, letters: List<Size> }

// In each set, no two shuffles give one view the same picture or the same letter, and no picture is
// paired with a letter twice. So at most one puts the answers in the letters' order, and each set
// has one to spare for that. The set for six spots has no pattern, and was found by a search.
//
// A change here would give new answers to sheets that are already printed.
const shuffles: List<Shuffle> = [
  Shuffle { pictures: [1, 2, 0], letters: [2, 0, 1] },
  Shuffle { pictures: [2, 0, 1], letters: [1, 2, 0] },

  Shuffle { pictures: [1, 0, 3, 2], letters: [2, 3, 0, 1] },
  Shuffle { pictures: [2, 3, 0, 1], letters: [3, 2, 1, 0] },
  Shuffle { pictures: [3, 2, 1, 0], letters: [1, 0, 3, 2] },

  Shuffle { pictures: [1, 2, 3, 4, 0], letters: [2, 3, 4, 0, 1] },
  Shuffle { pictures: [2, 3, 4, 0, 1], letters: [4, 0, 1, 2, 3] },
  Shuffle { pictures: [3, 4, 0, 1, 2], letters: [1, 2, 3, 4, 0] },
  Shuffle { pictures: [4, 0, 1, 2, 3], letters: [3, 4, 0, 1, 2] },

  Shuffle { pictures: [1, 3, 4, 0, 5, 2], letters: [4, 2, 3, 5, 0, 1] },
  Shuffle { pictures: [3, 4, 1, 5, 2, 0], letters: [1, 5, 0, 4, 3, 2] },
  Shuffle { pictures: [4, 0, 5, 2, 1, 3], letters: [2, 3, 1, 0, 5, 4] },
  Shuffle { pictures: [5, 2, 3, 1, 0, 4], letters: [3, 4, 5, 2, 1, 0] },
]

// Returns every variant of a puzzle from the maker, in order. There are four, or one fewer than the
// spots if that's less.
pub fn all_of(first: Puzzle) -> List<Puzzle> uses nothing {
  require first.variant == 1 and not first.answers.is_sorted()

  claim result.size >= 1 and result[0] == first
  claim every i, each in result { each.variant == i + 1 and not each.answers.is_sorted() }
  claim every each in result { has_same_scene(first, each) }
  claim every i, own in result {
    every j, other in result { i == j or copying_fails(own, other) }
  }

  var found: List<Puzzle> = [first]
  for shuffle in shuffles {
    if shuffle.pictures.size != first.spots.size { continue }
    number = VariantNumber.of(found.size + 1) else break
    if number == first.spots.size { break }

    next = shuffle.apply(first, number)
    if next.answers.is_sorted() { continue }

    if not first.spots.all(spot => next.spots.has(spot))
        or not found.all(earlier => have_nothing_alike(earlier, next)) {
      panic("a shuffle keeps the spots, and has nothing in common with another")
    }

    found.push(next)
  }

  found
}

fn Shuffle.apply(self, first: Puzzle, number: VariantNumber) -> Puzzle {
  claim every spot in result.spots { first.spots.has(spot) }

  answers = @letters.map(view => first.answers[view])
  var spots = copy first.spots
  for view, letter in answers { spots[letter] = first.spots[first.answers[@pictures[view]]] }
  Puzzle.of(first.village, first.level, spots, answers, number)
    else panic("a fair puzzle is fair with any letters and numbers")
}

fn have_nothing_alike(a: Puzzle, b: Puzzle) -> Bool {
  require a.spots.size == b.spots.size

  claim if result { copying_fails(a, b) and copying_fails(b, a) }

  for i, spot in a.spots {
    if spot == b.spots[i]
        or a.answers[i] == b.answers[i]
        or a.spots[a.answers[i]] == b.spots[b.answers[i]] {
      return false
    }
  }

  true
}

// Whether the two have one village and level, and their pictures are from the same places.
pub spec fn has_same_scene(a: Puzzle, b: Puzzle) -> Bool {
  a.village == b.village
    and a.level == b.level
    and a.spots.size == b.spots.size
    and (every spot in a.spots { b.spots.has(spot) })
    and (every spot in b.spots { a.spots.has(spot) })
}

// Whether a pupil with `own` gets none right from the true answers to `other`. If one of their
// views shares its number or its picture with one of the other's, then it never has the same
// answer. Nor does it ever share both.
pub spec fn copying_fails(own: Puzzle, other: Puzzle) -> Bool {
  every view, answer in own.answers {
    every their_view, their_answer in other.answers {
      if view == their_view {
        answer != their_answer and own.spots[answer] != other.spots[their_answer]
      } else {
        if own.spots[answer] == other.spots[their_answer] { answer != their_answer }
      }
    }
  }
}
