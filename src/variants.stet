// Letters a puzzle's spots and numbers its views in other ways, so that copying gets nothing right.
import ./puzzle { Puzzle, VariantNumber }

// Says how a variant is made from the first. For each view, `pictures` has the first variant's view
// that it takes its picture from, and `letters` has the one that it takes its answer from. A
// spare counts as the last view.
data Shuffle { pictures: List<Size>, letters: List<Size> }

// No two shuffles in a set give one view the same picture or the same letter, and no picture is
// paired with a letter twice.
data ShuffleSet { spots: Int, has_spare: Bool, shuffles: List<Shuffle> }

// A change to these, or to their order, would give new answers to sheets that are already printed.
// Those with no pattern were found by a search.
const shuffle_sets: List<ShuffleSet> = [
  // At most one shuffle in a set puts the answers in the letters' order, so these have one extra.
  ShuffleSet {
    spots: 3,
    has_spare: false,
    shuffles: [
      Shuffle { pictures: [1, 2, 0], letters: [2, 0, 1] },
      Shuffle { pictures: [2, 0, 1], letters: [1, 2, 0] },
    ],
  },
  ShuffleSet {
    spots: 4,
    has_spare: false,
    shuffles: [
      Shuffle { pictures: [1, 0, 3, 2], letters: [2, 3, 0, 1] },
      Shuffle { pictures: [2, 3, 0, 1], letters: [3, 2, 1, 0] },
      Shuffle { pictures: [3, 2, 1, 0], letters: [1, 0, 3, 2] },
    ],
  },
  ShuffleSet {
    spots: 5,
    has_spare: false,
    shuffles: [
      Shuffle { pictures: [1, 2, 3, 4, 0], letters: [2, 3, 4, 0, 1] },
      Shuffle { pictures: [2, 3, 4, 0, 1], letters: [4, 0, 1, 2, 3] },
      Shuffle { pictures: [3, 4, 0, 1, 2], letters: [1, 2, 3, 4, 0] },
      Shuffle { pictures: [4, 0, 1, 2, 3], letters: [3, 4, 0, 1, 2] },
    ],
  },
  ShuffleSet {
    spots: 6,
    has_spare: false,
    shuffles: [
      Shuffle { pictures: [1, 3, 4, 0, 5, 2], letters: [4, 2, 3, 5, 0, 1] },
      Shuffle { pictures: [3, 4, 1, 5, 2, 0], letters: [1, 5, 0, 4, 3, 2] },
      Shuffle { pictures: [4, 0, 5, 2, 1, 3], letters: [2, 3, 1, 0, 5, 4] },
      Shuffle { pictures: [5, 2, 3, 1, 0, 4], letters: [3, 4, 5, 2, 1, 0] },
    ],
  },

  // In these the spare stays last, or the views after it would move up to numbers that they or
  // their answers have in another variant. It gets a new letter too, though with four spots the two
  // shuffles give it the same one. Three or four views leave no room for an extra shuffle, so there
  // are extra sets instead.
  ShuffleSet {
    spots: 4,
    has_spare: true,
    shuffles: [
      Shuffle { pictures: [1, 2, 0, 3], letters: [2, 0, 3, 1] },
      Shuffle { pictures: [2, 0, 1, 3], letters: [3, 2, 0, 1] },
    ],
  },
  ShuffleSet {
    spots: 4,
    has_spare: true,
    shuffles: [
      Shuffle { pictures: [1, 2, 0, 3], letters: [2, 3, 1, 0] },
      Shuffle { pictures: [2, 0, 1, 3], letters: [1, 2, 3, 0] },
    ],
  },
  ShuffleSet {
    spots: 4,
    has_spare: true,
    shuffles: [
      Shuffle { pictures: [1, 2, 0, 3], letters: [3, 0, 1, 2] },
      Shuffle { pictures: [2, 0, 1, 3], letters: [1, 3, 0, 2] },
    ],
  },
  ShuffleSet {
    spots: 5,
    has_spare: true,
    shuffles: [
      Shuffle { pictures: [1, 0, 3, 2, 4], letters: [2, 3, 0, 4, 1] },
      Shuffle { pictures: [2, 3, 0, 1, 4], letters: [1, 2, 4, 0, 3] },
      Shuffle { pictures: [3, 2, 1, 0, 4], letters: [4, 0, 3, 1, 2] },
    ],
  },
  ShuffleSet {
    spots: 5,
    has_spare: true,
    shuffles: [
      Shuffle { pictures: [1, 0, 3, 2, 4], letters: [2, 4, 1, 0, 3] },
      Shuffle { pictures: [2, 3, 0, 1, 4], letters: [1, 0, 3, 4, 2] },
      Shuffle { pictures: [3, 2, 1, 0, 4], letters: [4, 3, 0, 2, 1] },
    ],
  },
  ShuffleSet {
    spots: 6,
    has_spare: true,
    shuffles: [
      Shuffle { pictures: [1, 0, 3, 4, 2, 5], letters: [2, 3, 0, 1, 5, 4] },
      Shuffle { pictures: [2, 3, 4, 0, 1, 5], letters: [1, 4, 3, 5, 0, 2] },
      Shuffle { pictures: [3, 4, 1, 2, 0, 5], letters: [5, 2, 4, 0, 1, 3] },
    ],
  },
  ShuffleSet {
    spots: 6,
    has_spare: true,
    shuffles: [
      Shuffle { pictures: [1, 0, 3, 4, 2, 5], letters: [2, 3, 0, 5, 1, 4] },
      Shuffle { pictures: [2, 3, 4, 0, 1, 5], letters: [3, 5, 1, 4, 0, 2] },
      Shuffle { pictures: [3, 4, 1, 2, 0, 5], letters: [1, 2, 4, 0, 5, 3] },
    ],
  },
]

// Returns every variant of a puzzle from the maker, in order. There are four, or one fewer than the
// spots if that's less.
pub fn all_of(first: Puzzle) -> List<Puzzle> uses nothing {
  require first.variant == 1 and not first.all_letters().is_sorted()

  claim result.size >= 1 and result[0] == first
  claim every i, each in result { each.variant == i + 1 and is_shuffled(each) }
  claim every each in result { (each.spare is none) == (first.spare is none) }
  claim every own in result {
    every other in result { has_same_scene(own, other) }
  } by {
    scene_is_shared(first, own, other)
  }

  claim every i, own in result {
    every j, other in result { i == j or copying_fails(own, other) }
  }

  var found: List<Puzzle> = [first]
  for shuffle in shuffles_for(first) {
    invariant every each in found { has_same_scene(first, each) }

    next = shuffle.apply(first, VariantNumber(found.size + 1))
    if not first.spots.all(spot => next.spots.has(spot))
        or not have_same_pictures(first, next)
        or not found.all(earlier => have_nothing_alike(earlier, next)) {
      panic("a shuffle keeps the spots and pictures, and has nothing in common with another")
    }

    found.push(next)
  }

  found
}

// Returns a shuffle for each variant after the first. Any that would put the answers in the
// letters' order is left out, and the first set that still has enough is used.
fn shuffles_for(first: Puzzle) -> List<Shuffle> {
  claim every shuffle in result { not shuffle.puts_in_order(first) }

  wanted = min(4, first.spots.size - 1) - 1
  for set in shuffle_sets {
    if set.spots != first.spots.size or set.has_spare != (first.spare is not none) { continue }

    usable = set.shuffles.filter(shuffle => not shuffle.puts_in_order(first))
    if usable.size >= wanted { return usable[..wanted] }
  }

  panic("whatever the answers are, some set has enough shuffles")
}

fn Shuffle.puts_in_order(self, first: Puzzle) -> Bool {
  @new_letters(first)[..first.answers.size].is_sorted()
}

// Returns the variant's answers, followed by its spare if there is one.
fn Shuffle.new_letters(self, first: Puzzle) -> List<Size> {
  @letters.map(view => first.all_letters()[view])
}

fn Shuffle.apply(self, first: Puzzle, number: VariantNumber) -> Puzzle {
  claim every spot in result.spots { first.spots.has(spot) }
  claim result.answers.is_sorted() == @puts_in_order(first)

  letters = @new_letters(first)
  var spots = copy first.spots
  for view, letter in letters {
    spots[letter] = first.spots[first.all_letters()[@pictures[view]]]
  }

  views = first.answers.size
  Puzzle.of(first.village, first.level, spots, letters[..views], number, letters.get(views))
    else panic("a fair puzzle is fair with any letters and numbers")
}

fn have_same_pictures(a: Puzzle, b: Puzzle) -> Bool {
  claim result == (has_pictures_of(a, b) and has_pictures_of(b, a))

  a.answers.all(own => b.answers.any(other => a.spots[own] == b.spots[other]))
    and b.answers.all(own => a.answers.any(other => b.spots[own] == a.spots[other]))
}

fn have_nothing_alike(a: Puzzle, b: Puzzle) -> Bool {
  require a.spots.size == b.spots.size and a.answers.size == b.answers.size

  claim if result { copying_fails(a, b) and copying_fails(b, a) }

  for view, answer in a.answers {
    if a.spots[answer] == b.spots[answer]
        or answer == b.answers[view]
        or a.spots[answer] == b.spots[b.answers[view]] {
      return false
    }
  }

  true
}

// Whether the answers are out of the letters' order. Variant 1 keeps the answers that it has with
// no spare, so they may be A B D, but never A B C.
pub spec fn is_shuffled(own: Puzzle) -> Bool {
  not own.answers.is_sorted()
    or (own.variant == 1 and own.spare is some(spare) and not (own.answers + [spare]).is_sorted())
}

// Whether the two have one village and level, the same spots, and pictures from the same ones.
pub spec fn has_same_scene(a: Puzzle, b: Puzzle) -> Bool {
  a.village == b.village
    and a.level == b.level
    and a.spots.size == b.spots.size
    and (every spot in a.spots { b.spots.has(spot) })
    and (every spot in b.spots { a.spots.has(spot) })
    and has_pictures_of(a, b)
    and has_pictures_of(b, a)
}

proof fn scene_is_shared(first: Puzzle, a: Puzzle, b: Puzzle) {
  require has_same_scene(first, a) and has_same_scene(first, b)

  claim has_same_scene(a, b)
}

spec fn has_pictures_of(own: Puzzle, other: Puzzle) -> Bool {
  every theirs in other.answers {
    any answer in own.answers { own.spots[answer] == other.spots[theirs] }
  }
}

// Whether a pupil with `own` gets none right from the true answers to `other`. If one of their
// views shares its number or its picture with one of the other's, then it never has the same
// answer. Nor does it ever share both.
pub spec fn copying_fails(own: Puzzle, other: Puzzle) -> Bool {
  every view, answer in own.answers {
    every their_view, their_answer in other.answers {
      if view == their_view {
        answer != their_answer and own.spots[answer] != other.spots[their_answer]
      } else {
        if own.spots[answer] == other.spots[their_answer] { answer != their_answer }
      }
    }
  }
}
