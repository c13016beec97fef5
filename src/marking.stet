// The list that the teacher marks from.
import ./handout { Handout }
import ./map

pub fn as_text(handouts: [Handout], seed: Int) -> Text uses nothing {
  var text = "seed {seed}\n"
  for each in handouts {
    letters = each.puzzle.answers.map(spot => map.letter(spot)).join(" ")
    text.add("{each.name}\t{each.puzzle.level.name}\t{each.puzzle.variant}\t{letters}\n")
  }

  text
}
