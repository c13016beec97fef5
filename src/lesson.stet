// What one run makes, which is one puzzle or a whole class's, and how each of its outputs is drawn.
import ./handout { Handout }
import ./key
import ./marking
import ./puzzle { Puzzle }
import ./sheet

pub type Lesson = single(Puzzle) | class(List<Handout>)

pub fn Lesson.draw_sheet(self, seed: Int) -> Text uses nothing {
  match self {
    :single(puzzle) => sheet.draw(puzzle, seed)
    :class(handouts) => sheet.draw_class(handouts, seed)
  }
}

pub fn Lesson.draw_key(self, seed: Int) -> Text uses nothing {
  match self {
    :single(puzzle) => key.draw(puzzle, seed)
    :class(handouts) => key.draw_class(handouts, seed)
  }
}

pub fn Lesson.marking_list(self, seed: Int) -> Text uses nothing {
  match self {
    // Nobody is named, so a dash fills that column, and the row can be read just like a pupil's.
    :single(puzzle) => marking.as_text([Handout { name: "-", puzzle }], seed)
    :class(handouts) => marking.as_text(handouts, seed)
  }
}
