// The command, which makes one puzzle or a whole class's, and writes the pages.
import cli
import io
import ./handout
import ./key
import ./lesson { Lesson }
import ./maker { SpotCount }
import ./marking
import ./puzzle { Level, VariantNumber }
import ./roster
import ./variants

// Draws a village from several spots along its road, as a puzzle: which view is from which spot?
data Options {
  seed: Int?,                // repeats a puzzle; without it, you get a new one
  level: Level = :medium,    // how alike the views are
  spots: SpotCount = 6,      // how many lettered spots
  spare: Bool,               // leave one spot without a view; needs 4 spots or more
  class: cli.File?,          // a line for each pupil, as in "Ben: easy"; the pages are then HTML
  variants: VariantNumber?,  // how many variants each level of a class gets; 2 by default
  variant: VariantNumber?,   // which lettering and numbering to use; the first by default
  sheet: cli.File?,          // saves the sheet as SVG (HTML for a class); else it's printed
  key: cli.File?,            // saves the answer key as SVG (HTML for a class)
  answers: Bool,             // print the marking list, not the sheet; needs --seed or --sheet
}
  where not spare or spots >= 4, "--spare needs at least 4 spots",
    variants is none or class is not none, "--variants needs --class",
    variant is none or class is none, "--variant can't go with --class",
    (variants else 2) < spots, "--variants must be less than the number of spots",
    (variant else 1) < spots, "--variant must be less than the number of spots",
    not answers or seed is not none or sheet is not none,
    "--answers needs the --seed from the foot of your sheets, or --sheet to save new ones",
    class is none or not (is_named_svg(sheet) or is_named_svg(key)),
    "with --class the pages are HTML, so --sheet and --key can't end in .svg"

Options is cli.Cli { level as "--level" }

fn is_named_svg(page: cli.File?) -> Bool {
  page is some(file) and file.text().lower_ascii().ends_with(".svg")
}

// A marking list, printed or in a class's key, is for sheets that the teacher has.
claim before marking.as_text(_, seed) {
  any cli.read<Options>(_, _, _, _, _) returned options {
    options.seed == seed or (options.sheet is not none and write_sheet(options, _, seed) returned _)
  }
}

claim before marking.as_page(_, seed) {
  any cli.read<Options>(_, _, _, _, _) returned options {
    options.seed == seed or write_sheet(options, _, seed) returned _
  }
}

fn main() -> u8 {
  options = cli.read<Options>("standing") catch e { return cli.report(e) }

  // A new seed is short, since a teacher may type it in again from the foot of the page.
  seed = options.seed else Random.below(1_000_000)

  run(options, seed) catch e {
    return match e {
      SameFile(clash) => io.report(2, "standing: {clash.message}")
      roster.Problem(problem) => io.report(2, "standing: {problem}")
      io.Error(reason) => io.report(1, "standing: {reason}")
    }
  }

  0
}

table SameFile      | message: LogLine {
  page_and_class    | "--sheet or --key leads to the class list, so nothing was written"
  key_and_sheet     | "the key and the sheet have one file, so only the sheet was saved"
  answers_and_sheet | "the marking list and the sheet have one file, so the list wasn't printed"
  answers_and_key   | "the marking list and the key have one file, so the list wasn't printed"
}

// This is all that a run writes, in order, and all that stops it besides a file that can't be read
// or written. No output may land in the class list, or in another's file.
fn run(options: Options, seed: Int) {
  claim before key.draw(_, _) { is_clear_of_sheet(options) }
  claim before key.draw_class(_, _) { is_clear_of_sheet(options) }

  sheet_file = options.sheet?.path()
  key_file = options.key?.path()

  lesson = if options.class?.path() is some(list) {
    pupils = roster.parse(io.read(list), options.level)
    if leads_to(sheet_file, list) or leads_to(key_file, list) { fail SameFile.page_and_class }
    Lesson.class(handout.deal(pupils, seed, options.spots, options.variants else 2, options.spare))
  } else {
    first = maker.make(seed, options.level, options.spots, options.spare)
    Lesson.single(variants.all_of(first)[(options.variant else 1) - 1])
  }

  // A save puts a new file in the place of the one that a stream goes to, so streams are compared
  // before anything is saved.
  answers_land_in_sheet = options.answers and leads_to(sheet_file, "/dev/stdout")
  answers_land_in_key = options.answers and leads_to(key_file, "/dev/stdout")
  pages_share_stream = (leads_to(sheet_file, "/dev/stdout") and leads_to(key_file, "/dev/stdout"))
    or (leads_to(sheet_file, "/dev/stderr") and leads_to(key_file, "/dev/stderr"))

  // First comes the sheet, unless the marking list is printed in its place.
  has_sheet = options.sheet is not none or not options.answers
  if has_sheet { write_sheet(options, lesson, seed) }

  // Then the key. Two names can only be compared now that the sheet's file exists.
  if key_file is some(path) {
    if has_sheet and (pages_share_stream or io.is_same_file(sheet_file else "/dev/stdout", path)) {
      fail SameFile.key_and_sheet
    }

    pages = lesson.draw_key(seed)
    io.save_or_print(path, add => add(pages))
  }

  // The marking list is last.
  if answers_land_in_sheet { fail SameFile.answers_and_sheet }
  if answers_land_in_key { fail SameFile.answers_and_key }
  if options.answers { io.write_stdout(lesson.marking_list(seed)) }
}

fn leads_to(output: Path?, file: Path) -> Bool {
  output is some(path) and io.is_same_file(path, file)
}

fn write_sheet(options: Options, lesson: Lesson, seed: Int) {
  pages = lesson.draw_sheet(seed)
  io.save_or_print(options.sheet?.path(), add => add(pages))
}

// Whether there's no sheet, or else it's been written, and a file has since been found not to be
// the sheet's. Only then are the answers drawn.
spec fn is_clear_of_sheet(options: Options) -> Bool {
  (options.answers and options.sheet is none)
    or (write_sheet returned _
      and after write_sheet(_, _, _) returned _ { io.is_same_file returned false })
}
