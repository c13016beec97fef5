// The command, which makes one puzzle or a whole class's, and writes the pages.
import cli
import io
import ./handout { Handout }
import ./key
import ./maker { SpotCount }
import ./marking
import ./puzzle { Level, VariantNumber }
import ./roster
import ./sheet
import ./variants

// Draws a village from several spots along its road, as a puzzle: which view is from which spot?
data Options {
  seed: Int?,                // repeats a puzzle; without it, you get a new one
  level: Level = :medium,    // how alike the views are
  spots: SpotCount = 6,      // how many lettered spots
  spare: Bool,               // leave one spot without a view; needs 4 spots or more
  class: cli.File?,          // a line for each pupil, as in "Ben: easy"; the pages are then HTML
  variants: VariantNumber?,  // how many variants each level of a class gets; 2 by default
  variant: VariantNumber?,   // which lettering and numbering to use; the first by default
  sheet: cli.File?,          // saves the sheet as SVG (HTML for a class); else it's printed
  key: cli.File?,            // saves the answer key as SVG (HTML for a class)
  answers: Bool,             // print the marking list, not the sheet; needs --seed or --sheet
}
  where not spare or spots >= 4, "--spare needs at least 4 spots",
    variants is none or class is not none, "--variants needs --class",
    variant is none or class is none, "--variant can't go with --class",
    (variants else 2) < spots, "--variants must be less than the number of spots",
    (variant else 1) < spots, "--variant must be less than the number of spots",
    not answers or seed is not none or sheet is not none,
    "--answers needs the --seed from the foot of your sheets, or --sheet to save new ones",
    class is none or not (is_named_svg(sheet) or is_named_svg(key)),
    "with --class the pages are HTML, so --sheet and --key can't end in .svg"

Options is cli.Cli { level as "--level" }

fn is_named_svg(page: cli.File?) -> Bool {
  page is some(file) and file.text().lower_ascii().ends_with(".svg")
}

// A marking list, printed or in a class's key, is for sheets that the teacher has.
claim before marking.as_text(_, seed) {
  any cli.read<Options>(_, _, _, _, _) returned options {
    options.seed == seed or (options.sheet is not none and write_sheet(options, _, seed) returned _)
  }
}

claim before marking.as_page(_, seed) {
  any cli.read<Options>(_, _, _, _, _) returned options {
    options.seed == seed or write_sheet(options, _, seed) returned _
  }
}

fn main() -> u8 {
  options = cli.read<Options>("standing") catch e { return cli.report(e) }

  // A new seed is short, since a teacher may type it in again from the foot of the page.
  seed = options.seed else Random.below(1_000_000)

  write_all(options, hand_out(options, seed), seed) catch e {
    return match e {
      SameFile(clash) => io.report(2, "standing: {clash.message}")
      roster.Problem(problem) => io.report(2, "standing: {problem}")
      io.Error(reason) => io.report(1, "standing: {reason}")
    }
  }

  0
}

table SameFile      | message: LogLine {
  page_and_class    | "--sheet or --key leads to the class list, so nothing was written"
  key_and_sheet     | "the key and the sheet have one file, so only the sheet was saved"
  answers_and_sheet | "the marking list and the sheet have one file, so the list wasn't printed"
  answers_and_key   | "the marking list and the key have one file, so the list wasn't printed"
}

// Without a class, there's one handout.
fn hand_out(options: Options, seed: Int) -> List<Handout> {
  list = options.class?.path() else {
    first = maker.make(seed, options.level, options.spots, options.spare)
    return [Handout { name: "-", puzzle: variants.all_of(first)[(options.variant else 1) - 1] }]
  }

  pupils = roster.parse(io.read(list), options.level)
  if leads_to(options.sheet?.path(), list) or leads_to(options.key?.path(), list) {
    fail SameFile.page_and_class
  }

  handout.deal(pupils, seed, options.spots, options.variants else 2, options.spare)
}

fn write_all(options: Options, handouts: [Handout], seed: Int) {
  // These are asked first, since a save puts a new file in the place of the one that's printed to.
  lands_in_sheet = options.answers and leads_to(options.sheet?.path(), "/dev/stdout")
  lands_in_key = options.answers and leads_to(options.key?.path(), "/dev/stdout")
  shares_stream = has_both_pages(options, "/dev/stdout") or has_both_pages(options, "/dev/stderr")
  write_pages(options, handouts, seed, shares_stream)

  if lands_in_sheet { fail SameFile.answers_and_sheet }
  if lands_in_key { fail SameFile.answers_and_key }
  if options.answers { io.write_stdout(marking.as_text(handouts, seed)) }
}

fn has_both_pages(options: Options, stream: Path) -> Bool {
  leads_to(options.sheet?.path(), stream) and leads_to(options.key?.path(), stream)
}

fn leads_to(output: Path?, file: Path) -> Bool {
  output is some(path) and io.is_same_file(path, file)
}

fn write_pages(options: Options, handouts: [Handout], seed: Int, shares_stream: Bool) {
  // If there's a sheet, the answers are only drawn once their file is known not to be the sheet's.
  claim before key.draw(_, _) {
    (options.answers and options.sheet is none) or io.is_same_file returned false
  }

  claim before key.draw_class(_, _) {
    (options.answers and options.sheet is none) or io.is_same_file returned false
  }

  is_class = options.class is not none
  has_sheet = options.sheet is not none or not options.answers
  if has_sheet { write_sheet(options, handouts, seed) }

  key_file = options.key else return
  if shares_stream { fail SameFile.key_and_sheet }

  // Two names can only be compared once the file exists. A printed sheet may be in a file too.
  sheet_path: Path = options.sheet?.path() else "/dev/stdout"
  if has_sheet and io.is_same_file(sheet_path, key_file.path()) { fail SameFile.key_and_sheet }

  keys = if is_class { key.draw_class(handouts, seed) } else { key.draw(handouts[0].puzzle, seed) }
  io.save_or_print(key_file.path(), add => add(keys))
}

fn write_sheet(options: Options, handouts: [Handout], seed: Int) {
  pages = if options.class is not none {
    sheet.draw_class(handouts, seed)
  } else {
    sheet.draw(handouts[0].puzzle, seed)
  }

  io.save_or_print(options.sheet?.path(), add => add(pages))
}
