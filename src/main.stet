// The command, which makes one puzzle and writes its pages.
import cli
import io
import ./handout { Handout }
import ./key
import ./maker { SpotCount }
import ./marking
import ./puzzle { Level, Puzzle, VariantNumber }
import ./sheet
import ./variants

// Draws a village from several spots along its road, as a puzzle: which view is from which spot?
data Options {
  seed: Int?,               // repeats a puzzle; without it, you get a new one
  level: Level = :medium,   // how alike the views are
  spots: SpotCount = 6,     // how many spots and views
  variant: VariantNumber?,  // which lettering and numbering to use; the first by default
  sheet: cli.File?,         // where to save the sheet, as SVG; without it, the sheet is printed
  key: cli.File?,           // where to save the answer key, as SVG
  answers: Bool,            // print the marking list, in place of the sheet
} where (variant else 1) < spots, "--variant must be less than the number of spots"

Options is cli.Cli { level as "--level" }

fn main() -> u8 {
  options = cli.read<Options>("standing") catch e { return cli.report(e) }

  // A new seed is short, since a teacher may type it in again from the foot of the page.
  seed = options.seed else Random.below(1_000_000)
  first = maker.make(seed, options.level, options.spots)
  puzzle = variants.all_of(first)[(options.variant else 1) - 1]

  write_all(options, puzzle, seed) catch e {
    return match e {
      SameFile(clash) => io.report(2, "standing: {clash.message}")
      io.Error(reason) => io.report(1, "standing: {reason}")
    }
  }

  0
}

table SameFile      | message: LogLine {
  key_and_sheet     | "the key and the sheet have one file, so only the sheet was saved"
  answers_and_sheet | "the marking list and the sheet have one file, so the list wasn't printed"
  answers_and_key   | "the marking list and the key have one file, so the list wasn't printed"
}

fn write_all(options: Options, puzzle: Puzzle, seed: Int) {
  // This is asked first, since a save puts a new file in the place of the one that's printed to.
  lands_in_sheet = options.answers and leads_to(options.sheet?.path(), "/dev/stdout")
  lands_in_key = options.answers and leads_to(options.key?.path(), "/dev/stdout")
  write_pages(options, puzzle, seed)

  if lands_in_sheet { fail SameFile.answers_and_sheet }
  if lands_in_key { fail SameFile.answers_and_key }
  if options.answers {
    io.write_stdout(marking.as_text([Handout { name: "-", puzzle }], seed))
  }
}

fn leads_to(output: Path?, file: Path) -> Bool {
  output is some(path) and io.is_same_file(path, file)
}

fn write_pages(options: Options, puzzle: Puzzle, seed: Int) {
  // If there's a sheet, the answers are only drawn once their file is known not to be the sheet's.
  claim before key.draw(_, _) {
    (options.answers and options.sheet is none) or io.is_same_file returned false
  }

  has_sheet = options.sheet is not none or not options.answers
  if has_sheet {
    io.save_or_print(options.sheet?.path(), add => add(sheet.draw(puzzle, seed)))
  }

  key_file = options.key else return

  // Two names can only be compared once the file exists. A printed sheet may be in a file too.
  sheet_path: Path = options.sheet?.path() else "/dev/stdout"
  if has_sheet and io.is_same_file(sheet_path, key_file.path()) { fail SameFile.key_and_sheet }

  io.save_or_print(key_file.path(), add => add(key.draw(puzzle, seed)))
}
