// The command, which makes one puzzle and writes its pages.
import cli
import io
import ./key
import ./maker { SpotCount }
import ./puzzle { Level, Puzzle, VariantNumber }
import ./sheet
import ./variants

// Draws a village from several spots along its road, as a puzzle: which view is from which spot?
data Options {
  seed: Int?,               // repeats a puzzle; without it, you get a new one
  level: Level = :medium,   // how alike the views are
  spots: SpotCount = 6,     // how many spots and views
  variant: VariantNumber?,  // which lettering and numbering to use; the first by default
  sheet: cli.File?,         // where to save the sheet, as SVG; without it, the sheet is printed
  key: cli.File?,           // where to save the answer key, as SVG
} where (variant else 1) < spots, "--variant must be less than the number of spots"

Options is cli.Cli { level as "--level" }

fn main() -> u8 {
  options = cli.read<Options>("standing") catch e { return cli.report(e) }

  // A new seed is short, since a teacher may type it in again from the foot of the page.
  seed = options.seed else Random.below(1_000_000)
  first = maker.make(seed, options.level, options.spots)
  puzzle = variants.all_of(first)[(options.variant else 1) - 1]

  write_pages(options, puzzle, seed) catch e {
    return match e {
      SameFile(_) =>
        io.report(2, "standing: the key and the sheet have one file, so only the sheet was saved")
      io.Error(reason) => io.report(1, "standing: {reason}")
    }
  }

  0
}

type SameFile {}

fn write_pages(options: Options, puzzle: Puzzle, seed: Int) {
  // The answers are only drawn once their file is known not to be the sheet's.
  claim before key.draw(_, _) { io.is_same_file returned false }

  io.save_or_print(options.sheet?.path(), add => add(sheet.draw(puzzle, seed)))
  key_file = options.key else return

  // Two names can only be compared once the file exists. A printed sheet may be in a file too.
  sheet_path: Path = options.sheet?.path() else "/dev/stdout"
  if io.is_same_file(sheet_path, key_file.path()) { fail SameFile {} }

  io.save_or_print(key_file.path(), add => add(key.draw(puzzle, seed)))
}
