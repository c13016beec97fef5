// The command, which makes one puzzle and writes its pages.
import cli
import io
import ./maker { SpotCount }
import ./puzzle { Level }
import ./sheet

// Draws a village from several spots along its road, as a puzzle: which view is from which spot?
data Options {
  seed: Int?,              // repeats a puzzle; without it, you get a new one
  level: Level = :medium,  // how alike the views are
  spots: SpotCount = 6,    // how many spots and views
  sheet: cli.File?,        // where to save the sheet, as SVG; without it, the sheet is printed
}

Options is cli.Cli { level as "--level" }

fn main() -> u8 {
  options = cli.read<Options>("standing") catch e { return cli.report(e) }

  // A new seed is short, since a teacher may type it in again from the foot of the page.
  seed = options.seed else Random.below(1_000_000)
  puzzle = maker.make(seed, options.level, options.spots)

  io.save_or_print(options.sheet?.path(), add => add(sheet.draw(puzzle, seed))) catch e {
    return io.report(1, "standing: {e}")
  }

  0
}
