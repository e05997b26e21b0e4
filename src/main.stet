import cli
import io
import ./batch { Batch, BoardSize, Count, Seed }
import ./board { Grid }
import ./pages { Kind, Page }
import ./solver { Level }

// Makes loop puzzles, and saves them and their keys as SVG pages.
data Options {
  folder: cli.File,                                     // where to save the pages
  grid: Grid = :square,                                 // the shape of the cells
  size: BoardSize = BoardSize { columns: 7, rows: 7 },  // cells across and down, from 4 to 30
  level: Level?,                                        // how hard; without it, each level in turn
  count: Count = 4,                                     // how many puzzles to make
  seed: Seed?,                                          // repeats a batch; without it, a new one
}

Options is cli.Cli {
  folder as "FOLDER",
  grid as "-g --grid",
  size as "-s --size COLUMNSxROWS",
  level as "-l --level",
  count as "-n --count"
}

// These are short enough to type, and many enough that a batch is unlikely to come twice.
const random_seeds = 1_000_000_000

fn save_batch(batch: Batch, folder: Path) {
  io.make_folders(folder)
  batch.each_page(page => {
    // The keys go first, so that a run that's cut short leaves no puzzle without its key.
    for kind in [Kind.keys, Kind.puzzles] {
      io.save("{folder}/{batch.file_name(page.number, kind)}", page.svg(kind))
    }

    print_page(batch, page)
  })
}

fn print_page(batch: Batch, page: Page) {
  for kind in Kind.all { Console.print(batch.file_name(page.number, kind)) }
  for index, puzzle in page.puzzles {
    shown = puzzle.clues.count(clue => clue is not none).with_noun("number", "numbers")
    Console.print(
      "  No. {page.first_number + index}: {puzzle.grade.name}, {shown} in {puzzle.clues.size} cells"
    )
  }
}

fn main() -> u8 {
  options = cli.read<Options>("oneloop") catch e { return cli.report(e) }
  batch = Batch {
    grid: options.grid,
    size: options.size,
    level: options.level,
    count: options.count,
    seed: options.seed else Random.below(random_seeds),
  }

  save_batch(batch, options.folder.path()) catch e { return io.report(1, "oneloop: {e}") }
  0
}
