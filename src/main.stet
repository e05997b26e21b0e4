import cli
import io
import ./batch { Batch, Count, Percent, Seed }
import ./board { Grid }
import ./board_size { BoardSize }
import ./page_files { File, PageFiles }
import ./pages { Page }
import ./solver { Level }

// Makes loop puzzles, and saves them and their keys as SVG pages.
data Options {
  folder: cli.File,                                     // where to save the pages
  grid: Grid = :square,                                 // the shape of the cells
  size: BoardSize = BoardSize { columns: 7, rows: 7 },  // cells across and down, from 4 to 30
  level: Level?,                                        // how hard; without it, each level in turn
  numbers: Percent?,                                    // number at least this share of the cells
  count: Count = 4,                                     // how many puzzles to make
  seed: Seed?,                                          // repeats a batch; without it, a new one
  hints: Bool,                                          // also save steps, and a map of them
}

Options is cli.Cli {
  folder as "FOLDER",
  grid as "-g --grid",
  size as "-s --size COLUMNSxROWS",
  level as "-l --level",
  numbers as "--numbers PERCENT",
  count as "-n --count"
}

// These are short enough to type, and many enough that a batch is unlikely to come twice.
const random_seeds = 1_000_000_000

fn save_batch(batch: Batch, has_hints: Bool, folder: Path) {
  io.make_folders(folder)
  batch.each_page(page => {
    files = PageFiles(batch, page, has_hints)

    // The puzzles go last, so that a run that's cut short leaves none without its key or its hints.
    for aid in files.aids { save(folder, aid) }
    save(folder, files.puzzles)

    Console.print(files.puzzles.name)
    for aid in files.aids { Console.print(aid.name) }
    print_grades(page)
  })
}

fn save(folder: Path, file: File) { io.save("{folder}/{file.name}", file.contents) }

fn print_grades(page: Page) {
  for index, puzzle in page.puzzles {
    shown = puzzle.number_count().with_noun("number", "numbers")
    Console.print(
      "  No. {page.first_number + index}: {puzzle.grade.name}, {shown} in {puzzle.clues.size} cells"
    )
  }
}

fn main() -> u8 {
  options = cli.read<Options>("oneloop") catch e { return cli.report(e) }
  batch = Batch {
    grid: options.grid,
    size: options.size,
    level: options.level,
    share: options.numbers,
    count: options.count,
    seed: options.seed else Random.below(random_seeds),
  }

  save_batch(batch, options.hints, options.folder.path()) catch e {
    return io.report(1, "oneloop: {e}")
  }

  0
}
