import random
import ./board { Grid }

fn sample_page(grid: Grid) -> Page {
  board = Board(grid, 5, 5)
  var rng = random.new(1)
  puzzles = [Puzzle.make(board, :easy, edit rng), Puzzle.make(board, :hard, edit rng)]
  Page { number: 3, first_number: 7, layout: Layout { columns: 1, rows: 2 }, puzzles, seed: 42 }
}

test "a page names each puzzle and its grade, and shows just its numbers" {
  page = sample_page(each(Grid.all))
  svg = each(page.puzzles_svg(), page.keys_svg())
  for words in ["page 3<", "Seed 42<", "No. 7<", ">easy<", "No. 8<", ">hard<"] {
    expect svg.count(words) == 1
  }

  for number in 0..=6 {
    expect svg.count(">{number}</text>")
      == page.puzzles.sum(puzzle => puzzle.clues.count(clue => clue == number))
  }
}

test "only the keys show the fences" {
  page = sample_page(each(Grid.all))
  expect page.puzzles_svg().count("<polygon") == 0
  expect page.keys_svg().count("<polygon") == 2
}

test "a page of hints has each puzzle's caption, labels and steps, and no fence" {
  page = sample_page(each(Grid.all))
  edges = page.puzzles[0].board.edges.size
  svg = page.hints_svg(List.filled(2, List.filled_by(edges, edge => 100 + edge)))
  for words in ["Hints, page 3<", "Seed 42<", "No. 7<", ">easy<", "No. 8<", ">hard<"] {
    expect svg.count(words) == 1
  }

  for words in [">r1<", ">r5<", ">c1<", ">c5<", ">100<", ">{99 + edges}<"] {
    expect svg.count(words) == 2
  }

  expect svg.count("<polygon") == 0
}
