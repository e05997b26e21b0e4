fn small_batch(count: Count, level: Level? = none, seed: Seed = 1) -> Batch {
  Batch { grid: :square, size: BoardSize { columns: 6, rows: 5 }, level, count, seed }
}

fn all_puzzles(batch: Batch) -> List<Puzzle> {
  var puzzles = List<Puzzle>()
  for number in 1..=batch.page_count() {
    page = batch.page(number)
    expect page.first_number == puzzles.size + 1 and not page.puzzles.is_empty()
    puzzles.extend(page.puzzles)
  }

  puzzles
}

test "the pages hold each puzzle once, and a longer batch begins with a shorter one" {
  count = each(1, 2, 3, 5, 6, 7, 12, 13)
  expect all_puzzles(small_batch(count)) == all_puzzles(small_batch(14))[..count]
}

test "with no level, the levels take turns" {
  grades = all_puzzles(small_batch(5)).map(puzzle => puzzle.grade.name).join(" ")
  expect grades == "easy medium hard expert easy"
}

test "another number, level or seed gives another fence" {
  var fences = Set<List<Size>>()
  for level in Level.all {
    for seed in 1..=2 {
      for puzzle in all_puzzles(small_batch(3, level, seed)) {
        expect puzzle.grade == level
        fences.add(puzzle.fence.edges.sorted())
      }
    }
  }

  expect fences.size == 24
}

test "a size is one side or two, each from 4 to 30" {
  expect BoardSize.read("7") == BoardSize { columns: 7, rows: 7 }
  expect BoardSize.read("30x4") == BoardSize { columns: 30, rows: 4 }
  expect BoardSize.read(each("", "x", "7x", "x7", "3", "31", "7x3", "7x7x7", "-7", "7.5")) is none
  expect BoardSize.read("99999999999999999999999") is none
}
