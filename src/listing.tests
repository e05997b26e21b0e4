// Writes and reads what the command prints, for main.tests. A `batch` is the start of its files'
// names, such as "square-7x7-mixed-count4-seed1".

pub fn file_name(batch: Str, ending: Str, page: Int = 1) -> Text {
  "{batch}-page{page.zero_pad(3)}-{ending}"
}

// Returns all that a batch should print. `pages` has the count of numbers in each puzzle.
pub fn listing(batch: Str, cells: Int, pages: [[Int]], has_hints: Bool = false) -> Text {
  endings = ["puzzles.svg", "keys.svg", "hints.svg", "steps.txt"]
  var text = "", number = 1
  for earlier, counts in pages {
    for ending in endings[..if has_hints { 4 } else { 2 }] {
      text.add("{file_name(batch, ending, earlier + 1)}\n")
    }

    for count in counts {
      text.add("  No. {number}: {grade(batch, number)}, {count} numbers in {cells} cells\n")
      number += 1
    }
  }

  text
}

fn grade(batch: Str, number: Int) -> Text {
  level = batch.split('-').get(2) else panic("a name begins with its grid, size and level")
  if level == "mixed" { ["easy", "medium", "hard", "expert"][(number - 1) % 4] } else { level }
}

// Returns the names of the files that were printed, or just those with this ending.
pub fn listed_files(stdout: Str, ending: Str = "") -> List<Text> {
  stdout.lines()
    .filter(line => not line.starts_with(" ") and line.ends_with(ending))
    .map(name => "{name}")
}
