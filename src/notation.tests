// A short way to write puzzles and marks in tests.
import ./board { Board, Cell, Grid }
import ./solver { Clues }

// Reads rows such as "3. .1", where a dot is a cell with no number.
pub fn read_puzzle(text: Str, grid: Grid = :square) -> (Board, Clues) {
  rows = text.words().list()
  clues = text.replace(" ", "").bytes.map(byte => byte.to_digit(10).map(digit => Int(digit)))
  (Board(grid, rows[0].size, rows.size), clues)
}

// Shows a cell's sides clockwise from the top, as "=" for a line, "x" for a cross or "?".
pub fn show_sides(cell: Cell, marks: [Bool?]) -> Text {
  cell.sides
    .map(side => match marks[side] {
      none => "?"
      some(is_fenced) => if is_fenced { "=" } else { "x" }
    })
    .join("")
}
