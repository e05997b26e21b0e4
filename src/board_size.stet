// A board's columns and rows, as they're written in `--size` and in the names of files.

// A smaller board may have no puzzle of some level, and a larger one's cells would print at under
// 6 mm.
pub type Side = Int where 4 <= it <= 30

pub data BoardSize { columns: Side, rows: Side }

pub BoardSize is Shown {
  fn text(self) -> Text { "{@columns}x{@rows}" }
}

pub BoardSize is FromText {
  misfit = "must be like 7 or 10x8, with each side from 4 to 30"

  fn read(text: Str) -> BoardSize? {
    (columns, rows) = text.cut('x')
    BoardSize { columns: try parse_side(columns), rows: try parse_side(rows else columns) }
  }
}

fn parse_side(digits: Str) -> Side? { Side.of(try digits.parse_digits(10)) }
