// Why a batch stops at the puzzle with this `number`, and how the user is told.
import ./solver { Level }

// `count` is how many numbers `--numbers` asked for. The first two cases found only repeats, and
// the last found no puzzle at all.
pub type Refusal =
  | out_of_puzzles(number: Int)
  | out_of_loops(number: Int, count: Int)
  | too_full(number: Int, count: Int, grade: Level)

pub Refusal is Shown {
  fn text(self) -> LogLine {
    match self {
      :out_of_puzzles(number) => "ran out of new puzzles at No. {number}; try a larger --size"
      :out_of_loops(number, count) => "ran out of new puzzles with {count} numbers at No. {number}; try a lower --numbers or a larger --size, though another --seed may work"
      :too_full(number, count, grade) => "found no puzzle for No. {number} that's still {grade.name} with {count} numbers; try a lower --numbers or an easier --level, though another --seed may work"
    }
  }
}
