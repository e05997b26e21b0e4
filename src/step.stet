// What the steps of a hint can say. sheet.stet finds them, and wording.stet puts them into words.
import ./fence { Mark }
import ./solver { Level }

// Every kind of step but `what if`, simplest first. `level` is the lowest grade that may use it.
pub table Rule | words: Str | level: Level {
  dots         | "dots"     | :easy
  count        | "count"    | :easy
  closing      | "loop"     | :easy
  corners      | "corners"  | :easy
  chain        | "chain"    | :medium
}

// The edges that one rule decides, by the numbers in `cells`.
pub data Deduction { rule: Rule, cells: List<Size> = [], marks: List<Mark> }
  where not marks.is_empty()

// Why no loop fits. A dot can't have two lines or none, or the numbers in `cells` break a rule.
pub type Contradiction = at_dot(dot: Size) | by(rule: Rule, cells: List<Size>)

// What comes of using a rule, if anything does.
pub type Finding = decides(Deduction) | impossible(Contradiction)

// What follows from a supposed edge. It has no steps of its own, so a `what if` can't hold another.
pub data Trial { deductions: List<Deduction>, contradiction: Contradiction }

// One numbered step of a puzzle's hints.
pub type Step = deduction(Deduction) | what_if(supposed: Mark, trial: Trial)

// Returns what the step decides.
pub fn Step.marks(self) -> List<Mark> {
  match self {
    :deduction(deduction) => deduction.marks
    :what_if(supposed, _) => [supposed.opposite()]
  }
}

// Returns the lowest grade that may use the step.
pub fn Step.level(self) -> Level {
  match self {
    :deduction(deduction) => deduction.rule.level
    :what_if(_, _) => :hard
  }
}

// Returns the edges that follow from the supposed one, in order.
pub fn Trial.edges(self) -> List<Size> {
  @deductions.flat_map(deduction => deduction.marks).map(mark => mark.edge)
}

// Returns the cells whose numbers the trial reads by this rule.
pub fn Trial.cells_read_by(self, rule: Rule) -> List<Size> {
  cells = @deductions.filter(it => it.rule == rule).flat_map(it => it.cells)
  if @contradiction is :by(broken, last) and broken == rule { cells + last } else { cells }
}
