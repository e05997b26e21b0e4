import random
import ./board { Grid }
import ./model
import ./notation { read_puzzle, show_sides }

// Returns the rule that found this, and the cells whose numbers it relied on.
fn reason(finding: Finding) -> (Rule, List<Size>) {
  match finding {
    :decides(deduction) => (deduction.rule, deduction.cells)
    :impossible(:at_dot(_)) => (:dots, [])
    :impossible(:by(rule, cells)) => (rule, cells)
  }
}

// Marks some cells' sides and takes a step. Returns its reason, and then the sides of `shown`.
fn step_after(text: Str, drawn: [(Int, Str)], shown: Int) -> Text {
  (board, clues) = read_puzzle(text)
  var sheet = Sheet(board, clues)
  for (cell, signs) in drawn {
    for slot, sign in signs.bytes {
      if sign != '?' {
        sheet.mark(Mark { edge: board.cells[cell].sides[slot], is_fenced: sign == '=' })
      }
    }
  }

  finding = sheet.next_finding() else return "stuck"
  (rule, cells) = reason(finding)
  :decides(deduction) = finding else return "{rule.words} {cells} impossible"
  for mark in deduction.marks { sheet.mark(mark) }
  "{rule.words} {cells} {show_sides(board.cells[shown], sheet.marks)}"
}

test "dots come first, and are followed as far as they go" {
  expect step_after("... ... ..0", [(0, "=x??")], 1) == "dots [] =??x"
  expect step_after("... ... ...", [(0, "=??x")], 0) == "dots [] impossible"
}

test "a number is counted before any is read with its corners" {
  expect step_after("3.. ... ..0", [], 8) == "count [8] xxxx"
  expect step_after("3.. ... ...", [], 0) == "corners [0] =??="
  expect step_after("... .1. ...", [(4, "=?=?")], 4) == "count [4] impossible"
  expect step_after("... .2. ...", [], 4) == "stuck"
}

test "a chain names just the numbers that it needs" {
  expect step_after("...... .3.... ..2... ...3.. .2.... ......", [], 7) == "chain [7, 14, 21] =??="
  expect step_after("...... .3.... ..3... ...3.. ...... ......", [], 7) == "chain [7, 14] =??="
}

test "two numbers that disagree about a corner are impossible" {
  drawn = [(7, "?=x?"), (28, "x??x")]
  expect step_after("...... ...... ..2... ...2.. ...... ......", drawn, 0)
    == "chain [14, 21] impossible"
}

test "a number that decides an edge beyond its corner is a chain" {
  expect step_after("2.. ... ...", [], 1) == "chain [0] =???"
}

test "a strand is kept open by another strand, or else by a number that it names" {
  strand = [(5, "===?"), (1, "?x??"), (6, "x?x?"), (9, "?x??")]
  expect step_after(".... .... .... ...2", strand, 5) == "loop [15] ===x"
  expect step_after(".... .... .... ...2", strand + [(14, "??=?")], 5) == "loop [] ===x"
  expect step_after(".... .... .... ....", strand, 5) == "stuck"
}

test "a closed loop is the whole answer" {
  closed = [(12, "===="), (7, "?x?x"), (11, "x?x?"), (13, "x?x?"), (17, "?x?x")]
  expect step_after("..... ..... ..... ..... .....", closed, 0) == "loop [] xxxx"
  expect step_after("..... ..... ..... ..... ....2", closed, 0) == "loop [24] impossible"
  expect step_after("..... ..... ..... ..... .....", closed + [(2, "=???")], 0)
    == "loop [] impossible"
}

// The marks come from any loop, and the numbers from another, so many sheets are impossible.
test "a step holds for every loop that fits the marks and just the numbers that it names" {
  set_time_limit(120s)
  board = Board(each(Grid.all), 4, 3)
  loops = model.all_loops(board)
  var rng = random.new(1), seen = Set<(Rule, Bool)>()
  for _ in 0..150 {
    counts = loops[rng.below(loops.size)].counts
    clues: Clues = counts.map(count => if rng.below(3) == 0 { some(count) } else { none })
    var sheet = Sheet(board, clues)
    for edge, is_fenced in loops[rng.below(loops.size)].is_fenced {
      if rng.below(12) == 0 { sheet.mark(Mark { edge, is_fenced }) }
    }

    var left = loops.filter(it => sheet.agrees_with(it))
    while sheet.next_finding() is some(finding) {
      (rule, cells) = reason(finding)
      seen.add((rule, finding is :impossible(_)))
      fitting = left.filter(it => cells.all(cell => clues[cell] == it.counts[cell]))
      :decides(deduction) = finding else {
        expect fitting.is_empty()
        break
      }

      for mark in deduction.marks { sheet.mark(mark) }
      expect fitting.all(it => sheet.agrees_with(it))
      left.retain(it => sheet.agrees_with(it))
    }
  }

  // A part of an impossible chain nearly always decides an edge first, so that has its own test.
  for rule in Rule.all {
    expect seen.has((rule, false)) and (seen.has((rule, true)) or rule == :chain)
  }
}

fn Sheet.agrees_with(self, answer: model.Loop) -> Bool {
  for edge, mark in @marks {
    if mark == not answer.is_fenced[edge] { return false }
  }

  true
}

test "a what if shows just the edges that its contradiction needs" {
  (board, clues) = read_puzzle("..... ..... .33.. ..... ....1")
  var sheet = Sheet(board, clues)
  while sheet.next_finding() is some(:decides(deduction)) {
    for mark in deduction.marks { sheet.mark(mark) }
  }

  left = board.cells[11].sides[3]
  every_edge = sheet.markable_edges().filter(edge => edge != left)
  supposed = Mark { edge: left, is_fenced: false }
  step = sheet.what_if([Refutation { supposed, followed: every_edge }], :expert)
    else panic("the edge is open")
  expect step.marks() == [Mark { edge: left, is_fenced: true }]
  :what_if(_, trial) = step else panic("it's a what if")
  expect trial.deductions.map(it => "{it.rule.words} {it.cells} {it.marks.size}").join(", ")
    == "count [11] 3, dots [] 2"
  expect trial.contradiction == :by(:count, [12])
}
