import random
import ./board { Grid }
import ./model
import ./notation { read_puzzle, show_sides }
import ./pencil { Pencil, overshoot }
import ./puzzle { Puzzle }

fn outcome(grid: Grid, text: Str) -> Outcome {
  (board, clues) = read_puzzle(text, grid)
  solve(board, clues, :easy)
}

// Returns what's deduced about each side of a square, clockwise from the top.
fn sides_of(cell: Int, text: Str, level: Level = :easy) -> Text {
  (board, clues) = read_puzzle(text)
  var solver = Solver(board, clues, level)
  solver.deduce(level) catch _ { return "contradiction" }
  show_sides(board.cells[cell], solver.marks)
}

test "a number is read together with its corners" {
  expect sides_of(0, "3.. ... ...") == "=??="
  expect sides_of(0, "1.. ... ...") == "x??x"
  expect sides_of(5, ".... .30. .... ....") == "=x=="
  expect sides_of(5, ".... .3.. ..0. ....") == "?==?"
}

test "threes that meet at a corner need chained corners" {
  threes = "..... .3... ..3.. ..... ....."
  expect sides_of(6, threes, :easy) == "????"
  expect sides_of(6, threes, :medium) == "=??="
  expect sides_of(6, "..... .3... ..2.. ...3. .....", :medium) == "=??="
}

test "threes side by side need a trial" {
  threes = "..... ..... .33.. ..... ....1"
  expect sides_of(11, threes, :medium) == "????"
  expect sides_of(11, threes, :hard) == "?=?="
}

test "a trial leaves nothing behind" {
  (board, clues) = read_puzzle("3.2.. ..... .33.. ...0. 2....")
  var solver = Solver(board, clues, :expert)
  solver.propagate()
  before = solver
  for edge in 0..board.edges.size {
    if not solver.is_open(edge) { continue }
    for is_fenced in [true, false] { _ = solver.is_refuted(edge, is_fenced, 32) }
    expect solver.rings == before.rings and solver.marks == before.marks
    expect solver.ways == before.ways and solver.is_queued == before.is_queued
    expect solver.far_ends == before.far_ends and solver.strand_count == before.strand_count
    expect solver.decided_count == before.decided_count and solver.queue.is_empty()
  }
}

// Fences three sides of the middle cell, and returns what's then known about the fourth.
fn fourth_side(text: Str, has_other_strand: Bool = false) -> Bool? {
  (board, clues) = read_puzzle(text)
  var solver = Solver(board, clues, :easy)
  if has_other_strand { solver.decide(board.cells[0].sides[0], true) }
  for side in board.cells[12].sides[..3] { solver.decide(side, true) }
  solver.marks[board.cells[12].sides[3]]
}

test "a strand is kept open unless closing it would finish the puzzle" {
  expect fourth_side("..... ..... ..... ..... ....1") == false
  expect fourth_side("..... ..... ..... ..... ....0") is none
  expect fourth_side("..... ..... ..... ..... ....0", has_other_strand: true) == false
}

test "a loop that's forced to close early is a contradiction" {
  expect sides_of(1, "03... ..... ..... ....1") == "contradiction"
  expect outcome(:square, "4.. ... ...") is :solved(_)
  expect outcome(:square, "4.. ... ..1") is :impossible
  expect outcome(:square, "4.. ... ..4") is :impossible
  expect outcome(:honeycomb, "6.. .. ...") is :solved(_)
  expect outcome(:honeycomb, "6.. .. ..6") is :impossible
}

test "no fence at all is no answer, and no numbers decide nothing" {
  expect outcome(:square, "00 00") is :impossible
  expect outcome(:square, ".. ..") is :stuck(open_edges) and open_edges.size == 12
}

// The numbers come from a real loop, with some removed, and now and then one of them is wrong.
test "every deduction holds for every loop that fits the numbers" {
  board = Board(each(Grid.all), 4, 3)
  level = each(Level.all)
  loops = model.all_loops(board)
  var rng = random.new(1), solved = 0, impossible = 0
  for _ in 0..1000 {
    kept = 2 + rng.below(9)
    var clues: Clues = loops[rng.below(loops.size)].counts.map(count => {
      if rng.below(10) < kept { some(count) } else { none }
    })

    if rng.below(5) == 0 { clues[rng.below(clues.size)] = rng.below(7) }

    answers = loops.filter(it => it.fits(clues)).map(it => it.is_fenced)
    match solve(board, clues, level) {
      :solved(is_fenced) => {
        expect answers == [is_fenced]
        solved += 1
      }
      :impossible => {
        expect answers.is_empty()
        impossible += 1
      }
      :stuck(_) => {
        var solver = Solver(board, clues, level)
        solver.deduce(level)
        for edge, mark in solver.marks {
          expect answers.all(answer => mark is none or mark == answer[edge])
        }
      }
    }
  }

  expect solved >= 100 and impossible >= 50
}

// The rest of these tests hold the levels to README.md's words, on puzzles of the default size.
fn default_puzzle(grid: Grid, grade: Level, seed: Int) -> Puzzle {
  var rng = random.new(seed)
  Puzzle.make(Board(grid, 7, 7), grade, edit rng)
}

fn outcome_of(marks: [Bool?]) -> Outcome {
  open_edges = List.filled_by(marks.size, edge => Size(edge)).filter(edge => marks[edge] is none)
  if open_edges.is_empty() { :solved(marks.map(mark => mark == true)) } else { :stuck(open_edges) }
}

test "easy and medium decide exactly the edges that their rules do" {
  set_time_limit(120s)
  puzzle = default_puzzle(each(Grid.all), each(Level.easy, Level.medium, Level.hard), each(1..=4))
  for (level, carries_corners) in [(Level.easy, false), (Level.medium, true)] {
    var pencil = Pencil(puzzle.board, puzzle.clues, carries_corners)
    expect not pencil.finds_contradiction()
    expect solve(puzzle.board, puzzle.clues, level) == outcome_of(pencil.marks)
    expect pencil.marks.has(none) == (Int(level) < Int(puzzle.grade))
  }
}

type Trial = refuted(length: Int) | cut_short | harmless

// Makes one trial on a copy of the solver, and has the pencil judge how that ended.
fn judged_trial(solver: Solver, pencil: Pencil, edge: Size, is_fenced: Bool, about: Int) -> Trial {
  var trial = copy solver, judge = copy pencil, is_refuted = false
  trial.suppose(edge, is_fenced, about) catch _ { is_refuted = true }
  judge.marks[edge] = is_fenced
  length = judge.open_count() - trial.marks.count(mark => mark is none)

  if is_refuted {
    expect length <= about + overshoot
    judge.may_mark = trial.marks.map(mark => mark is not none)
    expect judge.finds_contradiction()
    return :refuted(length)
  }

  // The pencil takes equally near edges in another order, so it's given only half the length.
  expect not judge.finds_contradiction(within_edges: about / 2)
  if not judge.finds_contradiction() { return :harmless }
  expect length >= about
  :cut_short
}

test "hard looks about 8 edges ahead, and expert about 32" {
  set_time_limit(120s)
  grid = each(Grid.all)
  puzzles =
    List.filled_by(12, seed => default_puzzle(grid, if seed < 3 { :hard } else { :expert }, seed))
  for (level, about) in [(Level.hard, 8), (Level.expert, 32)] {
    var trials = List<Trial>()
    for puzzle in puzzles {
      outcome = solve_by_judged_trials(puzzle.board, puzzle.clues, about, edit trials)
      expect outcome == solve(puzzle.board, puzzle.clues, level)
      expect (outcome is :stuck(_)) == (Int(level) < Int(puzzle.grade))

      // With a number less, an expert is stuck too, and where shows how far it looks.
      var fewer = copy puzzle.clues
      fewer[fewer.find_where(clue => clue is not none) else panic("no numbers")] = none
      expect solve_by_judged_trials(puzzle.board, fewer, about, edit trials)
        == solve(puzzle.board, fewer, level)
    }

    // These puzzles reach the limit from both sides.
    expect trials.has(:refuted(about)) and trials.has(:cut_short)
  }
}

// Only the pencil's marks are returned, and it only takes a trial's word once it has judged it.
fn solve_by_judged_trials(
  board: Board,
  clues: Clues,
  about: Int,
  edit trials: List<Trial>,
) -> Outcome {
  var solver = Solver(board, clues, :medium), pencil = Pencil(board, clues, carries_corners: true)
  solver.propagate()
  expect not pencil.finds_contradiction()
  loop {
    open_count = pencil.open_count()
    for edge in 0..board.edges.size {
      for is_fenced in [true, false] {
        if pencil.marks[edge] is not none { continue }
        trial = judged_trial(solver, pencil, edge, is_fenced, about)
        trials.push(trial)
        if trial is not :refuted(_) { continue }

        solver.decide(edge, not is_fenced)
        solver.propagate()
        pencil.marks[edge] = not is_fenced
        expect not pencil.finds_contradiction() and pencil.marks == solver.marks
      }
    }

    if pencil.open_count() == open_count { return outcome_of(pencil.marks) }
  }
}
