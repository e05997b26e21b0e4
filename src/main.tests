// These tests run the real main on a simulated machine. The helpers come first, and then the tests,
// by subject.
import codec
import sha256
import server/scenarios { CommandResult, main_host, read_file, run_command }
import ./listing { file_name, listed_files, listing }
import ./step { Rule }

fn with_tool(scene: fn()) {
  scenarios.run(main, autostart: false, files: [("taken", "")], scene)
}

// Most tests save their pages in the folder "a".
fn is_saved(name: Str) -> Bool { read_file("a/{name}") is not none }

fn saved(name: Str, folder: Str = "a") -> Text {
  read_file("{folder}/{name}") else panic("a listed file is missing")
}

// Stands for every byte of the files that a run listed.
fn digest(stdout: Str) -> Text {
  codec.hex(sha256.sha256(listed_files(stdout).map(name => saved(name)).join(""))[..8])
}

const numbers_tag = "<g font-size='50'"

// Returns the lines of a saved page that begin with this tag.
fn drawn_lines(name: Str, tag: Str) -> List<Text> {
  saved(name).lines().filter(line => line.starts_with(tag)).map(line => "{line}")
}

// Runs the command, and returns the line of SVG that draws each puzzle's numbers.
fn saved_numbers(options: Str) -> List<Text> {
  result = run_command("a {options}")
  expect result.exit_code == 0
  listed_files(result.stdout, "puzzles.svg").flat_map(name => drawn_lines(name, numbers_tag))
}

// Runs the command with hints, and returns its first page's steps, from the first heading on.
fn saved_steps(options: Str) -> Text {
  text = saved(listed_files(run_command("a {options} --hints").stdout, "steps.txt")[0])
  text[text.find_bytes("No. 1: ") else panic("there's no heading")..]
}

// --- Options ---

test "with no options, it makes one 7x7 puzzle on squares for each level" with scenarios {
  with_tool(() => {
    lines = run_command("a").stdout.lines().map(line => "{line}")
    expect lines.size == 6 and lines[0].starts_with("square-7x7-mixed-count4-seed")
    for i, grade in ["easy", "medium", "hard", "expert"] {
      expect lines[2 + i].starts_with("  No. {i + 1}: {grade}, ")
      expect lines[2 + i].ends_with(" numbers in 49 cells")
    }
  })
}

test "the help has --numbers" with scenarios {
  with_tool(() => {
    expect run_command("--help").stdout.contains("--numbers PERCENT")
  })
}

test "a wrong option exits with 2, and says which" with scenarios {
  (option, value) = each(
    ("--size", "3"),
    ("--size", "31x5"),
    ("--size", "7x31"),
    ("--count", "0"),
    ("--seed", "-1"),
    ("--level", "fiendish"),
    ("--grid", "triangle"),
  )
  with_tool(() => {
    result = run_command("a {option} {value}")
    expect result.exit_code == 2 and result.stdout == ""
    expect result.stderr.starts_with("oneloop: {option}")
  })
}

test "a share that isn't a whole number from 1 to 100 saves nothing" with scenarios {
  with_tool(() => {
    result =
      run_command("taken/a --seed 1 --numbers={each("0", "101", "62.5", "60%", "-5", "1e2", "")}")

    // Trying to save in that folder would exit with 1.
    expect result.exit_code == 2 and result.stdout == ""
    expect result.stderr.starts_with("oneloop: --numbers")
  })
}

// --- Pages and seeds ---

test "it saves a page of puzzles and a page of keys, and lists them" with scenarios {
  with_tool(() => {
    batch = "honeycomb-5x4-hard-count2-seed9"
    expect run_command("a/b --grid honeycomb --size 5x4 --level hard --count 2 --seed 9")
      == CommandResult { exit_code: 0, stdout: listing(batch, 18, [[8, 7]]) }
    expect saved(file_name(batch, "puzzles.svg"), "a/b").contains("Puzzles, page 1")
    expect saved(file_name(batch, "keys.svg"), "a/b").contains("Keys, page 1")
  })
}

test "each run is new, and the seed in its file names repeats it" with scenarios {
  with_tool(() => {
    first = run_command("a -s 5").stdout
    expect run_command("a -s 5").stdout != first

    name = listed_files(first)[0]
    seed = name.cut_text("-seed").1?.cut('-').0 else panic("the name has no seed")
    expect run_command("b -s 5 --seed {seed}").stdout == first
    expect saved(name) == saved(name, "b")
  })
}

// If a change is meant to alter the puzzles or the pages, look at them and then update the digests.
test "a seed still gives the same pages, byte for byte" with scenarios {
  set_time_limit(120s)
  (options, stdout, expected) = each(
    (
      "--size 18x10 --count 3 --seed 4 --numbers 50 --hints",
      listing("square-18x10-mixed-numbers50-count3-seed4", 180, [[90, 90], [90]], has_hints: true),
      "37e57ee67b61d840",
    ),
    (
      "--grid honeycomb --size 4x30 --level medium --count 1 --seed 9223372036854775807",
      listing("honeycomb-4x30-medium-count1-seed9223372036854775807", 105, [[50]]),
      "13a1ef0d58e56889",
    ),
  )
  with_tool(() => {
    expect run_command("a {options}") == CommandResult { exit_code: 0, stdout }
    expect digest(stdout) == expected
  })
}

test "a shorter batch has a longer one's first puzzles, and leaves its files alone" with scenarios {
  longer = listing("honeycomb-5x6-mixed-count7-seed0", 27, [[17, 9, 13, 11, 14, 13], [14]])
  shorter = listing("honeycomb-5x6-mixed-count2-seed0", 27, [[17, 9]])
  with_tool(() => {
    for (count, stdout) in [(7, longer), (2, shorter)] {
      expect run_command("a --grid honeycomb --size 5x6 --count {count} --seed 0")
        == CommandResult { exit_code: 0, stdout }
    }

    expect digest(longer) == "28423bc9f701ae29" and digest(shorter) == "fe2a78e89a2e2093"
    (all, first) = (listed_files(longer)[0], listed_files(shorter)[0])
    expect drawn_lines(first, numbers_tag) == drawn_lines(all, numbers_tag)[..2]
  })
}

// --- Repeats ---

test "a page of small honeycombs has six different puzzles" with scenarios {
  with_tool(() => {
    expect Set.of(saved_numbers("-g honeycomb -s 4 -l expert -n 6 --seed 1")).size == 6
  })
}

test "no puzzle comes twice in a long batch on the smallest board" with scenarios {
  set_time_limit(120s)
  level = each(Level.all)
  with_tool(() => {
    numbers = saved_numbers("-g honeycomb -s 4 -l {level.name} -n 600 --seed 1")
    expect numbers.size == 600 and Set.of(numbers).size == 600
  })
}

test "no two puzzles that were filled have the same loop" with scenarios {
  set_time_limit(120s)
  (grid, count, numbers, cells) = each(("square", 12, 15, 16), ("honeycomb", 60, 13, 14))
  batch = "{grid}-4x4-medium-numbers90-count{count}-seed1"
  full_page = [numbers; 6]
  stdout = listing(batch, cells, List.filled(count / 6, full_page[..]))
  with_tool(() => {
    expect run_command("a -g {grid} -s 4 -l medium --numbers 90 -n {count} --seed 1")
      == CommandResult { exit_code: 0, stdout }

    // A key's loop always starts from the same edge, so the same loop is the same line of SVG.
    keys = listed_files(stdout, "keys.svg")
    expect Set.of(keys.flat_map(name => drawn_lines(name, "<polygon"))).size == count
  })
}

// --- More numbers ---

test "--numbers names the files, and lists the counts that they show" with scenarios {
  (options, batch, cells, counts) = each(
    (
      "--level easy --count 1 --seed 1 --numbers 60",
      "square-7x7-easy-numbers60-count1-seed1",
      49,
      [30],
    ),
    (
      "--level easy --seed 1 --numbers 45",
      "square-7x7-easy-numbers45-count4-seed1",
      49,
      [23, 23, 23, 26],
    ),
    (
      "--grid honeycomb --level easy --seed 2 --numbers 50",
      "honeycomb-7x7-easy-numbers50-count4-seed2",
      46,
      [23, 23, 23, 23],
    ),
    (
      "--size 6x4 --level easy --count 1 --seed 4 --numbers 100",
      "square-6x4-easy-numbers100-count1-seed4",
      24,
      [24],
    ),
    ("--seed 1 --numbers 36", "square-7x7-mixed-numbers36-count4-seed1", 49, [22, 21, 20, 18]),
    ("--seed 1 --numbers 1", "square-7x7-mixed-numbers1-count4-seed1", 49, [22, 21, 20, 18]),
    (
      "--size 10 --level easy --count 2 --seed 5 --numbers 55 --hints",
      "square-10x10-easy-numbers55-count2-seed5",
      100,
      [55, 55],
    ),
  )
  stdout = listing(batch, cells, [counts], has_hints: options.contains("--hints"))
  files = listed_files(stdout)
  with_tool(() => {
    for folder in ["a", "b"] {
      expect run_command("{folder} {options}") == CommandResult { exit_code: 0, stdout }
    }

    drawn = drawn_lines(files[0], numbers_tag)
    expect drawn.map(line => line.count("<text ")) == counts
    for file in files {
      expect saved(file) == saved(file, "b")
      if file.ends_with(".svg") { expect drawn_lines(file, numbers_tag) == drawn }
    }
  })
}

test "a puzzle that shows enough has the same numbers and loop as without --numbers"
    with scenarios {
  (options, share, index) = each(
    ("--level easy --seed 1", 45, 3),
    ("--grid honeycomb --level easy --seed 2", 50, 0),
    ("--seed 1", 36, each(0..4)),
  )
  with_tool(() => {
    plain = listed_files(run_command("a {options}").stdout, "keys.svg")[0]
    fuller = listed_files(run_command("a {options} --numbers {share}").stdout, "keys.svg")[0]
    for tag in [numbers_tag, "<polygon"] {
      expect drawn_lines(plain, tag)[index] == drawn_lines(fuller, tag)[index]
    }
  })
}

// --- Hints ---

test "hints are listed after each page's keys, and change nothing else" with scenarios {
  (options, batch, cells, pages) = each(
    ("-s 4 -l easy -n 1 --seed 2", "square-4x4-easy-count1-seed2", 16, [[8]]),
    ("-s 4 -l easy -n 1 --seed 3", "square-4x4-easy-count1-seed3", 16, [[6]]),
    ("-g honeycomb -s 4 -l easy -n 1 --seed 6", "honeycomb-4x4-easy-count1-seed6", 14, [[5]]),
    ("--seed 1", "square-7x7-mixed-count4-seed1", 49, [[22, 21, 20, 18]]),
    (
      "-g honeycomb -s 4 -l expert -n 7 --seed 1",
      "honeycomb-4x4-expert-count7-seed1",
      14,
      [[5, 4, 5, 6, 5, 7], [5]],
    ),
    ("--size 30x4 --level hard --count 1 --seed 5", "square-30x4-hard-count1-seed5", 120, [[47]]),
    ("-g honeycomb -l expert -n 1 --seed 8583", "honeycomb-7x7-expert-count1-seed8583", 46, [[21]]),
    (
      "-g honeycomb -l expert -n 1 --seed 24629",
      "honeycomb-7x7-expert-count1-seed24629",
      46,
      [[21]],
    ),
  )
  plain = listing(batch, cells, pages)
  hinted = listing(batch, cells, pages, has_hints: true)
  with_tool(() => {
    expect run_command("a {options}") == CommandResult { exit_code: 0, stdout: plain }
    expect listed_files(hinted).filter(name => is_saved(name)) == listed_files(plain)

    expect run_command("b {options} --hints") == CommandResult { exit_code: 0, stdout: hinted }
    for name in listed_files(plain) { expect saved(name) == saved(name, "b") }
  })
}

test "the steps begin by explaining their grid's names, and every kind" with scenarios {
  grid = each(Grid.all)
  with_tool(() => {
    _ = run_command("a -g {grid.name} -s 4 -n 1 --seed 1 --hints")
    text = saved(file_name("{grid.name}-4x4-mixed-count1-seed1", "steps.txt"))
    guide = text.cut_text("No. 1: ").0
    expect grid.side_names().all(side => guide.contains(side))
    for kind in Rule.all.map(rule => rule.words) + ["what if"] {
      expect guide.contains("\n\"{kind}\"") and guide.contains("\n    {kind}")
    }
  })
}

test "the first step names its kind, its number and its edges" with scenarios {
  (options, step) = each(
    ("--seed 2", "corners r1c4: cross r1c4 top, cross r1c4 right"),
    (
      "--seed 3",
      "count r2c3: cross r2c3 top, cross r2c3 right, cross r2c3 bottom, cross r2c3 left",
    ),
    (
      "--seed 6 --grid honeycomb",
      "corners r3c1: line r3c1 lower-left, line r3c1 left, line r3c1 upper-left",
    ),
  )
  with_tool(() => {
    expect saved_steps("--size 4 --level easy --count 1 {options}").lines()[..2].join("\n")
      == "No. 1: easy\n1. {step}"
  })
}

test "each puzzle's steps need just its grade" with scenarios {
  with_tool(() => {
    text = saved_steps("--seed 1")
    puzzles = text.split_text("No. ").list()[1..]
    expect puzzles.map(steps => steps.contains("what if")) == [false, false, true, true]
    expect not puzzles[0].contains("chain") and puzzles[1].contains("chain")
  })
}

// --- Refusals ---

test "a share that's too much for the level says so, and exits with 1" with scenarios {
  set_time_limit(120s)
  (options, puzzle) = each(
    ("-s 4 -l expert", "No. 1 that's still expert with 16 numbers"),
    ("", "No. 3 that's still hard with 49 numbers"),
  )
  with_tool(() => {
    stderr = "oneloop: found no puzzle for {puzzle}; try a lower --numbers or an easier --level, though another --seed may work\n"
    expect run_command("a --seed 1 --numbers 100 {options}")
      == CommandResult { exit_code: 1, stderr }
  })
}

test "a batch that runs out of full puzzles says so, and keeps its finished pages" with scenarios {
  set_time_limit(120s)
  with_tool(() => {
    result = run_command("a -g honeycomb -s 4 -l medium -n 30 --seed 1 --numbers 100")
    expect result.exit_code == 1
    expect result.stderr
      == "oneloop: ran out of new puzzles with 14 numbers at No. 19; try a lower --numbers or a larger --size, though another --seed may work\n"

    batch = "honeycomb-4x4-medium-numbers100-count30-seed1"
    expect result.stdout == listing(batch, 14, [[14; 6], [14; 6], [14; 6]])
    expect digest(result.stdout) == "588f18243e6c895c"

    pages = listed_files(result.stdout)
    expect Set.of(pages.flat_map(name => drawn_lines(name, numbers_tag))).size == 18
  })
}

// --- A disk that fails ---

test "a folder that can't be made exits with 1" with scenarios {
  with_tool(() => {
    expect run_command(each("taken/a", "taken/a --seed 1 --hints"))
      == CommandResult { exit_code: 1, stderr: "oneloop: \"taken/a\": it isn't a folder\n" }
  })
}

test "a disk that fills up leaves no puzzle without its key" with scenarios {
  with_tool(() => {
    main_host().edit_disk(disk => { disk.free_bytes = each(0, 10_000, 15_000, 21_000, 24_000) })
    result = run_command("a -s 4 -n 7 --seed 1")
    expect result.exit_code == 1 and result.stderr.starts_with("oneloop: ")
    batch = "square-4x4-mixed-count7-seed1"
    for page in 1..=2 {
      expect not is_saved(file_name(batch, "puzzles.svg", page))
        or is_saved(file_name(batch, "keys.svg", page))
    }
  })
}

test "a disk that fills up leaves no puzzle without its hints" with scenarios {
  with_tool(() => {
    main_host().edit_disk(disk => { disk.free_bytes = 2000 * each(0..12) })
    result = run_command("a -s 4 -n 1 --seed 1 --hints")
    is_there = ["keys.svg", "hints.svg", "steps.txt", "puzzles.svg"].map(ending => {
      is_saved(file_name("square-4x4-mixed-count1-seed1", ending))
    })

    expect is_there.reversed().is_sorted()
    expect result.exit_code == if is_there[3] { 0 } else { 1 }
  })
}

test "the pages that it listed survive a power cut" with scenarios {
  with_tool(() => {
    names = listed_files(run_command("a -s 4 --seed 1").stdout)
    before = names.map(name => saved(name))
    main_host().power_loss()
    expect names.size == 2 and names.map(name => saved(name)) == before
  })
}
