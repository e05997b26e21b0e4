test "a batch that runs out of puzzles suggests a larger board" {
  expect "{Refusal.out_of_puzzles(3)}" == "ran out of new puzzles at No. 3; try a larger --size"
}

test "whenever the search gives up, the message suggests another seed" (
  number: Int,
  count: Int,
  grade: Level,
) {
  refusal = each(Refusal.out_of_loops(number, count), Refusal.too_full(number, count, grade))
  expect "{refusal}".contains("another --seed")
}
