fn run_of(letters: Str) -> (Int, Int) {
  run = first_run(letters.bytes)
  (run.size, run.copies)
}

test "a stretch has to come three times, and only its whole copies count" {
  expect run_of(each("a", "aa", "aab", "ababa", "abbb")) == (1, 1)
  expect run_of("aaa") == (1, 3)
  expect run_of("abcabcabcabcab") == (3, 4)
  expect run_of("ababababcababab") == (2, 4)
}

test "the shortest stretch wins, even if a longer one would fold more" {
  expect run_of("aaab".repeat(9)) == (1, 3)
  expect run_of("aab".repeat(9)) == (3, 9)
}

test "a stretch has at most 50 lines" {
  expect run_of("a{"b".repeat(49)}".repeat(3)) == (50, 3)
  expect run_of("a{"b".repeat(50)}".repeat(3)) == (1, 1)
}
