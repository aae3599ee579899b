import random
import ./model

fn run_of(letters: Str) -> (Int, Int) {
  run = first_run(letters.bytes)
  (run.size, run.copies)
}

test "a stretch has to come three times, and only its whole copies count" {
  plain = each("a", "aa", "aab", "ababa")
  expect run_of(plain) == (plain.size, 1)
  expect run_of("abbb") == (1, 1)
  expect run_of("aaa") == (1, 3)
  expect run_of("abcabcabcabcab") == (3, 4)
  expect run_of("ababababcababab") == (2, 4)
}

test "the shortest stretch wins, even if a longer one would fold more" {
  expect run_of("aaab".repeat(9)) == (1, 3)
  expect run_of("aab".repeat(9)) == (3, 9)
}

test "a stretch has at most 50 lines" {
  expect run_of("a{"b".repeat(49)}".repeat(3)) == (50, 3)
  expect run_of("a{"b".repeat(50)}".repeat(3)) == (1, 1)
}

type Written { stretch: List<Int>, copies: Int }

fn fold_all(lines: [Int]) -> List<Written> {
  var folder = Folder<Int>.new(), written = List<Written>()
  for line in lines {
    folder.add(line, (stretch, copies) => written.push(Written { stretch, copies }))
    expect folder.waiting.size < 600
  }

  folder.finish((stretch, copies) => written.push(Written { stretch, copies }))
  written
}

fn expect_as_model(lines: [Int]) {
  written = fold_all(lines)
  var unfolded = List<Int>()
  for run in written {
    if run.copies == 1 {
      for i in 0..run.stretch.size { expect model.stretch_at(lines, unfolded.size + i) == (1, 1) }
    } else {
      expect model.stretch_at(lines, unfolded.size) == (run.stretch.size, run.copies)
    }

    for _ in 0..run.copies { unfolded.extend(run.stretch) }
  }

  expect unfolded == lines
}

expect fold_all([]).is_empty()

test "a run can be much longer than the window" {
  expect fold_all(List.filled_by(10_001, i => i % 2))
    == [Written { stretch: [0, 1], copies: 5000 }, Written { stretch: [0], copies: 1 }]
}

test "a run can start and end anywhere in the window" {
  (size, copies) = (each(1, 7, 49, 50, 51), each(2, 3, 4))
  for start in window - (copies + 1) * size - 1..=window + 1 {
    before = List.filled_by(start, i => 100 + i)
    run = List.filled_by(copies * size + size / 2, i => i % size)
    expect_as_model(before + run + [99])
  }
}

test "folds as the model does, and loses no line" (seed: u64) {
  var rng = random.new(seed), lines = List<Int>()
  kinds = rng.between(2, 4)
  for _ in 0..rng.between(1, 12) {
    stretch =
      List.filled_by(rng.between(1, if rng.chance(0.5) { 4 } else { 53 }), _ => rng.below(kinds))
    length = rng.below(if rng.chance(0.2) { 1500 } else { 5 * stretch.size })
    for i in 0..length { lines.push(stretch[i % stretch.size]) }
  }

  expect_as_model(lines)
}
