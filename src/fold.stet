// Finds the stretches of a report's lines that repeat, so that each can be printed once.

// README.md gives these limits.
const max_stretch = 50
const min_copies = 3

// A stretch of `size` lines, which comes `copies` times running. A line that starts no repeat is a
// run of one copy.
data Run { size: Size, copies: Size }

// The shortest stretch at the top that comes often enough, with all of its whole copies.
fn first_run<T: Equal>(lines: [T]) -> Run {
  require not lines.is_empty()

  for size in 1..=min(max_stretch, lines.size / min_copies) {
    end = repeat_end(lines, size)
    if end >= min_copies * size { return Run { size, copies: end / size } }
  }

  Run { size: 1, copies: 1 }
}

// Where the lines stop repeating the first `size` of them.
fn repeat_end<T: Equal>(lines: [T], size: Size) -> Size {
  var end = size
  while end < lines.size and lines[end] == lines[end - size] { end += 1 }
  end
}
