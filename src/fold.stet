// Finds the stretches of a report's lines that repeat, so that each can be printed once.

// README.md gives these limits.
const max_stretch = 50
const min_copies = 3

// How many lines are searched at once for the start of a repeat.
const batch = 50

// This many lines are enough to choose a stretch at any line of a batch.
const lookahead = batch + min_copies * max_stretch

// A report can be far larger than the memory limit, so only this many of its lines are held.
const window = 3 * lookahead

// Takes lines one at a time, and passes each run to `write`, as a stretch and its number of copies.
// `dropped_copies` belong to the run at the top of `waiting`, and came before it.
pub type Folder<T> { waiting: List<T> = [], dropped_copies: Size = 0 }

pub fn Folder.new<T>() -> Folder<T> { Folder {} }

pub fn Folder.add<T: Equal, E>(edit self, take line: T, write: fn([T], Size) fails E) {
  @waiting.push(line)
  if @waiting.size == window { @write_runs(is_end: false, write) }
}

pub fn Folder.finish<T: Equal, E>(edit self, write: fn([T], Size) fails E) {
  @write_runs(is_end: true, write)
}

// Writes the runs that no later line could change.
fn Folder.write_runs<T: Equal, E>(edit self, is_end: Bool, write: fn([T], Size) fails E) {
  var rest = @waiting[..]
  while rest.size >= if is_end { 1 } else { lookahead } {
    Run { size, copies } = first_run(rest)
    if not is_end and rest.size < (copies + 1) * size {
      // The run may go on, so keep just enough of its copies to find the same stretch again.
      @dropped_copies += copies - min_copies
      rest = rest[(copies - min_copies) * size..]
      break
    }

    write(rest[..size], replace(edit @dropped_copies, 0) + copies)
    rest = rest[copies * size..]
  }

  @waiting.remove_range(0, @waiting.size - rest.size)
}

// `size` lines that come `copies` times running. Lines that start no repeat are a run of one copy.
data Run { size: Size, copies: Size }

// The shortest stretch at the top that comes often enough, with all of its whole copies. If there's
// none, it's the lines before the next repeat, up to a batch of them.
fn first_run<T: Equal>(lines: [T]) -> Run {
  require not lines.is_empty()
  claim result.size >= 1 and result.size * result.copies <= lines.size
  claim result.copies == 1 or is_fold(lines, result.size, result.copies)

  // No repeat is missed.
  claim if result.copies == 1 {
    every start in 0..result.size {
      every size in 1..=50 { not comes(lines, start, size, 3) }
    }
  }

  var plain = min(batch, lines.size)
  for size in 1..max_stretch + 1 {
    invariant 1 <= plain <= lines.size

    plain = first_start(lines, size, plain)
    if plain == 0 { return Run { size, copies: repeat_end(lines, size) / size } }
  }

  Run { size: plain, copies: 1 }
}

// The first line before `limit` where a stretch of this size comes often enough, or else `limit`.
fn first_start<T: Equal>(lines: [T], size: Size, limit: Size) -> Size {
  claim result == limit or (result < limit and comes(lines, result, size, 3))
  claim every earlier in 0..result { not comes(lines, earlier, size, 3) }

  var start = 0
  while start < limit and start + min_copies * size <= lines.size {
    // A line that doesn't come again rules out every start up to it, so the last one is tried
    // first. Trying each size at each line would double the time of a long report that doesn't
    // fold.
    var next = start + (min_copies - 1) * size
    while next > start and lines[next - 1] == lines[next - 1 + size] { next -= 1 }
    if next == start { return start }
    start = next
  }

  limit
}

// Where the lines stop repeating the first `size` of them.
fn repeat_end<T: Equal>(lines: [T], size: Size) -> Size {
  require size <= lines.size
  claim size <= result <= lines.size and every i in 0..result - size { comes_again(lines, i, size) }
  claim not comes_again(lines, result - size, size)

  var end = size
  while end < lines.size and lines[end] == lines[end - size] { end += 1 }
  end
}

// The rest of this file defines the words that the claims use.

// It's the shortest stretch at the top that comes three times, and it has no more whole copies.
spec fn is_fold<T: Exact + Equal>(lines: [T], size: Int, copies: Int) -> Bool {
  size <= 50
    and copies >= 3
    and comes(lines, 0, size, copies)
    and not comes(lines, 0, size, copies + 1)
    and every shorter in 1..size { not comes(lines, 0, shorter, 3) }
}

// The stretch of `size` lines from `start` comes at least this many times running.
spec fn comes<T: Exact + Equal>(lines: [T], start: Int, size: Int, times: Int) -> Bool {
  every i in start..start + (times - 1) * size { comes_again(lines, i, size) }
}

spec fn comes_again<T: Exact + Equal>(lines: [T], i: Int, size: Int) -> Bool {
  0 <= i <= i + size < lines.size and lines[i + size] == lines[i]
}
