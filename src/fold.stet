// Finds the stretches of a report's lines that repeat, so that each can be printed once.

// README.md gives these limits.
const max_stretch = 50
const min_copies = 3

// This many lines are enough to choose a stretch.
const lookahead = min_copies * max_stretch

// A report can be far larger than the memory limit, so only this many of its lines are held.
const window = 4 * lookahead

// Takes lines one at a time, and passes each run to `write`, as a stretch and its number of copies.
// `dropped_copies` belong to the run at the top of `waiting`, and came before it.
pub type Folder<T> { waiting: List<T> = [], dropped_copies: Size = 0 }

pub fn Folder.new<T>() -> Folder<T> { Folder {} }

pub fn Folder.add<T: Equal, E>(edit self, take line: T, write: fn([T], Size) fails E) {
  @waiting.push(line)
  if @waiting.size == window { @write_runs(is_end: false, write) }
}

pub fn Folder.finish<T: Equal, E>(edit self, write: fn([T], Size) fails E) {
  @write_runs(is_end: true, write)
}

// Writes the runs that no later line could change.
fn Folder.write_runs<T: Equal, E>(edit self, is_end: Bool, write: fn([T], Size) fails E) {
  var rest = @waiting[..]
  while rest.size >= if is_end { 1 } else { lookahead } {
    Run { size, copies } = first_run(rest)
    if not is_end and rest.size < (copies + 1) * size {
      // The run may go on, so keep just enough of its copies to find the same stretch again.
      @dropped_copies += copies - min_copies
      rest = rest[(copies - min_copies) * size..]
      break
    }

    write(rest[..size], replace(edit @dropped_copies, 0) + copies)
    rest = rest[copies * size..]
  }

  @waiting.remove_range(0, @waiting.size - rest.size)
}

// A stretch of `size` lines, which comes `copies` times running. A line that starts no repeat is a
// run of one copy.
data Run { size: Size, copies: Size }

// The shortest stretch at the top that comes often enough, with all of its whole copies.
fn first_run<T: Equal>(lines: [T]) -> Run {
  require not lines.is_empty()

  for size in 1..=min(max_stretch, lines.size / min_copies) {
    end = repeat_end(lines, size)
    if end >= min_copies * size { return Run { size, copies: end / size } }
  }

  Run { size: 1, copies: 1 }
}

// Where the lines stop repeating the first `size` of them.
fn repeat_end<T: Equal>(lines: [T], size: Size) -> Size {
  var end = size
  while end < lines.size and lines[end] == lines[end - size] { end += 1 }
  end
}
