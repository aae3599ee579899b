// The command line. This is the only module that reads or writes anything.
import cli
import io
import system
import ./arm { Arm }
import ./assembler
import ./bytecode
import ./checker { Stage, Verdict }
import ./freeze { BadFreeze, Freeze, spell }
import ./listing
import ./meaning { Cell }
import ./memory { Budget, Limit, OverLimit }
import ./program { Program }
import ./report
import ./search
import ./survey { survives_each_freeze, try_freezes }

// Checks that two robot arms' programs can't leave either arm waiting for good.
type Command =
  // approve two compiled programs, or show how they get stuck
  | check(a: cli.File, b: cli.File, CheckOptions)
  // show what happens when each of their sensors freezes, one at a time
  | survey(a: cli.File, b: cli.File, MemoryOptions)
  | assemble(source: cli.File, AssembleOptions)  // compile assembly text to bytecode
  | list(program: cli.File)  // print a compiled program's instructions and their addresses
  // print the state machine that a compiled program reduces to
  | machine(program: cli.File, MemoryOptions)

data CheckOptions {
  memory: Limit = default_limit,  // how much memory to use at most
  freezes: List<Text>,            // let a sensor freeze at any moment, as in A:belt_empty=on
}

data MemoryOptions {
  memory: Limit = default_limit,  // how much memory to use at most
}

data AssembleOptions {
  out: cli.File,  // where to write the bytecode
}

Command is cli.Cli
CheckOptions is cli.Cli { memory as "-m --memory SIZE", freezes as "--freeze SETTING" }
MemoryOptions is cli.Cli { memory as "-m --memory SIZE" }
AssembleOptions is cli.Cli { out as "-o --out FILE" }

const default_limit = Limit { bytes: 512 << 20 }

const exit_stuck: u8 = 1
const exit_error: u8 = 2
const exit_over_limit: u8 = 3

// A file that was read, but can't be used.
type Unusable { file: Text, reason: Text }

fn main() -> u8 {
  // `check` exits with 0 only if the programs in the two files that it names can't get stuck.
  claim cli.read<Command> called
  claim after cli.read<Command>(_, _, _, _, _) returned :check(a, b, _) {
    if result == 0 { were_safe(a, b) }
  }

  // That holds whenever the sensors that its options name freeze.
  claim after cli.read<Command>(_, _, _, _, _) returned :check(a, b, options) {
    if result == 0 {
      any freeze.parse_all(_) returned freezes {
        spell(options.freezes, freezes) and were_safe_with(a, b, freezes)
      }
    }
  }

  // The exit code that `check` chooses is the program's.
  claim after cli.read<Command>(_, _, _, _, _) returned :check(_, _, _) { check called }
  claim after check(_, _, _) returned code { result == code }

  // Any verdict that's printed is right for those programs.
  claim before report.write_verdict(written, _) {
    any cli.read<Command>(_, _, _, _, _) returned command {
      match command {
        :check(a, b, options) => any freeze.parse_all(_) returned freezes {
          spell(options.freezes, freezes) and was_right_for(a, b, freezes, written)
        }
        :survey(a, b, _) => was_right_for(a, b, [], written)
        else => false
      }
    }
  }

  // `survey` exits with 0 only if they can't get stuck, even if any one sensor freezes.
  claim after cli.read<Command>(_, _, _, _, _) returned :survey(a, b, _) {
    if result == 0 { were_safe(a, b) and survived_each_freeze(a, b) }
  }

  // Each of its lines has a verdict that's right for that freeze.
  claim before report.describe_finding(tried, verdict) {
    any cli.read<Command>(_, _, _, _, _) returned command {
      command is :survey(a, b, _) and was_right_for(a, b, [tried], verdict)
    }
  }

  command = cli.read<Command>("converse") catch e { return cli.report(e) }
  run(command) catch e {
    (exit_code, message) = match e {
      Unusable(unusable) => (exit_error, "{unusable.file}: {unusable.reason}")
      BadFreeze(bad) => (exit_error, "--freeze {bad.option}: {bad.problem.description}")
      io.Error(error) => (exit_error, "{error.unquoted()}")
      OverLimit(_) => (exit_over_limit, "the memory limit was reached")
    }

    io.report(exit_code, "converse: {system.unquoted_line(message)}")
  }
}

fn run(command: Command) -> u8 {
  match command {
    :check(a, b, options) => return check(a, b, options)
    :survey(a, b, options) => return survey_files(a, b, options.memory.budget())
    :assemble(source, options) => assemble(source, options.out.path())
    :list(file) => {
      loaded = load(file, default_limit.budget())
      print_lines(write_line => listing.write_program(loaded, write_line))
    }
    :machine(file, options) => {
      budget = options.memory.budget()
      reduced = Arm.new(load(file, budget), budget)
      print_lines(write_line => listing.write_machine(reduced, write_line))
    }
  }

  0
}

fn check(a: cli.File, b: cli.File, options: CheckOptions) -> u8 {
  // Only a search that ran to its end can lead to an approval, so hitting the limit can't.
  claim if succeeds and result == 0 { search.explore returned :clear(_) }
  claim before report.write_verdict(written, _) {
    if written is :approved(_) { search.explore returned :clear(_) }
  }

  // A verdict is always written, and the exit code is the one that README.md gives for it.
  claim if succeeds {
    any report.write_verdict(written, _) returned _ {
      (written, result) is (:approved(_), 0) | (:stuck(_), 1) | (:undecided(_), 3)
    }
  }

  conclude(check_files(a, b, freeze.parse_all(options.freezes), options.memory.budget()))
}

// Prints a verdict, and returns its exit code.
fn conclude(verdict: Verdict) -> u8 {
  print_lines(write_line => report.write_verdict(verdict, write_line))
  match verdict {
    :approved(_) => 0
    :stuck(_) => exit_stuck
    :undecided(_) => exit_over_limit
  }
}

fn check_files(a_file: cli.File, b_file: cli.File, freezes: [Freeze], budget: Budget) -> Verdict {
  claim if succeeds { was_right_for(a_file, b_file, freezes, result) }

  (a, b) = load_both(a_file, b_file, freezes, budget) catch Stage(stage) {
    return :undecided(stage)
  }

  checker.check(a, b, budget, freezes)
}

fn survey_files(a_file: cli.File, b_file: cli.File, budget: Budget) -> u8 {
  (a, b) = load_both(a_file, b_file, [], budget) catch Stage(stage) {
    return conclude(:undecided(stage))
  }

  unfrozen = checker.check(a, b, budget)
  if unfrozen is not :approved(_) { return conclude(unfrozen) }

  // A line can take seconds, so each is printed as soon as it's known.
  totals = try_freezes(a, b, budget, (tried, verdict) => {
    print_lines(write_line => write_line(report.describe_finding(tried, verdict)))
  })

  print_lines(write_line => write_line(report.describe_totals(totals)))
  if totals.stuck > 0 { exit_stuck } else if totals.undecided > 0 { exit_over_limit } else { 0 }
}

fn load_both(
  a_file: cli.File,
  b_file: cli.File,
  freezes: [Freeze],
  budget: Budget,
) -> (Frozen<Program>, Frozen<Program>) {
  a = load(a_file, budget) catch OverLimit(_) { fail Stage.reducing_a }
  freeze.check_sensors(freezes, :a, a)
  b = load(b_file, budget.less(a.bytes())) catch OverLimit(_) { fail Stage.reducing_b }
  freeze.check_sensors(freezes, :b, b)
  (a, b)
}

fn assemble(source: cli.File, out: Path) {
  if io.is_same_file(source.path(), out) {
    fail Unusable { file: source.text(), reason: "the output would overwrite it" }
  }

  text = io.read_text(source.path())
  assembled = assembler.assemble(text) catch e {
    fail Unusable { file: source.text(), reason: "{e}" }
  }

  io.save(out, bytecode.encode(assembled))
}

fn load(file: cli.File, budget: Budget) -> Frozen<Program> {
  claim if succeeds {
    any io.read(path, _) returned bytes {
      path == file.path() and bytecode.decode(bytes) returns decoded and decoded == result.value
    }
  }

  bytes = read_within(file.path(), budget) catch OverLimit(over_limit) {
    refuse_if_no_program(file)
    fail over_limit
  }

  Frozen.of(bytecode.decode(bytes) catch e { fail Unusable { file: file.text(), reason: "{e}" } })
}

// Fails with OverLimit unless there's room to decode the bytes too.
fn read_within(path: Path, budget: Budget) -> List<u8> {
  max_bytes = budget.bytes / bytecode.loading_factor
  bytes = io.read(path, max_bytes) catch io.Error { reason: :too_large, .. } { fail OverLimit {} }
  budget.check(bytecode.loading_bytes(bytes.size))
  bytes
}

// More memory won't help a file whose header or size is wrong. A pipe can't be looked at again.
fn refuse_if_no_program(file: cli.File) {
  if io.stat(file.path()) is some(stat) and stat.kind is :file {
    start = io.open(file.path()).read_exact(0, bytecode.header.size) else []
    bytecode.check_outline(start, stat.size) catch e {
      fail Unusable { file: file.text(), reason: "{e}" }
    }
  }
}

fn print_lines(write: fn(fn(Str) fails io.Error) fails io.Error) {
  io.with_stdout(add => write(line => {
    add(line)
    add("\n")
  }))
}

// The rest of this file defines the words that the claims use.

spec fn were_safe(a_file: cli.File, b_file: cli.File) -> Bool {
  any load(first, _) returned a {
    any load(second, _) returned b {
      first == a_file and second == b_file and Cell { a, b }.is_safe()
    }
  }
}

spec fn were_safe_with(a_file: cli.File, b_file: cli.File, freezes: [Freeze]) -> Bool {
  any load(first, _) returned a {
    any load(second, _) returned b {
      first == a_file and second == b_file and Cell { a, b }.is_safe_with(freezes)
    }
  }
}

spec fn survived_each_freeze(a_file: cli.File, b_file: cli.File) -> Bool {
  any load(first, _) returned a {
    any load(second, _) returned b {
      first == a_file and second == b_file and survives_each_freeze(Cell { a, b })
    }
  }
}

spec fn was_right_for(
  a_file: cli.File,
  b_file: cli.File,
  freezes: [Freeze],
  verdict: Verdict,
) -> Bool {
  verdict is :undecided(_) or any load(first, _) returned a {
    any load(second, _) returned b {
      first == a_file and second == b_file and verdict.is_right_for(Cell { a, b }, freezes)
    }
  }
}
