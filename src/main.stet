// The command line. This is the only module that reads or writes anything.
import cli
import io
import system
import ./assembler
import ./bytecode
import ./listing
import ./program { Program }

// Checks that two robot arms' programs can't leave either arm waiting for good.
type Command =
  | assemble(source: cli.File, AssembleOptions)  // compile assembly text to bytecode
  | list(program: cli.File)  // print a compiled program's instructions and their addresses

data AssembleOptions {
  out: cli.File,  // where to write the bytecode
}

Command is cli.Cli
AssembleOptions is cli.Cli { out as "-o --out FILE" }

const exit_error: u8 = 2

// A file that was read, but can't be used.
type Unusable { file: Text, reason: Text }

fn main() -> u8 {
  command = cli.read<Command>("converse") catch e { return cli.report(e) }
  run(command) catch e {
    message = match e {
      Unusable(unusable) => "{unusable.file}: {unusable.reason}"
      io.Error(error) => "{error.unquoted()}"
    }

    io.report(exit_error, "converse: {system.unquoted_line(message)}")
  }
}

fn run(command: Command) -> u8 {
  match command {
    :assemble(source, options) => assemble(source, options.out.path())
    :list(file) => {
      loaded = load(file)
      print_lines(write_line => listing.write_program(loaded, write_line))
    }
  }

  0
}

fn assemble(source: cli.File, out: Path) {
  if io.is_same_file(source.path(), out) {
    fail Unusable { file: source.text(), reason: "the output would overwrite it" }
  }

  text = io.read_text(source.path())
  assembled = assembler.assemble(text) catch e {
    fail Unusable { file: source.text(), reason: "{e}" }
  }

  io.save(out, bytecode.encode(assembled))
}

fn load(file: cli.File) -> Program {
  bytes = io.read(file.path())
  bytecode.decode(bytes) catch e { fail Unusable { file: file.text(), reason: "{e}" } }
}

fn print_lines(write: fn(fn(Str) fails io.Error) fails io.Error) {
  io.with_stdout(add => write(line => {
    add(line)
    add("\n")
  }))
}
