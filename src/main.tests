// These tests run the real main on a simulated machine. They cover `assemble`, `list` and
// `machine`, and the files and limits that are refused. check_command.tests, freeze_option.tests
// and survey_command.tests cover the rest, with the helpers that come first here.
import server/scenarios { CommandResult, check_all_or_nothing, read_file, run_command, write_file }
import ./helpers { every_instruction }

pub fn with_tool(scene: fn()) { scenarios.run(main, autostart: false, scene) }

// Writes NAME.asm and assembles it to NAME.arm. A semicolon stands for a line break.
pub fn compile(name: Str, source: Str) {
  write_file("{name}.asm", source.replace(";", "\n"))
  expect run_command("assemble {name}.asm -o {name}.arm") == CommandResult {}
}

// Runs on a machine that has the two programs compiled, as a.arm and b.arm.
pub fn with_pair(a: Str, b: Str, scene: fn()) {
  with_tool(() => {
    compile("a", a)
    compile("b", b)
    scene()
  })
}

pub fn expect_output(a: Str, b: Str, command: Str, exit_code: u8, stdout: Str) {
  with_pair(a, b, () => {
    expect run_command(command) == CommandResult { exit_code, stdout }
  })
}

const examples = embed "../examples/"

pub fn example(name: Str) -> Str {
  file = examples.first_where(file => file.0 == "{name}.asm") else panic("no such example")
  file.1.utf8() else panic("an example is text")
}

pub fn refusal(message: Str) -> CommandResult {
  CommandResult { exit_code: 2, stderr: "converse: {message}\n" }
}

// Assembling

test "assembles a program and lists it" with scenarios {
  with_tool(() => {
    write_file("in", "top: send a\r\njump top\r\n")
    expect run_command("assemble in -o out") == CommandResult {}
    expect run_command("list out") == CommandResult { stdout: "    0: send a\n    1: jump 0\n" }
  })
}

test "says which file is wrong, and writes nothing" with scenarios {
  with_tool(() => {
    write_file("in", "halt\njump away\n")
    expect run_command("assemble in -o out") == refusal("in: line 2: there's no label away")
    expect run_command("list out") == refusal("out: no such file or folder")
    expect run_command("list in") == refusal("in: it isn't a compiled arm program of version 1")
  })
}

test "a line break that could hide an instruction is refused, and nothing is written"
    with scenarios {
  (source, line) = each(
    ("top:    send a # one\r        send b\n        jump top\n", "line 1"),
    (
      "top:    send a\r\n        move grip # pasted\u{2028}        send b\r\n        jump top\r\n",
      "line 2",
    ),
  )

  with_tool(() => {
    write_file("in", source)
    write_file("kept", "the old program")
    result = run_command("assemble in -o {each("new", "kept")}")
    expect result.exit_code == 2 and result.stdout == "" and result.stderr.contains(line)
    expect read_file("new") is none and read_file("kept") == "the old program"
  })
}

test "won't overwrite the source" with scenarios {
  with_tool(() => {
    write_file("in", "halt")
    expect run_command("assemble in -o ./in") == refusal("in: the output would overwrite it")
    expect read_file("in") == "halt"
  })
}

test "whatever fails, the output is the old program or the new one" with scenarios {
  with_tool(() => {
    write_file("in", every_instruction)
    write_file("out", bytecode.encode(assembler.assemble("halt")))
    check_all_or_nothing("assemble in -o out", reads: ["list out"])
  })
}

// Showing a compiled program

pub const faller = """
  # Counts down, and then returns with no call
  top:    receive part, alarm -> top
          sub c1 1
          below c1 65535 -> top
          sense last -> out
          jump top
  out:    ret
  """

test "a listing has an address for each label, and for a case that had none" with scenarios {
  stdout = """
        0: receive part -> 1, alarm -> 0
        1: sub c1 1
        2: below c1 65535 -> 0
        3: sense last -> 5
        4: jump 0
        5: ret

    """

  with_tool(() => {
    compile("in", faller)
    expect run_command("list in.arm") == CommandResult { stdout }
  })
}

test "prints a machine of one state" with scenarios {
  with_tool(() => {
    compile("in", "top: receive part -> top")
    stdout = "start in s0\ns0 at 0: receive part -> s0\n"
    expect run_command("machine in.arm") == CommandResult { stdout }
  })
}

test "prints a program's machine" with scenarios {
  with_tool(() => {
    compile("in", "x: move m; send a; receive b -> x")
    stdout = "start in s1\ns0 at 2: receive b -> s1\ns1 at 1: send a -> s0\n"
    expect run_command("machine in.arm") == CommandResult { stdout }
    expect run_command("machine in.arm -m 200")
      == CommandResult { exit_code: 3, stderr: "converse: the memory limit was reached\n" }
  })
}

test "a machine has no states for its tallies, and keeps the program's addresses" with scenarios {
  with_tool(() => {
    source = "x: add c0 1; sub c1 1; send a; add c2 3; sense s -> x; add c3 5; jump x"
    compile("in", source)
    stdout = "start in s0\ns0 at 2: send a -> s0\n"
    expect run_command("machine in.arm -m 2M") == CommandResult { stdout }
  })
}

// Files and limits that are refused

test "a missing file or an impossible limit is an error" with scenarios {
  with_pair(example("feeder"), example("packer"), () => {
    expect run_command("check a.arm x") == refusal("x: no such file or folder")
    result = run_command("check a.arm b.arm --memory={each("lots", "-1", "33G")}")
    expect result.exit_code == 2 and result.stdout == "" and result.stderr.contains("at most 32G")
  })
}

test "a source file in place of its bytecode is refused, and isn't a lack of memory"
    with scenarios {
  with_tool(() => {
    compile("packer", example("packer"))
    write_file("long.asm", "send offer\n".repeat(10_000))
    expect run_command("check long.asm packer.arm -m 16M")
      == refusal("long.asm: it isn't a compiled arm program of version 1")
  })
}

test "any file without the header is refused at any limit" (bytes: List<u8>, limit_kib: u16)
    with scenarios {
  set_time_limit(120s)
  with_tool(() => {
    write_file("in", concat([each("", "ARM\u{2}"), "?", bytes]))
    expect run_command("{each("check in in", "machine in")} -m {limit_kib}K")
      == refusal("in: it isn't a compiled arm program of version 1")
  })
}
