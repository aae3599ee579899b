// These tests run the real main on a simulated machine.
import server/scenarios { CommandResult, check_all_or_nothing, read_file, run_command, write_file }
import ./helpers { every_instruction }

fn with_tool(scene: fn()) { scenarios.run(main, autostart: false, scene) }

fn refusal(message: Str) -> CommandResult {
  CommandResult { exit_code: 2, stderr: "converse: {message}\n" }
}

test "assembles a program and lists it" with scenarios {
  with_tool(() => {
    write_file("in", "top: send a\r\njump top\r\n")
    expect run_command("assemble in -o out") == CommandResult {}
    expect run_command("list out") == CommandResult { stdout: "    0: send a\n    1: jump 0\n" }
  })
}

test "says which file is wrong, and writes nothing" with scenarios {
  with_tool(() => {
    write_file("in", "halt\njump away\n")
    expect run_command("assemble in -o out") == refusal("in: line 2: there's no label away")
    expect run_command("list out") == refusal("out: no such file or folder")
    expect run_command("list in") == refusal("in: it isn't a compiled arm program of version 1")
  })
}

test "won't overwrite the source" with scenarios {
  with_tool(() => {
    write_file("in", "halt")
    expect run_command("assemble in -o ./in") == refusal("in: the output would overwrite it")
    expect read_file("in") == "halt"
  })
}

test "whatever fails, the output is the old program or the new one" with scenarios {
  with_tool(() => {
    write_file("in", every_instruction)
    write_file("out", bytecode.encode(assembler.assemble("halt")))
    check_all_or_nothing("assemble in -o out", reads: ["list out"])
  })
}
