import ./helpers { plenty, program_of }

// Runs a program with every sensor off, and lists the counters that aren't idle at each `move`.
fn in_use(source: Str) -> Text {
  code = program_of(source)
  idleness = Idleness.new(code, plenty)
  var pending: List<Controller> = [Controller.new()], found = List<Text>()
  while pending.pop() is some(current) {
    if code.code[current.address] is :move(_) {
      counters: List<Counter> = [0, 1, 2, 3]
      found.push(counters.filter(c => not idleness.is_idle(current, c)).map(c => "c{c}").join(" "))
    }

    _ = current.step(code, (_, next) => if pending.is_empty() { pending.push(next) })
  }

  found.join("|")
}

test "a counter is in use from its last set to its last test" {
  expect in_use("move m; set c2 1; move m; below c2 1 -> x; x: move m; halt") == "|c2|"
}

test "add and sub neither test a counter nor set it" {
  expect in_use("move m; add c0 1; sub c1 1; add c2 1; sub c3 1; below c2 1 -> x; x: halt") == "c2"
  expect in_use("move m; sub c3 1; below c3 1 -> x; x: halt") == "c3"
}

test "every way counts, whether or not it can happen" {
  branch = each("sense s -> x", "set c0 0; below c0 0 -> x", "receive a, b -> x, c")
  expect in_use("move m; {branch}; halt; x: below c1 1 -> y; y: halt") == "c1"
}

test "a routine returns only to its own call" {
  source = "call f; below c0 1 -> x; x: set c1 0; call f; below c1 1 -> y; y: halt; f: move m; ret"
  expect in_use(source) == "c0|c1"
}

test "a routine can test a counter, set it or leave it for its caller" {
  source = "move m; call f; below c1 1 -> x; x: below c2 1 -> y; y: halt;"
    + "f: call g; ret; g: below c0 1 -> z; z: set c1 0; move m; ret"
  expect in_use(source) == "c0 c2|c1 c2"
}

test "no way leads on from a halt, a crash or a routine that never returns" {
  expect in_use("move m; {each("halt", "ret", "call f")}; below c0 1 -> f; f: halt") == ""
}

test "a test that needs a ninth call is out of reach" {
  calls = each(8, 9)
  nesting = List.filled_by(calls, n => "call f{n}; halt; f{n}:").join(";")
  expect in_use("move m; {nesting}; below c0 1 -> x; x: halt") == if calls == 8 { "c0" } else { "" }
}

test "the check refuses outlooks that miss a way" {
  code = program_of("top: receive a -> top, b; below c0 1 -> top; ret").code
  var outlooks = find_outlooks(code, Sources.new(code, plenty))
  expect is_complete(code, outlooks)

  outlooks[each(0..3)] = Outlook {}
  expect not is_complete(code, outlooks)
}

test "stops at the memory limit" {
  code = program_of("top: receive a -> top, b, c -> top; halt")
  needed = 2 * 25 + 3 * 2  // Two instructions, and three cases.
  expect Idleness.new(code, Budget { bytes: needed }).bytes() == 2 * 16
  expect Idleness.new(code, Budget { bytes: needed - 1 }) fails memory.OverLimit {}
}
