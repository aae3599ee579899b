import ./helpers { program_of }

// Runs a program with every sensor on, and returns the first thing that it does other than work.
fn run(source: Str) -> (Activity, Controller) {
  code = program_of(source)
  var current = Controller.new()
  loop {
    var following = current
    activity = current.step(code, (_, next) => { following = next })
    if activity is not :working { return (activity, current) }
    current = following
  }
}

fn first_steps(source: Str) -> List<(NameId?, Address)> {
  var steps = List<(NameId?, Address)>()
  _ = Controller.new()
    .step(program_of(source), (message, next) => steps.push((message, next.address)))
  steps
}

test "an arm works until it sends, receives or halts" {
  expect run("move lift; send a; halt") == (:sending, Controller { address: 1 })
  expect run("jump x; halt; x: receive a -> x") == (:receiving, Controller { address: 2 })
  expect run("sense s -> x; ret; x: halt") == (:halted, Controller { address: 2 })
}

test "a sensor goes either way, and a receive goes by its message" {
  expect first_steps("sense s -> x; halt; x: halt") == [(none, 1), (none, 2)]
  expect first_steps("receive a -> x, b; halt; x: halt") == [(0, 2), (1, 1)]
  expect first_steps("send a; halt") == [(0, 1)]
  expect first_steps(each("halt", "ret")).is_empty()
}

test "counters wrap around" {
  (_, end) = run("set c0 65535; add c0 3; sub c1 1; set c3 7; halt")
  expect end.counters == [2, 65_535, 0, 7]
}

test "a counted loop stops at its bound" {
  expect run("x: add c2 1; below c2 5 -> x; halt").1.counters[2] == 5
}

test "calls that have returned leave no trace" {
  expect run("call f; halt; f: call g; ret; g: ret") == (:halted, Controller { address: 1 })
}

test "the ninth nested call crashes, and so does a return with no call" {
  expect run("f: below c0 8 -> x; halt; x: add c0 1; call f; halt").0 == :halted
  expect run("f: below c0 9 -> x; halt; x: add c0 1; call f; halt").0 == :crashed
  expect run("ret").0 == :crashed
}
