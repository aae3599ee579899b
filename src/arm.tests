import ./helpers { outline, plenty, program_of }

test "an arm that counts its rejects reduces to just its conversation" {
  source = """
    top:  sense good -> pass
          add c0 1
          below c0 500 -> top
          move empty_bin
          set c0 0
          jump top
    pass: send part
          receive thanks -> top
    """

  reduced = Arm.new(program_of(source), plenty)
  expect reduced.unfolded.states.size > 2000
  expect outline(reduced.machine, reduced.program.names)
    == "start s1; s0 receive thanks -> s1; s1 send part -> s0"

  for id, state in reduced.unfolded.states {
    expect reduced.state_of[id] == if state.activity is :receiving { 0 } else { 1 }
  }
}

test "a count of rejects in a row leaves no trace, though both readings clear it at the last" {
  source = """
    top:    sense cracked -> reject
    clear:  set c0 0
    pass:   send part
            jump top
    reject: add c0 1
            below c0 500 -> pass
            move clean
            jump clear
    """

  reduced = Arm.new(program_of(source), plenty)
  expect reduced.machine.states.size == 1
}
