// The first stage of the reduction, which runs a program along all of its paths.
import ./controller { Controller }
import ./machine { Machine }
import ./memory { Budget }
import ./numbering { Numbering }
import ./program { Program }

const controller_bytes = 28 + numbering.slot_bytes

// Returns a machine with a state for each value that the controller can reach. Counters and calls
// are followed exactly, so every path in the machine is one that the program can take.
pub fn unfold(program: Program, budget: Budget) -> Machine {
  var unfolded = Machine.new(), controllers = Numbering<Controller>.new()
  unfolded.start = controllers.add(Controller.new())
  while controllers.items.get(unfolded.states.size) is some(current) {
    activity = current.step(program, (message, next) => {
      unfolded.add_edge(message, controllers.add(next))
    })

    unfolded.add_state(activity, current.address)
    budget.check(unfolded.bytes() + controllers.items.size * controller_bytes)
  }

  unfolded
}
