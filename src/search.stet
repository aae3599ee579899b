// Explores the combinations that two paired machines can reach, in order of the messages it takes.
import ./memory { Budget }
import ./pair_set { PairSet, pair_bytes }
import ./pairing { Pair, Pairing, Trouble }

const parent_bytes = 4

pub type Outcome = clear(combinations: Size) | stuck(path: List<Pair>, trouble: Trouble)

// The pairs found so far, and for each of them the number of the pair that it was found from.
type Search { found: PairSet, parents: List<u32>, budget: Budget }

pub fn explore(pairing: Pairing, budget: Budget) -> Outcome {
  var search = Search { found: PairSet.new(), parents: [], budget }
  search.visit(pairing.start(), 0)

  // A layer has the pairs that take the same number of messages to reach. Choices add to the
  // current layer, and no message is followed until all of that layer has been checked.
  var layer_start = 0, checked = 0
  while checked < search.found.pairs.size {
    if pairing.trouble(search.found.pairs[checked]) is some(trouble) {
      return :stuck(search.path_to(checked), trouble)
    }

    search.follow_choices(pairing, checked)
    checked += 1
    if checked == search.found.pairs.size {
      for number in layer_start..checked { search.follow_message(pairing, number) }
      layer_start = checked
    }
  }

  :clear(checked)
}

// The arms choose independently, so nothing is lost by letting A finish choosing before B begins.
fn Search.follow_choices(edit self, pairing: Pairing, number: Size) {
  pair = @found.pairs[number]
  if pairing.a.states[pair.a].activity is :working {
    for edge in pairing.a.edges_from(pair.a) { @visit(Pair { ..pair, a: edge.target }, number) }
  } else if pairing.b.states[pair.b].activity is :working {
    for edge in pairing.b.edges_from(pair.b) { @visit(Pair { ..pair, b: edge.target }, number) }
  }
}

fn Search.follow_message(edit self, pairing: Pairing, number: Size) {
  if pairing.handshake(@found.pairs[number]) is some(edges) {
    @visit(Pair { a: edges.a.target, b: edges.b.target }, number)
  }
}

fn Search.visit(edit self, pair: Pair, parent: Size) {
  if not @found.add(pair) { return }
  @parents.push(u32(parent))
  @budget.check(@bytes())
}

fn Search.path_to(self, last: Size) -> List<Pair> {
  var path: List<Pair> = [@found.pairs[last]], number = last
  while number > 0 {
    number = @parents[number]
    path.push(@found.pairs[number])
    @budget.check(@bytes() + path.size * pair_bytes)
  }

  path.reverse()
  path
}

fn Search.bytes(self) -> Size { @found.bytes() + @parents.size * parent_bytes }
