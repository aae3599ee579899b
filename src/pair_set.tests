test "agrees with a plain list" (pairs: List<Pair>) {
  var set = PairSet.new(), model = List<Pair>()
  for pair in pairs + pairs {
    expect set.add(pair) == not model.has(pair)
    model.push_unique(pair)
  }

  expect set.pairs == model
}

test "neighbors share a tile, but never a bit" {
  var set = PairSet.new()
  for a in 0..24 {
    for b in 0..24 { expect set.add(Pair { a: u32(a), b: u32(b) }) }
  }

  expect set.masks.size == 9
}
