import splitmix

type Scattered { value: u64 }

Scattered is Hashed {
  fn hash(self) -> u64 { splitmix.mix(@value) }
}

// Every value has the same tag, and starts at the table's last slot.
type Colliding { value: u8 }

Colliding is Hashed {
  fn hash(self) -> u64 { u64.max_value() }
}

test "agrees with a plain list even if every hash collides" (values: List<Colliding>) {
  var numbering = Numbering<Colliding>.new(), model = List<Colliding>()
  for value in values + values {
    model.push_unique(value)
    expect model.find(value) == Int(numbering.add(value))
  }

  expect numbering.items == model
}

test "numbers survive growth, and the table stays within its stated size" {
  var numbering = Numbering<Scattered>.new()
  for _ in 0..2 {
    for n in 0..50_000 {
      expect numbering.add(Scattered { value: u64(n) }) == n
      expect 4 * numbering.slots.size <= max(slot_bytes * numbering.items.size, 4 * initial_slots)
    }
  }
}
