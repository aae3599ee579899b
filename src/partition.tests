type Number = u32 where it < 8

test "two numbers share a block until one is marked without the other" (
  splits: List<List<Number>>,
) {
  var partition = Partition.new(8)
  for marked in splits {
    for number in marked { partition.mark(number) }
    partition.split()
  }

  for a in 0..8 {
    for b in 0..8 {
      together = splits.all(marked => marked.has(u32(a)) == marked.has(u32(b)))
      expect (partition.block_of[a] == partition.block_of[b]) == together
      expect partition.members_of(partition.block_of[a]).has(u32(b)) == together
    }
  }
}

test "the smaller part becomes the new block" {
  var partition = Partition.new(5)
  for number in 0..each(2, 3) { partition.mark(u32(number)) }
  partition.split()
  expect partition.block_count() == 2 and partition.members_of(1).size == 2
}
