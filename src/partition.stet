// A partition of the numbers below some size into blocks, which can be split but never joined.

pub const item_bytes = 28

// A block is a range of `members`. While it's being split, those before `marked_end` are marked.
type Block { start: u32, marked_end: u32, end: u32 }

pub type Partition {
  pub readonly block_of: List<u32>,
  members: List<u32>,
  positions: List<u32>,  // Where each number is in `members`.
  blocks: List<Block>,
  marked_blocks: List<u32> = [],
}

// Starts with one block that has every number.
pub fn Partition.new(size: u32) -> Partition {
  Partition {
    block_of: List.filled(size, u32(0)),
    members: List.filled_by(size, n => u32(n)),
    positions: List.filled_by(size, n => u32(n)),
    blocks: [Block { start: 0, marked_end: 0, end: size }],
  }
}

pub fn Partition.block_count(self) -> Size { @blocks.size }

pub fn Partition.members_of(self, block: Size) -> [u32] {
  @members[@blocks[block].start..@blocks[block].end]
}

// Marks a number for the next split. Returns false if it's marked already.
pub fn Partition.mark(edit self, number: u32) -> ignorable Bool {
  edit block = @blocks[@block_of[number]]
  position = @positions[number]
  if position < block.marked_end { return false }
  if block.marked_end == block.start { @marked_blocks.push(@block_of[number]) }

  @positions.swap(number, @members[block.marked_end])
  @members.swap(position, block.marked_end)
  block.marked_end += 1
  true
}

// Separates each block's marked numbers from the others, and clears the marks. The smaller part
// becomes a new block, so the work is in proportion to the marks.
pub fn Partition.split(edit self) {
  while @marked_blocks.pop() is some(id) {
    Block { start, marked_end: middle, end } = @blocks[id]
    marked = Block { start, marked_end: start, end: middle }
    others = Block { start: middle, marked_end: middle, end }
    (smaller, larger) = if middle - start <= end - middle {
      (marked, others)
    } else {
      (others, marked)
    }

    @blocks[id] = larger
    if smaller.start == smaller.end { continue }
    for number in @members[smaller.start..smaller.end] { @block_of[number] = u32(@blocks.size) }
    @blocks.push(smaller)
  }
}
