// Numbers distinct values in the order that they're first seen. A search can use the list of values
// as its queue, and refer to each by four bytes.

// The most that the hash table takes for each item, which is when it has just doubled.
pub const slot_bytes = 11

const initial_slots = 16
const empty: u32 = 0

pub trait Hashed { hash(self) -> u64 }

// The table uses linear probing, and its size is a power of two. A slot's low bits hold an item's
// number plus one. The bits that the table is too small to need hold part of the item's hash, so a
// probe seldom has to read an item that turns out to differ.
pub type Numbering<T> { pub readonly items: List<T>, slots: List<u32> }

pub fn Numbering.new<T>() -> Numbering<T> {
  Numbering { items: [], slots: List.filled(initial_slots, empty) }
}

// Returns the item's number, which is the next one if the item is new.
pub fn Numbering.add<T: Hashed + Equal + Plain>(edit self, item: T) -> u32 {
  claim result < @items.size and @items[result] == item
  claim @items == old @items or (@items == old @items + [item] and result == old @items.size)

  if 4 * @items.size >= 3 * @slots.size { @grow() }

  hash = item.hash()
  mask = u32(@slots.size - 1)
  var slot = u32.wrap(hash) & mask
  while @slots[slot] != empty {
    number = (@slots[slot] & mask) - 1
    if (@slots[slot] & ~mask) == tag(hash, mask) and @items[number] == item { return number }
    slot = (slot + 1) & mask
  }

  @items.push(item)
  @slots[slot] = tag(hash, mask) | u32(@items.size)
  u32(@items.size - 1)
}

fn Numbering.grow<T: Hashed>(edit self) {
  // The table is rebuilt from the items, so the old one and the new one are never both in memory.
  size = 2 * @slots.size
  @slots.clear()
  @slots.grow_to(size, empty)

  mask = u32(size - 1)
  for number, item in @items {
    hash = item.hash()
    var slot = u32.wrap(hash) & mask
    while @slots[slot] != empty { slot = (slot + 1) & mask }
    @slots[slot] = tag(hash, mask) | u32(number + 1)
  }
}

fn tag(hash: u64, mask: u32) -> u32 { u32(hash >> 32) & ~mask }
