// The pairs that a search has found, in order.
//
// A search only gets large when many states of one arm meet many of the other, and states that are
// near in a program have near numbers. So the pairs are looked up in 8 by 8 tiles of bits, which
// keeps the hash table up to 64 times smaller, and mostly in the cache.
import splitmix
import ./numbering { Hashed, Numbering }
import ./pairing { Pair }

pub const pair_bytes = 8
const tile_bytes = 8 + 8 + numbering.slot_bytes

type Tile { row: u32, column: u32 }

Tile is Hashed {
  fn hash(self) -> u64 { splitmix.mix((u64(@row) << 32) | @column) }
}

pub type PairSet { pub readonly pairs: List<Pair>, tiles: Numbering<Tile>, masks: List<u64> }
  claim @masks.size == @tiles.items.size
  // A bit is only set for a pair that's in the list.
  claim every tile in 0..@masks.size {
    every pair: Pair {
      if tile_of(pair) == @tiles.items[tile] and has_bit(@masks[tile], pair) { @pairs.has(pair) }
    }
  }

pub fn PairSet.new() -> PairSet { PairSet { pairs: [], tiles: Numbering.new(), masks: [] } }

// Returns true if the pair is new.
pub fn PairSet.add(edit self, pair: Pair) -> Bool {
  claim if result {
    @pairs == old @pairs + [pair]
  } else {
    @pairs == old @pairs and @pairs.has(pair)
  }

  tile = @tiles.add(tile_of(pair))
  if tile == @masks.size { @masks.push(0) }
  if has_bit(@masks[tile], pair) { return false }

  prove every other: Pair {
    if tile_of(other) == tile_of(pair) and has_bit(@masks[tile] | bit_of(pair), other) {
      other == pair or has_bit(@masks[tile], other)
    }
  } by {
    one_pair_for_each_bit(@masks[tile], pair, other)
  }

  @masks[tile] |= bit_of(pair)
  @pairs.push(pair)
  true
}

pub fn PairSet.bytes(self) -> Size { @pairs.size * pair_bytes + @masks.size * tile_bytes }

fn tile_of(pair: Pair) -> Tile { Tile { row: pair.a >> 3, column: pair.b >> 3 } }

fn bit_of(pair: Pair) -> u64 { u64(1) << (((pair.a & 7) << 3) | (pair.b & 7)) }

fn has_bit(mask: u64, pair: Pair) -> Bool { (mask & bit_of(pair)) != 0 }

proof fn one_pair_for_each_bit(mask: u64, pair: Pair, other: Pair) {
  claim if tile_of(other) == tile_of(pair) and has_bit(mask | bit_of(pair), other) {
    other == pair or has_bit(mask, other)
  } by bits
}
