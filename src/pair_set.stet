// The pairs that a search has found, in order.
//
// A search only gets large when many states of one arm meet many of the other, and states that are
// near in a program have near numbers. So the pairs are looked up in 8 by 8 tiles of bits, which
// keeps the hash table up to 64 times smaller, and mostly in the cache.
import splitmix
import ./numbering { Hashed, Numbering }
import ./pairing { Pair }

pub const pair_bytes = 8
const tile_bytes = 8 + 8 + numbering.slot_bytes

type Tile { row: u32, column: u32 }

Tile is Hashed {
  fn hash(self) -> u64 { splitmix.mix((u64(@row) << 32) | @column) }
}

pub type PairSet { pub readonly pairs: List<Pair>, tiles: Numbering<Tile>, masks: List<u64> }

pub fn PairSet.new() -> PairSet { PairSet { pairs: [], tiles: Numbering.new(), masks: [] } }

// Returns true if the pair is new.
pub fn PairSet.add(edit self, pair: Pair) -> Bool {
  tile = @tiles.add(tile_of(pair))
  if tile == @masks.size { @masks.push(0) }
  if (@masks[tile] & bit_of(pair)) != 0 { return false }

  @masks[tile] |= bit_of(pair)
  @pairs.push(pair)
  true
}

pub fn PairSet.bytes(self) -> Size { @pairs.size * pair_bytes + @masks.size * tile_bytes }

fn tile_of(pair: Pair) -> Tile { Tile { row: pair.a >> 3, column: pair.b >> 3 } }

fn bit_of(pair: Pair) -> u64 { u64(1) << (((pair.a & 7) << 3) | (pair.b & 7)) }
