// The memory limit. Each stage of a check states what its tables take for each item, and asks the
// budget as they grow. A list's spare capacity isn't counted, since it's never touched.
import settings

// States and pairs are numbered with 32 bits, and this much memory can't hold too many for that.
pub const max_bytes = 32 << 30

pub type ByteCount = Int where 0 <= it <= max_bytes

// What the tables may still take.
pub data Budget { bytes: ByteCount }

pub data OverLimit {}

// What's left once `bytes` are taken.
pub fn Budget.less(self, bytes: Size) -> Budget {
  @check(bytes)
  Budget { bytes: @bytes - bytes }
}

pub fn Budget.check(self, bytes: Size) {
  if bytes > @bytes { fail OverLimit {} }
}

// What the user allows the whole process.
pub data Limit { bytes: ByteCount }

// What the process takes before it has any tables.
const base_bytes = 1 << 20

// The allocator keeps the blocks that lists under 32M have outgrown, even in earlier stages, and
// gives large ones whole pages of 2M. That has been seen to take 96M, and to more than double what
// small tables take.
const allocator_bytes = 144 << 20

// From a quarter to two thirds of the rest is held back for the allocator.
pub fn Limit.budget(self) -> Budget {
  rest = max(@bytes - base_bytes, 0)
  Budget { bytes: rest - allocator_bytes.clamp(rest / 4, rest * 2 / 3) }
}

pub Limit is Shown {
  fn text(self) -> Text {
    if @bytes % (1 << 20) == 0 { "{@bytes >> 20}M" } else { "{@bytes}" }
  }
}

pub Limit is FromText {
  misfit = "has to be a size of at most 32G, such as 64M or 2G"

  fn read(text: Str) -> Limit? {
    Limit { bytes: try ByteCount.of(try settings.SizeBase.binary.parse_size(text)) }
  }
}
