// Reads the lines that have the usual shape: single spaces, a short id and up to seven digits.
// Any other line, right or wrong, is left for the general parser in trace.stet.
import masks
import ./sizes { Sizes }

// A short id's bytes, padded with zeros.
pub data Key { low: u64, high: u64 }

// A release has 1 in `released`, and 0 for its pool.
pub data Token { key: Key, pool: u32, released: u32 }

const key_size = 16

// An id has a key of its own if it fits, and has no byte that could be taken for padding.
pub fn short_key(id: [u8]) -> Key? {
  if id.size > key_size or id.has(0) { return none }
  var padded = [u8(0); key_size]
  padded[..id.size].copy_from(id)
  Key { low: padded.load_le64(0), high: padded.load_le64(8) }
}

// Requests up to this size have their pool looked up, and larger ones searched for.
const largest_in_table = 16_384

pub type Scanner { sizes: Sizes, pools_by_bytes: List<u32> }

pub fn Scanner.new(sizes: Sizes) -> Scanner {
  var pools_by_bytes = List<u32>()
  for pool, size in sizes.bytes {
    pools_by_bytes.grow_to(min(size, largest_in_table) + 1, u32(pool))
  }

  Scanner { sizes, pools_by_bytes }
}

pub fn Scanner.proper_pool(self, bytes: Int) -> u32? {
  @pools_by_bytes.get(bytes) else u32(try @sizes.proper_pool(bytes))
}

// What differs between a request's line and a release's. `tail_sizes` has a bit for each number of
// bytes that may follow the id.
data Form { keyword: u64, keyword_mask: u64, tail_sizes: u64, tail_mask: u64 }

const forms: [Form; 2] = [
  Form {
    keyword: "alloc \0\0".bytes.load_le64(0),
    keyword_mask: low_bytes(6),
    tail_sizes: 0b1_1111_1100,
    tail_mask: low_bytes(8),
  },
  Form {
    keyword: "free \0\0\0".bytes.load_le64(0),
    keyword_mask: low_bytes(5),
    tail_sizes: 1,
    tail_mask: 0,
  },
]

const key_masks: List<Key> =
  List.filled_by(key_size + 1, size => Key { low: low_bytes(size), high: low_bytes(size - 8) })

fn low_bytes(count: Int) -> u64 {
  if count >= 8 { u64.max_value() } else { (u64(1) << (8 * max(count, 0))) - 1 }
}

// A line is looked at in one step of 64 bytes, and a key may be loaded from near its end.
const window_size = 64 + key_size

// Reads lines until `tokens` is full, or one is unusual or too near the end. Returns how many lines
// and bytes it has read.
pub simd fn Scanner.scan(self, text: [u8], edit tokens: [Token]) -> (Size, Size) {
  pools_by_bytes = @pools_by_bytes[..]
  var at: Size = 0
  for count, edit token in tokens {
    if at + window_size > text.size { return (count, at) }
    at += scan_line(text[at..at + window_size], pools_by_bytes, edit token) else return (count, at)
  }

  (tokens.size, at)
}

// Returns the line's size. No branch depends on whether it's a request or a release.
inline fn scan_line(line: [u8], pools_by_bytes: [u32], edit token: Token) -> Size? {
  require line.size == window_size

  breaks = masks.bitmask_x64(at => line[at] <= ' ')
  end = masks.bitmask_x64(at => line[at] < ' ').trailing_zeros()
  var size = end + 1
  if line[end] != '\n' {
    if line[end] != '\r' or line[end + 1] != '\n' { return none }
    size += 1
  }

  has_time = '#' < line[0] < 'a'
  keyword_start = if has_time { breaks.trailing_zeros() + 1 } else { 0 }
  keyword = line.load_le64(keyword_start)
  released = Int((keyword >> 1) & 1)  // This bit tells an f from an a.
  form = forms[released]
  id_start = keyword_start + 6 - released
  if keyword & form.keyword_mask != form.keyword or id_start >= end { return none }

  id_size = (breaks >> id_start).trailing_zeros()
  id_end = id_start + id_size
  if id_size < 1 or id_size > key_size or id_end > end { return none }

  tail_size = end - id_end
  if (form.tail_sizes >> tail_size) & 1 == 0 { return none }
  tail = (line.load_le64(id_end) ^ " 0000000".bytes.load_le64(0)) & form.tail_mask
  bytes = try decimal(tail <<% ((-8 * tail_size) & 63))
  token.pool = try pools_by_bytes.get(bytes)
  token.released = u32(released)
  token.key.low = line.load_le64(id_start) & key_masks[id_size].low
  token.key.high = line.load_le64(id_start + 8) & key_masks[id_size].high
  size
}

// Takes a digit's value in each byte, with the most significant in the lowest.
inline fn decimal(digits: u64) -> Int? {
  if ((digits +% 0x7676_7676_7676_7676) | digits) & 0x8080_8080_8080_8080 != 0 { return none }
  pairs = ((digits *% (1 + (10 << 8))) >> 8) & 0x00ff_00ff_00ff_00ff
  fours = ((pairs *% (1 + (100 << 16))) >> 16) & 0x0000_ffff_0000_ffff
  Int((fours *% (1 + (10_000 << 32))) >> 32)
}
