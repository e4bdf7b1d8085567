// Reads the lines that have the usual shape: single spaces, a short id and up to seven digits.
// Any other line, right or wrong, is left for the general parser in trace.stet.
//
// One loop only cuts each line into 8-byte words. A second checks and decodes those, with a line in
// each vector lane.
import masks
import ./sizes { Sizes }

// A short id's bytes, padded with zeros.
pub data Key { low: u64, high: u64 }

const key_size = 16

// An id has a key of its own if it fits, and has no byte that could be taken for padding.
pub fn short_key(id: [u8]) -> Key? {
  if id.size > key_size or id.has(0) { return none }
  var padded = [u8(0); key_size]
  padded[..id.size].copy_from(id)
  Key { low: padded.load_le64(0), high: padded.load_le64(8) }
}

pub const run_size = 256
pub type RunSize = Int where 0 <= it <= run_size

type Column = [u64; run_size]
const zeros: Column = [0; run_size]

// The events of a run of lines. A release has 1 in `released`, and 0 for its pool.
pub data Tokens {
  count: RunSize = 0,
  key_lows: Column = zeros,
  key_highs: Column = zeros,
  released: Column = zeros,
  pools: [u32; run_size] = [0; run_size],
}

pub inline fn Tokens.key(self, at: Size) -> Key { Key { low: @key_lows[at], high: @key_highs[at] } }

// Makes this a run of one event, which is a release if it has no pool.
pub fn Tokens.set_one(edit self, key: Key, pool: u32?) {
  @count = 1
  (@key_lows[0], @key_highs[0]) = (key.low, key.high)
  (@released[0], @pools[0]) = (u64(pool is none), pool else 0)
}

// Each line's three words from its keyword on, and the one that follows its id. The two ends are
// counted from the keyword too.
type Words {
  firsts: Column = zeros,
  seconds: Column = zeros,
  thirds: Column = zeros,
  tails: Column = zeros,
  id_ends: Column = zeros,
  line_ends: Column = zeros,
}

// Requests up to this size have their pool looked up, and larger ones searched for.
const largest_in_table = 16_384

pub type Scanner {
  sizes: Sizes,
  pools_by_bytes: List<u32>,
  words: Words = Words {},
  request_bytes: Column = zeros,
  line_starts: [Size; run_size + 65] = [0; run_size + 65],
  most_lines: RunSize = run_size,
}

pub fn Scanner.new(sizes: Sizes) -> Scanner {
  var pools_by_bytes = List<u32>()
  for pool, size in sizes.bytes {
    pools_by_bytes.grow_to(min(size, largest_in_table) + 1, u32(pool))
  }

  Scanner { sizes, pools_by_bytes }
}

pub inline fn Scanner.proper_pool(self, bytes: u64) -> u32? {
  if bytes < @pools_by_bytes.size { return @pools_by_bytes[Int(bytes)] }
  u32(try @sizes.proper_pool(try Int.of(bytes)))
}

// Reads a run of lines, up to one that's unusual or too near the end. Returns their size in bytes.
pub simd fn Scanner.scan(edit self, text: [u8], edit tokens: Tokens) -> Size {
  line_count = @cut_lines(text, @find_lines(text))
  for at in 0..line_count {
    (key, released, bytes) = decode(@words, at)
    (tokens.key_lows[at], tokens.key_highs[at]) = (key.low, key.high)
    (tokens.released[at], @request_bytes[at]) = (released, bytes)
  }

  var count: RunSize = 0
  while count < line_count {
    tokens.pools[count] = @proper_pool(@request_bytes[count]) else break
    count += 1
  }

  // Lines after an unusual one were cut for nothing, so runs are kept short where those are common.
  @most_lines = min(2 * count + 1, run_size)
  tokens.count = count
  @line_starts[count]
}

// A line is looked at in one step of 64 bytes. Its words are loaded before they're known to be in
// it.
const window_size = 144

// Notes where each line starts, and returns how many whole ones it has found.
inline fn Scanner.find_lines(edit self, text: [u8]) -> RunSize {
  var count: Size = 0, at: Size = 0
  while count < @most_lines and at + 64 <= text.size {
    block = text[at..at + 64]
    var breaks = masks.bitmask_x64(byte => block[byte] == '\n')
    found = breaks.count_ones()

    // Three are always noted, so that the branch on whether there are more is seldom taken.
    for line in 1..=3 {
      @line_starts[count + line] = at + take_first_bit(edit breaks) + 1
    }

    for line in 4..=found {
      @line_starts[count + line] = at + take_first_bit(edit breaks) + 1
    }

    count += found
    at += 64
  }

  min(count, @most_lines)
}

inline fn take_first_bit(edit mask: u64) -> Size {
  first = mask.trailing_zeros()
  mask = masks.clear_first_set_bit(mask)
  first
}

// Returns how many of the lines it has cut. It stops at one that's long or has a control code.
inline fn Scanner.cut_lines(edit self, text: [u8], line_count: RunSize) -> RunSize {
  for at in 0..line_count {
    start = @line_starts[at]
    if start > text.size - window_size { return at }
    line = text[start..start + window_size]
    breaks = masks.bitmask_x64(byte => line[byte] <= ' ')
    end = masks.bitmask_x64(byte => line[byte] < ' ').trailing_zeros()
    if line[end] != '\n' and (line[end] != '\r' or line[end + 1] != '\n') { return at }

    keyword = (breaks.trailing_zeros() + 1) & Int(time_masks[line[0]])
    id_end = masks.clear_first_set_bit(breaks >> (keyword % 64)).trailing_zeros()
    @words.firsts[at] = line.load_le64(keyword)
    @words.seconds[at] = line.load_le64(keyword + 8)
    @words.thirds[at] = line.load_le64(keyword + 16)
    @words.tails[at] = line.load_le64(keyword + id_end)
    @words.id_ends[at] = u64(id_end)
    @words.line_ends[at] = u64.wrap(end - keyword)
  }

  line_count
}

// All ones for a first byte that can only start a time, and not a keyword or a comment.
const time_masks = all_time_masks()

fn all_time_masks() -> [u8; 256] {
  var all = [u8(0); 256]
  all['#' + 1..'a'].fill(0xff)
  all
}

const alloc_keyword = "alloc \0\0".bytes.load_le64(0)
const free_keyword = "free \0\0\0".bytes.load_le64(0)
const blank_tail = " 0000000".bytes.load_le64(0)

// Returns a line's key, 1 if it's a release, and its bytes. Those are too many for any pool if the
// line is unusual, and any number on the way may then have wrapped.
inline fn decode(words: Words, at: Size) -> (Key, u64, u64) {
  (first, second, third) = (words.firsts[at], words.seconds[at], words.thirds[at])
  released = (first >> 1) & 1  // This bit tells an f from an a.
  id_size = words.id_ends[at] -% (6 - released)
  tail_size = words.line_ends[at] -% words.id_ends[at]

  skipped = 48 - 8 * released
  low = (first >> skipped) | (second <<% (64 - skipped))
  high = (second >> skipped) | (third <<% (64 - skipped))
  last_bytes = u64.max_value() >> spare_bits(id_size)
  key = Key {
    low: if id_size > 8 { low } else { low & last_bytes },
    high: if id_size > 8 { high & last_bytes } else { 0 },
  }

  digits = (words.tails[at] ^ blank_tail) <<% spare_bits(tail_size)
  is_request = (first % (1 << 48) == alloc_keyword) & (tail_size -% 2 < 7) & is_decimal(digits)
  is_release = (first % (1 << 40) == free_keyword) & (tail_size == 0)
  has_id = id_size -% 1 < key_size
  bytes = if is_release { 0 } else { decimal_value(digits) }
  (key, released, if has_id & (is_request | is_release) { bytes } else { u64.max_value() })
}

// The bits that are left over in the last word, for this many bytes.
inline fn spare_bits(size: u64) -> u64 { ((0 -% size) <<% 3) & 63 }

// These two take a digit's value in each byte, with the most significant in the lowest.
inline fn is_decimal(digits: u64) -> Bool {
  ((digits +% 0x7676_7676_7676_7676) | digits) & 0x8080_8080_8080_8080 == 0
}

inline fn decimal_value(digits: u64) -> u64 {
  pairs = ((digits *% (1 + (10 << 8))) >> 8) & 0x00ff_00ff_00ff_00ff
  fours = ((pairs *% (1 + (100 << 16))) >> 16) & 0x0000_ffff_0000_ffff
  (fours *% (1 + (10_000 << 32))) >> 32
}
