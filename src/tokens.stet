// Reads the lines that have the usual shape: single spaces, a short id and up to seven digits.
// Any other line, right or wrong, is left for lines.stet.
//
// One loop only cuts each line into 8-byte words. A second checks and decodes those, with a line in
// each vector lane.
part proofs/tokens

import masks
import ./format { Line, first_line, line_at, line_start, read_line }
import ./sizes { Sizes }

// A short id's bytes, padded with zeros.
pub data Key { low: u64, high: u64 }

const key_size = 16

// An id has a key of its own if it fits, and has no byte that could be taken for padding.
pub spec fn is_short_id(id: [u8]) -> Bool { 0 < id.size <= key_size and not id.has(0) }

spec fn Key.byte(self, at: Int) -> u8 {
  require 0 <= at < key_size

  if at < 8 { byte_of(@low, at) } else { byte_of(@high, at - 8) }
}

pub spec fn Key.spells(self, id: [u8]) -> Bool {
  opaque

  claim if result { is_short_id(id) }

  is_short_id(id) and every at in 0..key_size {
    @byte(at) == if at < id.size { id[at] } else { 0 }
  }
}

pub fn short_key(id: [u8]) -> Key? {
  claim match result {
    some(key) => key.spells(id)
    none => not is_short_id(id)
  }

  if id.is_empty() or id.size > key_size or id.has(0) { return none }
  var padded = [u8(0); key_size]
  padded[..id.size].copy_from(id)
  Key { low: padded.load_le64(0), high: padded.load_le64(8) }
}

pub const run_size = 256
pub type RunSize = Int where 0 <= it <= run_size

type Column = [u64; run_size]
const zeros: Column = [0; run_size]

// The events of a run of lines. A release has 1 in `released`, and 0 for its pool.
pub data Tokens {
  count: RunSize = 0,
  key_lows: Column = zeros,
  key_highs: Column = zeros,
  released: Column = zeros,
  pools: [u32; run_size] = [0; run_size],
}

pub inline fn Tokens.key(self, at: Size) -> Key { Key { low: @key_lows[at], high: @key_highs[at] } }

pub spec fn Tokens.pool(self, at: Int) -> Size? {
  require 0 <= at < run_size

  if @released[at] == 0 { some(Size(@pools[at])) } else { none }
}

pub spec fn Tokens.is_valid(self, at: Int) -> Bool {
  require 0 <= at < run_size

  @released[at] == 0 or (@released[at] == 1 and @pools[at] == 0)
}

pub spec fn Tokens.stands_for(self, at: Size, line: Line) -> Bool {
  require at < run_size

  @is_valid(at) and line is :event(id, pool) and @key(at).spells(id) and @pool(at) == pool
}

// Makes this a run of one event, which is a release if it has no pool.
pub fn Tokens.set_one(edit self, key: Key, pool: u32?) {
  @count = 1
  (@key_lows[0], @key_highs[0]) = (key.low, key.high)
  (@released[0], @pools[0]) = (u64(pool is none), pool else 0)
}

// A line's three words from its keyword on, and the one that follows its id. The two ends are
// counted from the keyword too.
data Cut { first: u64, second: u64, third: u64, tail: u64, id_end: u64, line_end: u64 }

// The cuts of a run of lines, with a column for each field.
type Words {
  firsts: Column = zeros,
  seconds: Column = zeros,
  thirds: Column = zeros,
  tails: Column = zeros,
  id_ends: Column = zeros,
  line_ends: Column = zeros,
}

inline fn Words.get(self, at: Size) -> Cut {
  Cut {
    first: @firsts[at],
    second: @seconds[at],
    third: @thirds[at],
    tail: @tails[at],
    id_end: @id_ends[at],
    line_end: @line_ends[at],
  }
}

inline fn Words.set(edit self, at: Size, cut: Cut) {
  (@firsts[at], @seconds[at], @thirds[at]) = (cut.first, cut.second, cut.third)
  (@tails[at], @id_ends[at], @line_ends[at]) = (cut.tail, cut.id_end, cut.line_end)
}

// Requests up to this size have their pool looked up, and larger ones searched for.
const largest_in_table = 16_384

type LineStarts = [Size; run_size + 65]

pub type Scanner {
  pub readonly sizes: Sizes,
  pools_by_bytes: List<u32>,
  words: Words = Words {},
  request_bytes: Column = zeros,
  line_starts: LineStarts = [0; run_size + 65],
  most_lines: RunSize = run_size,
}
  claim every bytes, pool in @pools_by_bytes { @sizes.proper_pool(bytes) == Size(pool) }
  claim @line_starts[0] == 0

pub fn Scanner.new(sizes: Sizes) -> Scanner {
  claim result.sizes == sizes

  var pools_by_bytes = List<u32>()
  for pool, size in sizes.bytes {
    invariant every smaller in 0..pool {
      min(sizes.bytes[smaller], largest_in_table) < pools_by_bytes.size
    }

    pools_by_bytes.grow_to(min(size, largest_in_table) + 1, u32(pool))
  }

  Scanner { sizes, pools_by_bytes }
}

pub inline fn Scanner.proper_pool(self, bytes: u64) -> u32? {
  claim match result {
    some(pool) => bytes <= Int.max_value() and @sizes.proper_pool(Int(bytes)) == Size(pool)
    none => bytes > Int.max_value() or @sizes.proper_pool(Int(bytes)) is none
  }

  if bytes < @pools_by_bytes.size { return @pools_by_bytes[Int(bytes)] }
  u32(try @sizes.proper_pool(try Int.of(bytes)))
}

// Reads a run of lines, up to one that's unusual or too near the end. Returns their size in bytes.
pub simd fn Scanner.scan(edit self, text: [u8], edit tokens: Tokens) -> Size {
  claim result == line_start(text, tokens.count) and tokens.are_lines_of(text, @sizes)

  // A comment is never usual, so there's no use in looking for its end.
  most_lines: RunSize = if text.first() == '#' { 0 } else { @most_lines }
  found = find_lines(text, most_lines, edit @line_starts)
  line_count = cut_lines(text, @line_starts, found, edit @words)
  for at in 0..line_count {
    (key, released, bytes) = decode(@words.get(at))
    (tokens.key_lows[at], tokens.key_highs[at]) = (key.low, key.high)
    (tokens.released[at], @request_bytes[at]) = (released, bytes)
  }

  var count: RunSize = 0
  while count < line_count {
    tokens.pools[count] = @proper_pool(@request_bytes[count]) else break
    proof token_is_line(
      text[line_start(text, count)..],
      @words.get(count),
      tokens.key(count),
      tokens.released[count],
      @request_bytes[count],
      @sizes,
    )
    count += 1
  }

  // Lines after an unusual one were cut for nothing, so runs are kept short where those are common.
  @most_lines = min(2 * count + 1, run_size)
  tokens.count = count
  @line_starts[count]
}

pub spec fn Tokens.are_lines_of(self, text: [u8], sizes: Sizes) -> Bool {
  every at in 0..@count { @stands_for(at, line_at(text, at, sizes)) }
}

// A line is looked at in one step of 64 bytes. Its words are loaded before they're known to be in
// it.
const window_size = 144

// Notes where each line starts, and returns how many whole ones it has found.
inline fn find_lines(text: [u8], most_lines: RunSize, edit starts: LineStarts) -> RunSize {
  proved require starts[0] == 0
  claim are_line_starts(starts, result, text)

  var count: Size = 0, at: Size = 0
  while count < most_lines and at + 64 <= text.size {
    invariant are_line_starts(starts, count, text) and starts[count] <= at <= text.size
    invariant every passed in starts[count]..at { text[passed] != '\n' }

    block = text[at..at + 64]
    var breaks = masks.bitmask_x64(byte => block[byte] == '\n')
    found = breaks.count_ones()

    // Three are always noted, so that the branch on whether there are more is seldom taken.
    for line in count..count + 3 {
      note_line(edit starts, line, edit breaks, at, count + found, text)
    }

    for line in count + 3..count + found {
      invariant are_left(breaks, starts, line, count + found, text, at)

      note_line(edit starts, line, edit breaks, at, count + found, text)
    }

    count += found
    proof no_ones(breaks)
    prove every passed in max(at, starts[count])..at + 64 {
      not has_bit(breaks, passed - at) and text[passed] != '\n'
    }

    at += 64
  }

  min(count, most_lines)
}

// Ends a line at the first of a block's breaks that are left. Only the claim needs the last two.
inline fn note_line(
  edit starts: LineStarts,
  line: Size,
  edit breaks: u64,
  at: Size,
  last_line: Size,
  text: [u8],
) {
  proved require are_left(breaks, starts, line, last_line, text, at)
  claim are_left(breaks, starts, line + 1, last_line, text, at)

  proof one_fewer(breaks)
  end = at + masks.first_set_bit(breaks)
  prove if line < last_line { line_start(text, line + 1) == end + 1 } by {
    line_ends_at(text[starts[line]..], end - starts[line])
  }

  starts[line + 1] = end + 1
  breaks = masks.clear_first_set_bit(breaks)
}

// Returns how many of the lines it has cut. It stops at one that's long or has a control code.
inline fn cut_lines(
  text: [u8],
  starts: LineStarts,
  line_count: RunSize,
  edit words: Words,
) -> RunSize {
  claim result <= line_count
  claim every at in 0..result {
    starts[at] <= text.size and words.get(at).is_from(text[starts[at]..])
  }

  for at in 0..line_count {
    if starts[at] > text.size - window_size { return at }
    words.set(at, cut_line(text[starts[at]..]) else return at)
  }

  line_count
}

inline fn cut_line(text: [u8]) -> Cut? {
  claim if result is some(cut) { cut.is_from(text) }

  line = text[..window_size]
  breaks = masks.bitmask_x64(byte => line[byte] <= ' ')
  controls = masks.bitmask_x64(byte => line[byte] < ' ')
  end = masks.first_set_bit(controls)
  if line[end] != '\n' and (line[end] != '\r' or line[end + 1] != '\n') { return none }

  keyword = (masks.first_set_bit(breaks) + 1) & Int(time_masks[line[0]])
  id_end = masks.first_set_bit(masks.clear_first_set_bit(breaks >> (keyword % 64)))
  cut = Cut {
    first: line.load_le64(keyword),
    second: line.load_le64(keyword + 8),
    third: line.load_le64(keyword + 16),
    tail: line.load_le64(keyword + id_end),
    id_end: u64(id_end),
    line_end: u64.wrap(end - keyword),
  }

  proof {
    keyword_follows_time(text, breaks, keyword)
    id_ends_at_second_break(text, breaks, keyword, id_end)
    words_are_loaded(text, cut, keyword)
    prove cut.is_from_between(text, keyword, end)
  }

  cut
}

// All ones for a first byte that can only start a time, and not a keyword, a comment or `//`.
const time_masks = all_time_masks()

fn all_time_masks() -> [u8; 256] {
  var all = [u8(0); 256]
  all['#' + 1..'a'].fill(0xff)
  all['/'] = 0
  all
}

const alloc_keyword = "alloc \0\0".bytes.load_le64(0)
const free_keyword = "free \0\0\0".bytes.load_le64(0)
const blank_tail = " 0000000".bytes.load_le64(0)

// Returns a line's key, 1 if it's a release, and its bytes. Those are too many for any pool if the
// line is unusual, and any number on the way may then have wrapped.
inline fn decode(cut: Cut) -> (Key, u64, u64) {
  claim is_decoded(cut, result.0, result.1, result.2)

  released = (cut.first >> 1) & 1  // This bit tells an f from an a.
  id_size = cut.id_end -% (6 - released)
  tail_size = cut.line_end -% cut.id_end

  digits = digits_of(cut.tail, tail_size)
  is_request = (cut.first % (1 << 48) == alloc_keyword) & (tail_size -% 2 < 7) & is_decimal(digits)
  is_release = (cut.first % (1 << 40) == free_keyword) & (tail_size == 0)
  has_id = id_size -% 1 < key_size
  bytes = if is_release { 0 } else { decimal_value(digits) }
  is_usual = has_id & (is_request | is_release)
  (key_of(cut, released, id_size), released, if is_usual { bytes } else { u64.max_value() })
}

inline fn key_of(cut: Cut, released: u64, id_size: u64) -> Key {
  proved require released <= 1
  claim if 1 <= id_size <= key_size { cut.has_key(result, Int(6 - released), Int(id_size)) } by bits

  skipped = 48 - 8 * released
  low = (cut.first >> skipped) | (cut.second <<% (64 - skipped))
  high = (cut.second >> skipped) | (cut.third <<% (64 - skipped))
  last_bytes = u64.max_value() >> spare_bits(id_size)
  Key {
    low: if id_size > 8 { low } else { low & last_bytes },
    high: if id_size > 8 { high & last_bytes } else { 0 },
  }
}

// Returns the values of the digits that follow a space, padded with leading zeros.
inline fn digits_of(tail: u64, tail_size: u64) -> u64 {
  claim if 2 <= tail_size <= 8 and byte_of(tail, 0) == ' ' {
    are_digits_of(result, tail, Int(tail_size))
  } by bits

  (tail ^ blank_tail) <<% spare_bits(tail_size)
}

// The bits that are left over in the last word, for this many bytes.
inline fn spare_bits(size: u64) -> u64 { ((0 -% size) <<% 3) & 63 }

// These two take a digit's value in each byte, with the most significant in the lowest.
inline fn is_decimal(digits: u64) -> Bool {
  claim result == every at in 0..8 { byte_of(digits, at) <= 9 } by bits

  ((digits +% 0x7676_7676_7676_7676) | digits) & 0x8080_8080_8080_8080 == 0
}

inline fn decimal_value(digits: u64) -> u64 {
  claim if every at in 0..8 { byte_of(digits, at) <= 9 } { result == eight_digits(digits) }

  pairs = ((digits *% (1 + (10 << 8))) >> 8) & 0x00ff_00ff_00ff_00ff
  fours = ((pairs *% (1 + (100 << 16))) >> 16) & 0x0000_ffff_0000_ffff
  (fours *% (1 + (10_000 << 32))) >> 32
}
