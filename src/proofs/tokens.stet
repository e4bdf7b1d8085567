part of tokens

pub proof fn ids_have_their_own_keys(key: Key, id: [u8], other_key: Key, other_id: [u8]) {
  require key.spells(id), other_key.spells(other_id)
  claim key.low != 0 and (key == other_key) == (id == other_id)
}

spec fn are_line_starts(starts: [Size], count: Int, text: [u8]) -> Bool {
  0 <= count < starts.size and every line in 0..count + 1 { starts[line] == line_start(text, line) }
}

// The mask has the breaks of the block at `at` that end the lines in `line..last_line`.
spec fn are_left(
  breaks: u64,
  starts: [Size],
  line: Int,
  last_line: Int,
  text: [u8],
  at: Size,
) -> Bool {
  next = min(line, last_line)
  are_line_starts(starts, next, text)
    and breaks.count_ones() == last_line - next
    and starts[next] <= at + 64 <= text.size
    and (every passed in starts[next]..at { text[passed] != '\n' })
    and every byte in 0..64 {
      has_bit(breaks, byte) == (at + byte >= starts[next] and text[at + byte] == '\n')
    }
}

proof fn no_ones(mask: u64) { claim (mask.count_ones() == 0) == (mask == 0) by bits }

proof fn one_fewer(mask: u64) {
  claim mask == 0 or masks.clear_first_set_bit(mask).count_ones() == mask.count_ones() - 1
}

proof fn line_ends_at(text: [u8], end: Int) {
  require 0 <= end < text.size, text[end] == '\n', every at in 0..end { text[at] != '\n' }
  claim text.find_or_end('\n') == end
}

spec fn Cut.byte(self, at: Int) -> u8 {
  require 0 <= at < 24

  if at < 8 {
    byte_of(@first, at)
  } else if at < 16 {
    byte_of(@second, at - 8)
  } else {
    byte_of(@third, at - 16)
  }
}

// It's a cut of the text's first line.
spec fn Cut.is_from(self, text: [u8]) -> Bool {
  opaque
  any keyword in 0..66 {
    any end in 0..65 { @is_from_between(text, keyword, end) }
  }
}

spec fn Cut.is_from_between(self, text: [u8], keyword: Int, end: Int) -> Bool {
  opaque
  text.size >= window_size
    and 0 <= keyword <= 65
    and 0 <= end <= 64
    and @id_end <= 64
    and @line_end == (if keyword <= end { end - keyword } else { end - keyword + (1 << 64) })
    and (every at in 0..end { text[at] >= ' ' })
    and (text[end] == '\n' or (text[end] == '\r' and text[end + 1] == '\n'))
    and follows_time(text, keyword)
    and is_second_break(text, keyword, Int(@id_end))
    and @is_loaded_from(text, keyword)
}

spec fn starts_time(byte: Int) -> Bool { '#' < byte < 'a' and byte != '/' }

spec fn follows_time(text: [u8], keyword: Int) -> Bool {
  require text.size >= window_size, 0 <= keyword <= 65

  keyword == 0
    or (starts_time(text[0])
      and (keyword == 65 or text[keyword - 1] <= ' ')
      and every at in 0..keyword - 1 { text[at] > ' ' })
}

spec fn is_second_break(text: [u8], keyword: Int, id_end: Int) -> Bool {
  require text.size >= window_size, 0 <= keyword <= 65, 0 <= id_end <= 64

  if keyword >= 64 or id_end == 64 { return true }
  text[keyword + id_end] <= ' ' and every at in keyword..keyword + id_end {
    every earlier in keyword..at { text[earlier] > ' ' or text[at] > ' ' }
  }
}

spec fn Cut.is_loaded_from(self, text: [u8], keyword: Int) -> Bool {
  require text.size >= window_size, 0 <= keyword <= 65, @id_end <= 64

  tail = keyword + Int(@id_end)
  (every at in keyword..keyword + 24 { text[at] == @byte(at - keyword) })
    and every at in tail..tail + 8 { text[at] == byte_of(@tail, at - tail) }
}

spec fn marks_breaks(breaks: u64, text: [u8]) -> Bool {
  text.size >= window_size and every at in 0..64 { has_bit(breaks, at) == (text[at] <= ' ') }
}

fn marks_times(table: [u8; 256]) -> Bool {
  every byte in 0..256 {
    table[byte] == if '#' < byte < 'a' and byte != '/' { 0xff } else { 0 }
  }
}

const time_masks_are_right = marks_times(time_masks)

proof fn keyword_follows_time(text: [u8], breaks: u64, keyword: Int) {
  require marks_breaks(breaks, text),
    keyword == (masks.first_set_bit(breaks) + 1) & Int(time_masks[text[0]])
  claim 0 <= keyword <= 65 and follows_time(text, keyword)

  prove time_masks_are_right
  prove keyword == if starts_time(text[0]) { masks.first_set_bit(breaks) + 1 } else { 0 }
}

proof fn id_ends_at_second_break(text: [u8], breaks: u64, keyword: Int, id_end: Int) {
  require marks_breaks(breaks, text), 0 <= keyword <= 65
  require id_end == masks.first_set_bit(masks.clear_first_set_bit(breaks >> (keyword % 64)))
  claim is_second_break(text, keyword, id_end)

  if keyword >= 64 or id_end == 64 { return }
  prove every at in keyword..keyword + id_end {
    text[at] > ' '
      or (has_bit(breaks >> keyword, at - keyword)
        and at - keyword == masks.first_set_bit(breaks >> keyword))
  }
}

proof fn words_are_loaded(text: [u8], cut: Cut, keyword: Int) {
  spec line = text[..window_size]

  require text.size >= window_size, 0 <= keyword <= 65, cut.id_end <= 64
  require cut.first == line.load_le64(keyword), cut.second == line.load_le64(keyword + 8)
  require cut.third == line.load_le64(keyword + 16),
    cut.tail == line.load_le64(keyword + Int(cut.id_end))

  claim cut.is_loaded_from(text, keyword)

  loaded_word_has_bytes(line, keyword)
  loaded_word_has_bytes(line, keyword + 8)
  loaded_word_has_bytes(line, keyword + 16)
  loaded_word_has_bytes(line, keyword + Int(cut.id_end))
}

spec fn Cut.has_key(self, key: Key, id_start: Int, id_size: Int) -> Bool {
  require 5 <= id_start <= 6

  every at in 0..16 {
    key.byte(at) == if at < id_size { @byte(id_start + at) } else { 0 }
  }
}

spec fn are_digits_of(digits: u64, tail: u64, tail_size: Int) -> Bool {
  require 2 <= tail_size <= 8

  every at in 0..8 {
    digit = byte_of(digits, at)
    if at <= 8 - tail_size {
      digit == 0
    } else {
      digit > 9 or byte_of(tail, at + tail_size - 8) == digit + '0'
    }
  }
}

spec fn eight_digits(digits: u64) -> Int {
  10_000_000 * Int(byte_of(digits, 0))
    + 1_000_000 * Int(byte_of(digits, 1))
    + 100_000 * Int(byte_of(digits, 2))
    + 10_000 * Int(byte_of(digits, 3))
    + 1000 * Int(byte_of(digits, 4))
    + 100 * Int(byte_of(digits, 5))
    + 10 * Int(byte_of(digits, 6))
    + byte_of(digits, 7)
}

spec fn starts_with_alloc(word: u64) -> Bool {
  byte_of(word, 0) == 'a'
    and byte_of(word, 1) == 'l'
    and byte_of(word, 2) == 'l'
    and byte_of(word, 3) == 'o'
    and byte_of(word, 4) == 'c'
    and byte_of(word, 5) == ' '
}

spec fn starts_with_free(word: u64) -> Bool {
  byte_of(word, 0) == 'f'
    and byte_of(word, 1) == 'r'
    and byte_of(word, 2) == 'e'
    and byte_of(word, 3) == 'e'
    and byte_of(word, 4) == ' '
}

spec fn is_decoded(cut: Cut, key: Key, released: u64, bytes: u64) -> Bool {
  opaque
  if bytes == u64.max_value() { return true }
  if released > 1 or cut.id_end > 22 or cut.line_end > 30 { return false }
  (id_start, id_end) = (6 - Int(released), Int(cut.id_end))
  if not (id_start < id_end <= id_start + key_size
      and cut.has_key(key, id_start, id_end - id_start)) {
    return false
  }

  tail_size = Int(cut.line_end) - id_end
  if released == 1 {
    return starts_with_free(cut.first) and tail_size == 0 and bytes == 0
  }

  if not (starts_with_alloc(cut.first) and 2 <= tail_size <= 8) { return false }
  digits = digits_of(cut.tail, u64(tail_size))
  is_decimal(digits) and bytes == eight_digits(digits)
}

proof fn number_is_read(word: [u8], digits: u64) {
  spec padding = 8 - word.size

  require 1 <= word.size < 8, every at in 0..padding { byte_of(digits, at) == 0 }
  require every at, byte in word {
    byte.is_digit() and byte == byte_of(digits, padding + at) + '0'
  }

  claim word.parse_digits(10) == eight_digits(digits)
}

proof fn next_word(line: [u8], start: Int, end: Int) {
  require 0 <= start < end <= line.size, every at in start..end { line[at] > ' ' }
  require end == line.size or line[end] == ' ' or line[end] == '\r'
  claim line[start..].word_list()
    == [line[start..end]] + line[min(end + 1, line.size)..].word_list()
}

// The line has a keyword, an id and perhaps a number, with single spaces, between these two ends.
spec fn is_usual_line(line: [u8], keyword: Int, id_start: Int, id_end: Int, end: Int) -> Bool {
  0 <= keyword < id_start - 1
    and id_start < id_end <= end <= line.size
    and id_end + 1 != end
    and (end == line.size or (end + 1 == line.size and line[end] == '\r'))
    and (keyword == 0 or (keyword > 1 and starts_time(line[0])))
    and every at in 0..end {
      if at == keyword - 1 or at == id_start - 1 or at == id_end {
        line[at] == ' '
      } else {
        line[at] > ' '
      }
    }
}

proof fn usual_line_is_read(
  line: [u8],
  keyword: Int,
  id_start: Int,
  id_end: Int,
  end: Int,
  sizes: Sizes,
) {
  spec id = line[id_start..id_end]

  require is_usual_line(line, keyword, id_start, id_end, end)
  require line[keyword..id_start - 1] == if id_end == end { "free" } else { "alloc" }

  claim read_line(line, sizes)
    == if id_end == end {
      :event(id, none)
    } else {
      format.read_request(id, line[id_end + 1..end], sizes)
    }

  if keyword > 0 { next_word(line, 0, keyword - 1) }
  next_word(line, keyword, id_start - 1)
  next_word(line, id_start, id_end)
}

spec fn is_token(line: Line, key: Key, released: u64, bytes: u64, sizes: Sizes) -> Bool {
  require bytes <= Int.max_value()

  line is :event(id, pool)
    and key.spells(id)
    and if released == 0 {
      pool == sizes.proper_pool(Int(bytes))
    } else {
      released == 1 and pool is none and bytes == 0
    }
}

proof fn token_is_line(text: [u8], cut: Cut, key: Key, released: u64, bytes: u64, sizes: Sizes) {
  require cut.is_from(text), is_decoded(cut, key, released, bytes)
  require bytes <= Int.max_value(), sizes.proper_pool(Int(bytes)) is not none
  claim is_token(read_line(first_line(text), sizes), key, released, bytes, sizes)

  prove every keyword in 0..66 {
    every end in 0..65 {
      if cut.is_from_between(text, keyword, end) {
        is_token(read_line(first_line(text), sizes), key, released, bytes, sizes)
      }
    }
  } by {
    token_is_line_between(text, cut, keyword, end, key, released, bytes, sizes)
  }
}

proof fn token_is_line_between(
  text: [u8],
  cut: Cut,
  keyword: Int,
  end: Int,
  key: Key,
  released: u64,
  bytes: u64,
  sizes: Sizes,
) {
  require cut.is_from_between(text, keyword, end), is_decoded(cut, key, released, bytes)
  require bytes <= Int.max_value(), sizes.proper_pool(Int(bytes)) is not none
  claim is_token(read_line(first_line(text), sizes), key, released, bytes, sizes)

  line = first_line(text)
  (id_start, id_end) = (keyword + 6 - Int(released), keyword + Int(cut.id_end))
  prove end == keyword + cut.line_end and text[id_start - 1] == ' '
  prove key.spells(line[id_start..id_end])
  usual_line_is_read(line, keyword, id_start, id_end, end, sizes)
  if released == 0 {
    digits = digits_of(cut.tail, u64(end - id_end))
    prove text[id_end] == ' ' and are_digits_of(digits, cut.tail, end - id_end)
    number = line[id_end + 1..end]

    number_is_read(number, digits)
  }
}
