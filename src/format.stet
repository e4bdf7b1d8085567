// The format of a trace: its mistakes and, for claims, what each line means.
part proofs/format

import ./ledger { Ledger }
import ./sizes { Sizes }

pub const byte_order_mark: [u8; 3] = [0xef, 0xbb, 0xbf]

pub table Problem | message: Str {
  not_an_event    | "expected `[TIME] alloc ID BYTES` or `[TIME] free ID`"
  not_a_size      | "expected a whole number of bytes"
  too_large       | "the request is larger than the largest block"
  already_held    | "this id already holds a block"
  not_held        | "this id doesn't hold a block"
  no_requests     | "the trace has no requests"
  cut_short       | "the last line has no line break, so the trace may be cut short"
  hidden_text     | "a carriage return alone doesn't end a line"
  zero_byte       | "the line has a zero byte, so part of the trace may be lost"
  slashes         | "only # starts a comment"
}

// An event has a proper pool if it's a request, and none if it's a release.
pub spec type Line = skipped | event(id: List<u8>, pool: Size?) | invalid(Problem)

pub spec fn read_line(line: [u8], sizes: Sizes) -> Line {
  opaque
  if line.has(0) { return :invalid(:zero_byte) }
  words = line.word_list()
  if words.is_empty() { return :skipped }
  if words[0].first() == '#' { return read_comment(line[line.find_or_end('#')..]) }
  if words[0].starts_with("//") { return :invalid(:slashes) }
  match words {
    ["alloc", id, bytes] | [_, "alloc", id, bytes] => read_request(id, bytes, sizes)
    ["free", id] | [_, "free", id] => :event(id, none)
    else => :invalid(:not_an_event)
  }
}

spec fn read_comment(comment: [u8]) -> Line {
  hides_text = any at, byte in comment { byte == '\r' and not is_blank(comment[at..]) }
  if hides_text { :invalid(:hidden_text) } else { :skipped }
}

spec fn is_blank(text: [u8]) -> Bool {
  every byte in text { byte.is_space() }
}

pub spec fn read_request(id: [u8], digits: [u8], sizes: Sizes) -> Line {
  if not digits.all(byte => byte.is_digit()) { return :invalid(:not_a_size) }
  bytes = digits.parse_digits(10) else return :invalid(:too_large)
  pool = sizes.proper_pool(bytes) else return :invalid(:too_large)
  :event(id, some(pool))
}

pub spec fn first_line(text: [u8]) -> [u8] { text[..text.find_or_end('\n')] }

pub spec fn read_first_line(text: [u8], sizes: Sizes) -> Line {
  line = first_line(text)
  meaning = read_line(line, sizes)
  is_unfinished = line.size == text.size and not is_blank(line)
  if is_unfinished and meaning is not :invalid(:zero_byte | :hidden_text) {
    :invalid(:cut_short)
  } else {
    meaning
  }
}

// Where the text goes on after this many lines.
pub spec fn line_start(text: [u8], count: Int) -> Int {
  decreases count
  claim 0 <= result <= text.size

  if count <= 0 { return 0 }
  start = line_start(text, count - 1)
  min(start + text[start..].find_or_end('\n') + 1, text.size)
}

// What some lines add up to. After a problem, the line number stays at the line that has it.
pub spec data Reading {
  ledger: Ledger<List<u8>> = Ledger<List<u8>> {},
  line_number: Int = 1,
  problem: Problem? = none,
}

pub spec fn Reading.after_line(self, line: Line) -> Reading {
  if @problem is not none { return self }
  match line {
    :skipped => Reading { ..self, line_number: @line_number + 1 }
    :invalid(problem) => Reading { ..self, problem }
    :event(id, _) if id.size > Size.max_items() => self  // No real text is this long.
    :event(id, pool) if @ledger.accepts(id, pool) => Reading {
      ledger: @ledger.after(id, pool),
      line_number: @line_number + 1,
    }
    :event(_, some(_)) => Reading { ..self, problem: Problem.already_held }
    :event(_, none) => Reading { ..self, problem: Problem.not_held }
  }
}

pub spec fn Reading.after_text(self, text: [u8], sizes: Sizes) -> Reading {
  decreases text.size
  claim if @problem is not none { identical(result, self) }

  if text.is_empty() { return self }
  @after_line(read_first_line(text, sizes)).after_text(text[line_start(text, 1)..], sizes)
}

// The same, for just the text's first `count` lines.
pub spec fn Reading.after_lines(self, text: [u8], count: Int, sizes: Sizes) -> Reading {
  decreases count

  if count <= 0 { return self }
  @after_lines(text, count - 1, sizes).after_line(line_at(text, count - 1, sizes))
}

pub spec fn line_at(text: [u8], index: Int, sizes: Sizes) -> Line {
  read_first_line(text[line_start(text, index)..], sizes)
}

spec fn without_mark(text: [u8]) -> [u8] {
  start = if text.starts_with(byte_order_mark) { byte_order_mark.size } else { 0 }
  text[start..]
}

// What the earlier traces of a sequence add up to.
pub type Earlier = Ledger<List<u8>>

// Reads a trace from its start, as far as this text goes.
pub spec fn read_lines(earlier: Earlier, text: [u8], sizes: Sizes) -> Reading {
  Reading { ledger: earlier }.after_text(without_mark(text), sizes)
}

pub spec fn read_trace(earlier: Earlier, text: [u8], sizes: Sizes) -> Reading {
  reading = read_lines(earlier, text, sizes)
  has_event = reading.ledger.events.size > earlier.events.size
  if has_event or reading.problem is not none { return reading }
  Reading { line_number: 1, problem: Problem.no_requests }
}

// Each trace carries on from the one before, up to the first that has a mistake.
pub spec fn read_sequence(texts: [List<u8>], sizes: Sizes) -> Reading {
  decreases texts.size

  last = texts.last() else return Reading {}
  before = read_sequence(texts[..texts.size - 1], sizes)
  if before.problem is none { read_trace(before.ledger, last, sizes) } else { before }
}

// In a trace that's accepted, every byte but white space has a line break somewhere after it.
pub proof fn no_line_is_unfinished(earlier: Earlier, text: [u8], sizes: Sizes) {
  spec lines = without_mark(text)

  require read_trace(earlier, text, sizes).problem is none

  claim every at, byte in lines { byte.is_space() or lines[at..].has('\n') } by {
    line_break_follows(Reading { ledger: earlier }, lines, at, sizes)
  }
}

// A trace that's accepted has no zero byte, so no crash has left zeros in place of any of it.
pub proof fn nothing_is_zeroed(earlier: Earlier, text: [u8], sizes: Sizes) {
  require read_trace(earlier, text, sizes).problem is none
  claim not text.has(0)

  lines_have_no_zero(Reading { ledger: earlier }, without_mark(text), sizes)
}

// A line that someone has commented out with `//` is a mistake, so it never counts as an event.
pub proof fn slashes_are_refused(line: [u8], sizes: Sizes) {
  require line.word_list().first() is some(word) and word.starts_with("//")
  claim read_line(line, sizes) is :invalid(_)
}

// A line that's skipped is never two lines of text that a CR has joined.
pub proof fn no_text_is_hidden(line: [u8], sizes: Sizes) {
  require read_line(line, sizes) is :skipped
  claim every at, byte in line { byte != '\r' or is_blank(line[..at]) or is_blank(line[at..]) }
}
