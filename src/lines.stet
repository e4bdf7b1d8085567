// Reads a line of any shape, and finds the mistakes that it has by itself. Whether its id holds a
// block depends on the lines before, so the parser checks that afterward.
import ./format { Problem, line_start, read_first_line }
import ./tokens { Scanner }

// An alloc has a proper pool, and a free has none.
pub data LineEvent { id: [u8], pool: u32? }

// The size includes the line break. A blank line or a comment has no event.
pub data ParsedLine { size: Size, event: LineEvent? }

// A line with several mistakes gets the first, in the order that they're checked here.
pub inline fn parse_first_line(text: [u8], scanner: Scanner) -> ParsedLine {
  spec meaning = read_first_line(text, scanner.sizes)
  claim if fails problem {
    meaning is :invalid(found) and found == problem
  } else {
    succeeds and result.size == line_start(text, 1) and match result.event {
      some(event) => meaning is :event(id, pool)
        and id == event.id
        and pool == event.pool.map(proper => Size(proper))
      none => meaning is :skipped
    }
  }

  line = text[..text.find_or_end('\n')]
  size = min(line.size + 1, text.size)

  // The signs that events were lost come first, since the words that are left may mislead.
  if line.has(0) { fail Problem.zero_byte }
  if hides_text(line) { fail Problem.hidden_text }
  if line.size == text.size and not is_blank(line) { fail Problem.cut_short }

  ParsedLine { size, event: if has_event(line) { parse_words(line, scanner) } else { none } }
}

fn parse_words(line: [u8], scanner: Scanner) -> LineEvent {
  // A fifth word is enough to show that a line has too many, so no list is allocated for them.
  var words = [line[..0]; 5], count: Size = 0
  for word in line.words() {
    invariant count < words.size and _rest.remaining() == line.word_list()[count..]
    invariant count <= line.word_list().size
      and every at in 0..count { words[at] == line.word_list()[at] }

    words[count] = word
    count += 1
    if count == words.size { break }
  }

  match words[..count] {
    [first, ..] if first.starts_with("//") => fail Problem.slashes
    ["alloc", id, bytes] | [_, "alloc", id, bytes] => LineEvent {
      id,
      pool: parse_proper_pool(bytes, scanner),
    }
    ["free", id] | [_, "free", id] => LineEvent { id, pool: none }
    else => fail Problem.not_an_event
  }
}

// Returns whether the line is neither blank nor a comment.
pub fn has_event(line: [u8]) -> Bool {
  line.first_where(byte => not byte.is_space()) is some(byte) and byte != '#'
}

inline fn is_blank(text: [u8]) -> Bool { text.all(byte => byte.is_space()) }

// Returns whether the line is a comment in which more than white space follows a CR.
inline fn hides_text(line: [u8]) -> Bool {
  start = line.find_where(byte => not byte.is_space()) else return false
  if line[start] != '#' { return false }
  comment = line[start..]
  not is_blank(comment[comment.find_or_end('\r')..])
}

fn parse_proper_pool(digits: [u8], scanner: Scanner) -> u32 {
  if not digits.all(byte => byte.is_digit()) { fail Problem.not_a_size }
  bytes = digits.parse_digits(10) else fail Problem.too_large
  scanner.proper_pool(u64(bytes)) else fail Problem.too_large
}
