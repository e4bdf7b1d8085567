// The format of a trace: its mistakes and, for claims, what each line means.
import ./sizes { Sizes }

pub table Problem | message: Str {
  not_an_event    | "expected `[TIME] alloc ID BYTES` or `[TIME] free ID`"
  not_a_size      | "expected a whole number of bytes"
  too_large       | "the request is larger than the largest block"
  already_held    | "this id already holds a block"
  not_held        | "this id doesn't hold a block"
}

// An event has a proper pool if it's a request, and none if it's a release.
pub spec type Line = skipped | event(id: List<u8>, pool: Size?) | invalid(Problem)

pub spec fn read_line(line: [u8], sizes: Sizes) -> Line {
  opaque
  words = line.word_list()
  if words.is_empty() or words[0].first() == '#' { return :skipped }
  match words {
    ["alloc", id, bytes] | [_, "alloc", id, bytes] => read_request(id, bytes, sizes)
    ["free", id] | [_, "free", id] => :event(id, none)
    else => :invalid(:not_an_event)
  }
}

pub spec fn read_request(id: [u8], digits: [u8], sizes: Sizes) -> Line {
  if not digits.all(byte => byte.is_digit()) { return :invalid(:not_a_size) }
  bytes = digits.parse_digits(10) else return :invalid(:too_large)
  pool = sizes.proper_pool(bytes) else return :invalid(:too_large)
  :event(id, some(pool))
}

pub spec fn first_line(text: [u8]) -> [u8] { text[..text.find_or_end('\n')] }

// Where the text goes on after this many lines.
pub spec fn line_start(text: [u8], count: Int) -> Int {
  decreases count
  claim 0 <= result <= text.size

  if count <= 0 { return 0 }
  start = line_start(text, count - 1)
  min(start + text[start..].find_or_end('\n') + 1, text.size)
}
