fn parse_text(text: Str) -> Trace { Trace.parse("t", text.bytes, Sizes.parse("32,128")) }

test "ids become slots, which their pool uses again once they're freed" {
  parsed = parse_text("alloc a 32\nalloc b 33\nfree a\nalloc c 128\nfree b\nalloc a 0")
  expect parsed.timeline.slot_count() == 3 and parsed.timeline.request_count() == 4
  expect List.filled_by(parsed.timeline.event_count(), at => parsed.timeline.event(at)) == [
    Event { action: :acquire, slot: 0, proper_pool: 0 },
    Event { action: :acquire, slot: 1, proper_pool: 1 },
    Event { action: :release, slot: 0, proper_pool: 0 },
    Event { action: :acquire, slot: 2, proper_pool: 1 },
    Event { action: :release, slot: 1, proper_pool: 1 },
    Event { action: :acquire, slot: 0, proper_pool: 0 },
  ]
}

test "an event is quoted with its own line number, past comments, blank lines and CR LF" {
  parsed =
    parse_text("\u{feff}# startup\r\n\r\n 9:00\talloc  tag#1 8\r\n  # later\n8:00 free tag#1")
  expect parsed.timeline.event_count() == 2
  expect parsed.quote(0) == "t:3: 9:00 alloc tag#1 8"
  expect parsed.quote(1) == "t:5: 8:00 free tag#1"
}

test "an id may be a keyword" {
  expect parse_text("alloc free 8\nalloc alloc 8\nfree free\n1 free alloc").timeline.event_count()
    == 4
}

test "a mistake is reported with its line" {
  (line, problem) = each(
    ("alloc b", Problem.not_an_event),
    ("free a 8", Problem.not_an_event),
    ("1 alloc b 8 8", Problem.not_an_event),
    ("realloc a 8", Problem.not_an_event),
    ("alloc b -1", Problem.not_a_size),
    ("alloc b 0x10", Problem.not_a_size),
    ("alloc b 129", Problem.too_large),
    ("alloc b 99999999999999999999", Problem.too_large),
    ("alloc a 8", Problem.already_held),
    ("free b", Problem.not_held),
  )
  expect parse_text("alloc a 8\n\n{line}\n") fails InvalidLine { line_number: 3, problem }
}

test "a block can't be freed twice" {
  expect parse_text("alloc a 8\nfree a\nfree a") fails InvalidLine {
    line_number: 3,
    problem: :not_held,
  }
}

test "a damaged trace is read or refused, without a panic" (position: u8, new_byte: u8?) {
  var text = copy "# c\n1 alloc a 8\nalloc b 99\n2 free a\nfree b\n".bytes
  at = Int(position) % text.size
  if new_byte is some(byte) { text[at] = byte } else { text.truncate(at) }
  parsed = Trace.parse("t", text, Sizes.parse("32,128")) catch InvalidLine(_) { return }
  for index in 0..parsed.timeline.event_count() { expect parsed.quote(index).starts_with("t:") }
}
