import random
import ./plain
import ./samples { phased_text, sequence_of, sequence_of_one }
import ./timeline { Event }

// The sizes are on both sides of the largest that the scanner looks up.
const size_list = "8,100,16384,16385,20000000"

fn Sequence.quote_from(self, text: [u8], event_index: Size) -> Text {
  page = @page_of(event_index)
  @quote(event_index, text[page.start..page.end]) else panic("an event is on its page")
}

fn expect_same_as_plain(text: [u8]) { expect_sequence_same_as_plain([copy text]) }

fn expect_sequence_same_as_plain(texts: [List<u8>]) {
  sizes = Sizes.parse(size_list)
  named = List.filled_by(texts.size, at => ("t{at}", texts[at]))
  events = plain.parse_sequence(named, sizes) catch mistake {
    expect sequence_of(named, sizes) fails InvalidLine { .. }
    _ = sequence_of(named, sizes) catch found { expect found == mistake }
    return
  }

  parsed = sequence_of(named, sizes)
  expect parsed.timeline.event_count() == events.size
  for at, event in events {
    action: timeline.Action = if event.is_release { :release } else { :acquire }
    slot = parsed.timeline.event(event.request).slot
    expect parsed.timeline.event(at) == Event { action, slot, proper_pool: u32(event.pool) }
    expect parsed.quote_from(texts[parsed.trace_at(at)], at) == event.quote
  }
}

// Usually the first choice.
fn mostly(edit rng: random.Rng, choices: [Str]) -> Text {
  choices[if rng.below(6) == 0 { rng.below(choices.size) } else { 0 }]
}

fn any_line(edit rng: random.Rng, edit live: List<Text>) -> Text {
  time = mostly(edit rng, [
    "06:02:47.681",
    "",
    "t1",
    "free",
    "é",
    "/",
    "/1/",
    "1".repeat(20 + rng.below(50)),
  ])
  var words: List<Text> = if time.is_empty() { [] } else { [time] }
  id = "7".repeat(rng.below(18))
    + mostly(edit rng, ["a", "b", "\u{1}", "a\u{1}", "\u{b}", "é", "#"])
  if live.has(id) or (rng.below(2) == 0 and not live.is_empty()) {
    words += ["free", live.swap_remove(rng.below(live.size))]
  } else {
    bytes =
      mostly(edit rng, ["{rng.below(200)}", "16384", "16385", "0000101", "00000009", "19999999"])
    words += ["alloc", id, bytes]
    live.push(id)
  }

  mostly(edit rng, ["", " ", "\n", "# alloc a 1\n", "#1 free a\n"])
    + words.join(mostly(edit rng, [" ", "  ", "\t"]))
    + mostly(edit rng, ["\n", "\r\n", " \n", "\r\r\n"])
}

test "lines of any shape, whole or damaged, are read as the plain parser reads them" (seed: u64) {
  var rng = random.new(seed), live = List<Text>(), text = List<u8>()
  for _ in 0..=rng.below(60) { text.extend(any_line(edit rng, edit live)) }
  expect_same_as_plain(text)

  strays = " \n\r\t\0#/:09af".bytes
  text[rng.below(text.size)] = strays.get(rng.below(16)) else u8(rng.below(256))
  expect_same_as_plain(text)
}

test "a sequence, whole or damaged, is read as the plain parser reads it" (seed: u64) {
  var rng = random.new(seed), live = List<Text>(), texts = List<List<u8>>()
  for _ in 0..2 + rng.below(4) {
    var text = mostly(edit rng, ["", "\u{feff}"])
    for _ in 0..=rng.below(15) { text.add(any_line(edit rng, edit live)) }
    text.add(mostly(edit rng, ["", " \r", "# end\n"]))
    texts.push(text.into_bytes())
  }

  expect_sequence_same_as_plain(texts)

  edit damaged = texts[rng.below(texts.size)]
  at = rng.below(damaged.size)
  if rng.below(2) == 0 { damaged[at] = u8(rng.below(256)) } else { damaged.truncate(at) }
  expect_sequence_same_as_plain(texts)
}

test "wherever a run of zeros falls, the trace is refused at the line where it starts" (seed: u64) {
  var rng = random.new(seed)
  var text = "# flood\n\n{phased_text(edit rng, largest: 200, phase_lines: 12)}".into_bytes()
  start = rng.below(text.size)
  text[start..min(start + 1 + rng.below(60), text.size)].fill(0)
  line_number = 1 + text[..start].count(byte => byte == '\n')
  expect sequence_of_one("t", text, Sizes.parse(size_list)) fails InvalidLine {
    line_number,
    problem: :zero_byte,
  }
}

// The comment keeps the line far enough from the end for the scanner to take it.
test "any line that's commented out with // is refused at that line" (seed: u64) {
  var rng = random.new(seed), live = List<Text>(), text = ""
  for _ in 0..rng.below(10) { text.add(any_line(edit rng, edit live)) }
  line_number = 1 + text.count("\n")
  text.add(mostly(edit rng, ["//", "// ", " //", "\t///"]) + any_line(edit rng, edit live))
  text.add("alloc last 8\n{"#".repeat(150)}\n")
  expect sequence_of_one("t", text.bytes, Sizes.parse(size_list)) fails InvalidLine {
    line_number,
    problem: :slashes,
  }
}

test "long ids on the same line of two traces aren't mixed up" {
  (first, second) = ("alarm-list-of-station-1", "alarm-list-of-station-2")
  next = each("alloc {second} 100\nfree {first}\n", "free {second}\n", "alloc {first} 8\n")
  expect_sequence_same_as_plain(["alloc {first} 8\n".into_bytes(), next.into_bytes()])
}

// The comment keeps the line far enough from the end for the scanner to take it.
test "any four words are read as the plain parser reads them" {
  words = ["", "alloc ", "free ", "8 "]
  line =
    "{words[each(0..4)]}{words[each(0..4)]}{words[each(0..4)]}{each("", "free", "8", "9", "9:")}"
  expect_same_as_plain("alloc 8 8\n{line}\n{"#".repeat(150)}\n")
}

test "any five bytes of comments and line ends are read as the plain parser reads them" {
  set_time_limit(120s)
  var text = "alloc a 8\n"
  for _ in 0..5 { text.add(each("#", "\r", "\n", " ")) }
  expect_same_as_plain(text)
}

test "ids keep their blocks while the table grows and drops freed ones" {
  var text = ""
  for id in 0..900 {
    text.add("alloc {id} {id}\n")
    if id % 3 > 0 { text.add("free {id - 1}\n") }
  }

  expect_same_as_plain(text + each("alloc 0 1\nfree 2", "free 0", "alloc 2 1") + "\n")
}

test "line numbers carry on from page to page" {
  comment = "#".repeat(page_size)
  text = "\u{feff}alloc a 1\n{comment}\n{comment}\n\u{feff} alloc b 9\n\nfree a\n{comment}\n"
  expect_same_as_plain(text + each("free b\n", "free a\n"))
}

fn parse_text(text: Str) -> Sequence { sequence_of_one("t", text.bytes, Sizes.parse("32,128")) }

test "ids become slots, which their pool uses again once they're freed" {
  parsed = parse_text("alloc a 32\nalloc b 33\nfree a\nalloc c 128\nfree b\nalloc a 0\n")
  expect parsed.timeline.slot_count() == 3 and parsed.timeline.request_count(0, 6) == 4
  expect List.filled_by(parsed.timeline.event_count(), at => parsed.timeline.event(at)) == [
    Event { action: :acquire, slot: 0, proper_pool: 0 },
    Event { action: :acquire, slot: 1, proper_pool: 1 },
    Event { action: :release, slot: 0, proper_pool: 0 },
    Event { action: :acquire, slot: 2, proper_pool: 1 },
    Event { action: :release, slot: 1, proper_pool: 1 },
    Event { action: :acquire, slot: 0, proper_pool: 0 },
  ]
}

test "an event is quoted with its own line number, past comments, blank lines and CR LF" {
  text = "\u{feff}# startup\r\n\r\n 9:00\talloc  tag#1 8\r\n  # later\n8:00 free tag#1\n"
  parsed = parse_text(text)
  expect parsed.timeline.event_count() == 2
  expect parsed.quote_from(text, 0) == "t:3: 9:00 alloc tag#1 8"
  expect parsed.quote_from(text, 1) == "t:5: 8:00 free tag#1"
}

test "an id may be a keyword" {
  expect parse_text("alloc free 8\nalloc alloc 8\nfree free\n1 free alloc\n").timeline.event_count()
    == 4
}

test "a mistake is reported with its line" {
  (line, problem) = each(
    ("alloc b", Problem.not_an_event),
    ("free a 8", Problem.not_an_event),
    ("1 alloc b 8 8", Problem.not_an_event),
    ("realloc a 8", Problem.not_an_event),
    ("alloc b -1", Problem.not_a_size),
    ("alloc b 0x10", Problem.not_a_size),
    ("alloc b 129", Problem.too_large),
    ("alloc b 99999999999999999999", Problem.too_large),
    ("alloc a 8", Problem.already_held),
    ("free b", Problem.not_held),
  )
  expect parse_text("alloc a 8\n\n{line}\n") fails InvalidLine { line_number: 3, problem }
}

test "a block can't be freed twice" {
  expect parse_text("alloc a 8\nfree a\nfree a\n") fails InvalidLine {
    line_number: 3,
    problem: :not_held,
  }
}

test "a damaged trace is read or refused, without a panic" (position: u8, new_byte: u8?) {
  var text = copy "# c\n1 alloc a 8\nalloc b 99\n2 free a\nfree b\n".bytes
  at = Int(position) % text.size
  if new_byte is some(byte) { text[at] = byte } else { text.truncate(at) }
  parsed = sequence_of_one("t", text, Sizes.parse("32,128")) catch InvalidLine(_) { return }
  for index in 0..parsed.timeline.event_count() {
    expect parsed.quote_from(text, index).starts_with("t:")
  }
}
