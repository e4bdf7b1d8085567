// Reads the traces of a sequence, one after another, and a page at a time.
//
// Ids and sizes are resolved here, once, so that a replay only indexes small tables. Lines of the
// usual shape are read in runs by tokens.stet, and any other by lines.stet.
part proofs/parser

import ./codes { Code, Codes, is_release }
import ./format {
  Earlier, Problem, Reading, byte_order_mark, line_at, line_start, read_first_line, read_line,
  read_lines, read_sequence, read_trace,
}
import ./holders { Holders, after_tokens, are_valid }
import ./ledger { Ledger }
import ./lines { parse_first_line }
import ./long_ids { LongIds, is_looked_up }
import ./pages { Page, page_size }
import ./sequence { Sequence, Trace }
import ./sizes { Sizes }
import ./timeline { Timeline }
import ./tokens { Key, Scanner, Tokens, ids_have_their_own_keys, is_short_id, run_size }

pub data InvalidLine { line_number: Int, problem: Problem }

pub spec fn InvalidLine.stops(self, reading: Reading) -> Bool {
  reading.problem == @problem and reading.line_number == @line_number
}

pub type Parser {
  scanner: Scanner,
  holders: Holders,
  pool_count: Size,
  long_ids: LongIds = LongIds.new(),
  codes: Codes = Codes.new(),
  pages: List<Page> = [],
  traces: List<Trace> = [],
  pub readonly texts: ProofOnly<List<List<u8>>> = proof_only([]),  // the traces that have ended

  // These are about the trace that's being read.
  first_event: Size = 0,
  line_number: Int = 1,
  bytes_read: Size = 0,
  pub readonly text: ProofOnly<List<u8>> = proof_only([]),
}

pub spec fn Parser.sizes(self) -> Sizes { @scanner.sizes }

pub spec fn Parser.earlier(self) -> Earlier { read_sequence(@texts, @sizes()).ledger }

// It has rightly read these traces and then this much of the next, and found no mistake.
pub spec fn Parser.has_read(self, texts: [List<u8>], text: [u8], sizes: Sizes) -> Bool {
  ended = read_sequence(texts, sizes)
  @texts == texts
    and @traces.size == texts.size
    and @text == text
    and @sizes() == sizes
    and @pool_count == sizes.pool_count()
    and ended.problem is none
    and @first_event == ended.ledger.events.size
    and @bytes_read == text.size
    and @is_at(read_lines(ended.ledger, text, sizes))
}

pub spec fn Parser.is_between_traces(self) -> Bool { @has_read(@texts, [], @sizes()) }

pub fn Parser.new(sizes: Sizes) -> Parser {
  claim result.has_read([], [], sizes)

  pool_count = sizes.pool_count()
  Parser { scanner: Scanner.new(sizes), holders: Holders.new(pool_count), pool_count }
}

pub fn Parser.add_page(edit self, text: [u8]) {
  spec sizes = (old self).sizes()
  spec earlier = (old self).earlier()
  spec whole = old @text + text

  // Each page but a trace's last has to end with a line break.
  proved require @has_read(@texts, @text, sizes), ends_a_line(@text)
  claim if fails mistake {
    mistake.stops(read_lines(earlier, whole, sizes))
  } else {
    @has_read(old @texts, whole, sizes)
  }

  offset = @bytes_read
  start: Size = if offset == 0 and text.starts_with(byte_order_mark) {
    byte_order_mark.size
  } else {
    0
  }

  @pages.push(Page.new(text[start..], offset + start, @line_number, @codes.count()))

  proof if offset > 0 { pages_join(earlier, @text, text, sizes) } else { prove whole == text }
  @add_lines(text[start..], proof_only(read_lines(earlier, @text, sizes)))
  @bytes_read += text.size
  @text = proof_only(whole)
}

fn Parser.add_lines(edit self, text: [u8], before: ProofOnly<Reading>) {
  spec sizes = (old self).sizes()
  spec after = before.after_text(text, sizes)
  proved require @is_at(before)
  claim if fails mistake { mistake.stops(after) } else { @is_at(after) }

  var run = Tokens {}, run_codes = [Code(0); run_size], at: Size = 0
  spec var reading = before
  while at < text.size {
    invariant at <= text.size
      and @is_at(reading)
      and identical(reading.after_text(text[at..], sizes), after)

    rest = text[at..]
    var size = @scanner.scan(rest, edit run)
    spec next = reading.after_lines(rest, max(run.count, 1), sizes)
    if run.count > 0 {
      proof run_is_read(@holders.history.ledger, @long_ids, reading, run, rest, sizes)
      @add_tokens(run, edit run_codes, proof_only(next))
    } else {
      proof lines_come_first(reading, rest, 1, sizes)
      size = @add_unusual_line(rest, edit run, edit run_codes, proof_only(reading))
    }

    spec reading = next
    at += size
  }
}

// Adds the text's first line, and returns its size. `run` and `run_codes` are scratch space.
inline fn Parser.add_unusual_line(
  edit self,
  text: [u8],
  edit run: Tokens,
  edit run_codes: [Code; run_size],
  before: ProofOnly<Reading>,
) -> Size {
  spec meaning = read_first_line(text, (old self).sizes())
  spec after = before.after_line(meaning)
  proved require @is_at(before)
  claim if fails mistake {
    mistake.stops(after)
  } else {
    succeeds and @is_at(after) and result == line_start(text, 1)
  }

  line = parse_first_line(text, @scanner) catch problem {
    fail InvalidLine { line_number: @line_number, problem }
  }

  event = line.event else {
    @line_number += 1
    return line.size
  }

  run.set_one(@long_ids.key_of(event.id, event.pool), event.pool)
  proof if meaning is :event(id, _) {
    line_is_read(@holders.history.ledger, old @long_ids, @long_ids, before, run, id)
  }

  @add_tokens(run, edit run_codes, proof_only(after))
  line.size
}

// Makes room for the events of a trace this long, judging by its pages so far. A list that grew bit
// by bit would leave its smaller copies behind.
pub fn Parser.expect_bytes(edit self, text_size: Size) {
  @codes.reserve((@codes.count() - @first_event) * (text_size / @bytes_read) * 9 / 8)
}

// The tokens are from lines that follow one another. `new_codes` is scratch space.
fn Parser.add_tokens(
  edit self,
  run: Tokens,
  edit new_codes: [Code; run_size],
  after: ProofOnly<Reading>,
) {
  proved require are_valid(run), @codes.all() == @holders.history.codes
  proved require leads_to(run, @holders.history.ledger, @long_ids, @line_number, after)
  claim if fails mistake { mistake.stops(after) } else { @is_at(after) }

  if @holders.resolve(run, edit new_codes) is some(at) {
    problem: Problem = if run.released[at] == 1 { :not_held } else { :already_held }
    fail InvalidLine { line_number: @line_number + at, problem }
  }

  @codes.extend(new_codes[..run.count], @holders.proper_pools.size)
  @line_number += run.count
}

// The next page begins a new text, but the ids keep their blocks.
pub fn Parser.end_trace(edit self, name: Str) {
  spec sizes = (old self).sizes()
  proved require @has_read(@texts, @text, sizes)
  claim if fails mistake {
    mistake.stops(read_trace((old self).earlier(), old @text, sizes))
  } else {
    @has_read(old @texts + [old @text], [], sizes)
  }

  end_event = @codes.count()
  if end_event <= @first_event { fail InvalidLine { line_number: 1, problem: :no_requests } }
  @traces.push(Trace { name, first_event: @first_event, end_event })
  @texts = proof_only(@texts + [@text])
  (@first_event, @line_number, @bytes_read) = (end_event, 1, 0)
  @text = proof_only([])
}

pub fn Parser.add_trace(edit self, name: Str, text: [u8]) {
  spec sizes = (old self).sizes()
  spec earlier = (old self).earlier()
  proved require @is_between_traces()

  // The new events are the text's lines. If any line has a mistake, it fails with the first.
  claim if fails mistake {
    mistake.stops(read_trace(earlier, text, sizes))
  } else {
    @has_read(old @texts + [text], [], sizes)
  }

  var start: Size = 0
  while start < text.size {
    invariant start <= text.size and @has_read(old @texts, text[..start], sizes)
    invariant start == text.size or ends_a_line(text[..start])

    least_end = min(start + page_size, text.size)
    end = min(least_end + text[least_end..].find_or_end('\n') + 1, text.size)
    proof if end < text.size { pages_join(earlier, text[..end], text[end..], sizes) }

    @add_page(text[start..end])
    start = end
  }

  @end_trace(name)
}

// Makes the one trace that has been read the startup. A copy of the parser then goes on with each
// sequence, and the copies share the startup's events. This can only be done once.
pub fn Parser.mark_startup(edit self) {
  require @traces.size == 1
  proved require @is_between_traces()
  claim @has_read(old @texts, [], (old self).sizes())

  @traces[0].is_startup = true
  @codes.share(@holders.proper_pools.size)
}

pub fn Parser.finish(take self, stretch_size: Size? = none) -> Sequence {
  claim if @is_between_traces() { result.is_read_from(@texts, @sizes()) }

  if @codes.count() == 0 { panic("a sequence has a trace, and a trace has an event") }

  // A first event can only be a request.
  timeline = Timeline.new(take @codes, @holders.proper_pools, @pool_count, stretch_size)
  prove not is_release(timeline.demand().codes[0])
  Sequence.new(take @traces, timeline, take @pages)
}

// Splitting any trace of a sequence between two lines changes neither its events nor whether it's
// accepted, unless that leaves a part with no events.
pub proof fn splitting_keeps_the_events(
  before: [List<u8>],
  first: List<u8>,
  second: List<u8>,
  after: [List<u8>],
  sizes: Sizes,
) {
  spec whole = read_sequence(before + [first + second] + after, sizes)
  spec split = read_sequence(before + [first, second] + after, sizes)

  require ends_a_line(first), not second.starts_with(byte_order_mark)
  require split.problem != Problem.no_requests
  decreases after.size

  claim split.problem == whole.problem and identical(split.ledger, whole.ledger)

  if not after.is_empty() {
    splitting_keeps_the_events(before, first, second, after[..after.size - 1], sizes)
  } else if not first.is_empty() {
    earlier = read_sequence(before, sizes).ledger
    middle = read_lines(earlier, first, sizes)
    pages_join(earlier, first, second, sizes)
    line_numbers_only_count(middle, Reading { ..middle, line_number: 1 }, second, sizes)
  }
}
