// Reads a recorded workload, in which each line is `[TIME] alloc ID BYTES` or `[TIME] free ID`.
//
// Ids and sizes are resolved here, once, so that a replay only indexes small tables.
import ./codes { Code, Codes }
import ./demand { Demand }
import ./format { Problem }
import ./holders { Holders }
import ./sizes { Sizes }
import ./timeline { Timeline }
import ./tokens { Key, Scanner, Tokens, run_size, short_key }

const byte_order_mark: [u8; 3] = [0xef, 0xbb, 0xbf]

// Some whole lines that were read together. An event's line is found by reading its page again.
pub data Page { start: Size, end: Size, first_line_number: Int, first_event: Size }

pub type Trace { pub readonly name: Text, pub readonly timeline: Timeline, pages: List<Page> }

pub spec fn Trace.demand(self) -> Demand { @timeline.demand() }

pub data InvalidLine { line_number: Int, problem: Problem }

pub type Parser {
  scanner: Scanner,
  holders: Holders,
  pool_count: Size,
  long_ids: Map<List<u8>, Key> = Map(),  // those that hold a block, and have no key of their own
  codes: Codes = :narrow([]),
  pages: List<Page> = [],
  line_number: Int = 1,
}

pub fn Parser.new(sizes: Sizes) -> Parser {
  pool_count = sizes.pool_count()
  Parser { scanner: Scanner.new(sizes), holders: Holders.new(pool_count), pool_count }
}

// Each page but the last has to end with a line break.
pub fn Parser.add_page(edit self, text: [u8]) {
  offset = @pages.last()?.end else 0
  var at: Size = if offset == 0 and text.starts_with(byte_order_mark) {
    byte_order_mark.size
  } else {
    0
  }

  @pages.push(Page {
    start: offset + at,
    end: offset + text.size,
    first_line_number: @line_number,
    first_event: @codes.count(),
  })

  var run = Tokens {}
  var run_codes = [Code(0); run_size]
  while at < text.size {
    at += @scanner.scan(text[at..], edit run)
    if run.count > 0 {
      @add_tokens(run, edit run_codes)
      continue
    }

    (line, _) = text[at..].cut('\n')
    at += line.size + 1
    if has_event(line) {
      (key, pool) = @parse_line(line) catch problem {
        fail InvalidLine { line_number: @line_number, problem }
      }

      run.set_one(key, pool)
      @add_tokens(run, edit run_codes)
    } else {
      @line_number += 1
    }
  }
}

// Makes room for the events of a text this long, judging by the pages so far. A list that grew bit
// by bit would leave its smaller copies behind.
pub fn Parser.expect_bytes(edit self, text_size: Size) {
  read = @pages.last()?.end else return
  @codes.reserve(@codes.count() * (text_size / read) * 9 / 8)
}

// The tokens are from lines that follow one another. `new_codes` is scratch space.
fn Parser.add_tokens(edit self, run: Tokens, edit new_codes: [Code; run_size]) {
  if @holders.resolve(run, edit new_codes) is some(at) {
    problem: Problem = if run.released[at] == 1 { :not_held } else { :already_held }
    fail InvalidLine { line_number: @line_number + at, problem }
  }

  @codes.extend(new_codes[..run.count], @holders.proper_pools.size)
  @line_number += run.count
}

fn has_event(line: [u8]) -> Bool { line.trim_start().first() is some(byte) and byte != '#' }

// Returns the id's key, and a request's proper pool.
fn Parser.parse_line(edit self, line: [u8]) -> (Key, u32?) {
  // No short id starts with a zero, and no two lines have the same number.
  new_key = Key { low: 0, high: u64(@line_number) }
  match line.words().list() {
    ["alloc", id, bytes] | [_, "alloc", id, bytes] => {
      pool = @parse_proper_pool(bytes)
      (short_key(id) else @long_ids.get_or_insert(id, new_key), some(pool))
    }
    ["free", id] | [_, "free", id] =>
      (short_key(id) else @long_ids.swap_remove(id) else new_key, none)
    else => fail Problem.not_an_event
  }
}

fn Parser.parse_proper_pool(self, digits: [u8]) -> u32 {
  if not digits.all(byte => byte.is_digit()) { fail Problem.not_a_size }
  bytes = digits.parse_digits(10) else fail Problem.too_large
  @scanner.proper_pool(u64(bytes)) else fail Problem.too_large
}

pub fn Parser.finish(take self, name: Str, stretch_size: Size? = none) -> Trace {
  timeline = Timeline.new(take @codes, @holders.proper_pools, @pool_count, stretch_size)
  Trace { name, timeline, pages: take @pages }
}

pub const page_size = 65_536

pub fn Trace.parse(name: Str, text: [u8], sizes: Sizes, stretch_size: Size? = none) -> Trace {
  var parser = Parser.new(sizes), start: Size = 0
  while start < text.size {
    least_end = min(start + page_size, text.size)
    end = min(least_end + text[least_end..].find_or_end('\n') + 1, text.size)
    parser.add_page(text[start..end])
    start = end
  }

  parser.finish(name, stretch_size)
}

pub fn Trace.page_of(self, event_index: Size) -> Page {
  @pages[@pages.partition_point(page => page.first_event <= event_index) - 1]
}

// Returns an event's place and its line, as in "flood.trace:12: 06:00:01 alloc a7 24". Returns
// none if the text isn't the page's after all, and lacks the event.
pub fn Trace.quote(self, event_index: Size, page_text: [u8]) -> Text? {
  page = @page_of(event_index)
  var line_number = page.first_line_number, next_event = page.first_event
  for line in page_text.split('\n') {
    next_event += Int(has_event(line))
    if next_event > event_index {
      return "{@name}:{line_number}: {line.words().map(word => word.utf8_lossy()).join(" ")}"
    }

    line_number += 1
  }

  none
}
