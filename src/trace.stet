// Reads a recorded workload, in which each line is `[TIME] alloc ID BYTES` or `[TIME] free ID`.
//
// Ids and sizes are resolved here, once, so that a replay only indexes small tables. A freed slot
// is used again, which keeps those tables no longer than the most requests that are live at once.
import ./codes { Codes, Slot, request_code }
import ./sizes { Sizes }
import ./timeline { Event, Timeline }

const byte_order_mark: [u8; 3] = [0xef, 0xbb, 0xbf]

pub type Trace {
  pub readonly name: Text,
  pub readonly timeline: Timeline,
  text: List<u8>,
  line_starts: List<Size>,  // where each event's line begins in the text
}

pub table Problem | message: Str {
  not_an_event    | "expected `[TIME] alloc ID BYTES` or `[TIME] free ID`"
  not_a_size      | "expected a whole number of bytes"
  too_large       | "the request is larger than the largest block"
  already_held    | "this id already holds a block"
  not_held        | "this id doesn't hold a block"
}

pub data InvalidLine { line_number: Int, problem: Problem }

// The requests that hold a block at this point in the trace.
type Holders {
  by_id: Map<List<u8>, Event> = Map(),
  spare_slots: List<List<Slot>>,
  proper_pools: List<u32> = [],
}

fn Holders.acquire(edit self, id: [u8], proper_pool: u32) -> Event {
  if @by_id.has(id) { fail Problem.already_held }
  slot = @spare_slots[proper_pool].pop() else { u32(@proper_pools.size) }
  if slot == @proper_pools.size { @proper_pools.push(proper_pool) }
  event = Event { action: :acquire, slot, proper_pool }
  @by_id[id] = event
  event
}

fn Holders.release(edit self, id: [u8]) -> Event {
  request = @by_id.swap_remove(id) else fail Problem.not_held
  @spare_slots[request.proper_pool].push(request.slot)
  Event { ..request, action: :release }
}

fn parse_proper_pool(digits: [u8], sizes: Sizes) -> u32 {
  if not digits.all(byte => byte.is_digit()) { fail Problem.not_a_size }
  bytes = digits.parse_digits(10) else fail Problem.too_large
  u32(sizes.proper_pool(bytes) else fail Problem.too_large)
}

fn parse_event(line: [u8], sizes: Sizes, edit holders: Holders) -> Event {
  match line.words().list() {
    ["alloc", id, bytes] | [_, "alloc", id, bytes] =>
      holders.acquire(id, parse_proper_pool(bytes, sizes))
    ["free", id] | [_, "free", id] => holders.release(id)
    else => fail Problem.not_an_event
  }
}

pub fn Trace.parse(
  name: Str,
  take text: List<u8>,
  sizes: Sizes,
  stretch_size: Size? = none,
) -> Trace {
  if text.starts_with(byte_order_mark) { text.remove_range(0, byte_order_mark.size) }

  var holders = Holders { spare_slots: List.filled(sizes.pool_count(), []) }
  var events = List<Event>(), line_starts = List<Size>(), start: Size = 0
  for line in text.split('\n') {
    content = line.trim()
    if not content.is_empty() and not content.starts_with("#") {
      event = parse_event(content, sizes, edit holders) catch problem {
        fail InvalidLine { line_number: line_number_at(text, start), problem }
      }

      events.push(event)
      line_starts.push(start)
    }

    start += line.size + 1
  }

  slot_count = holders.proper_pools.size
  var codes: Codes = :narrow([])
  codes.extend(
    events.map(event => request_code(event.slot) + u32(event.action is :release)),
    slot_count,
  )
  timeline = Timeline.new(codes, holders.proper_pools, sizes.pool_count(), stretch_size)
  Trace { name, timeline, text, line_starts }
}

fn line_number_at(text: [u8], offset: Size) -> Int {
  1 + text[..offset].count(byte => byte == '\n')
}

// Returns an event's place and its line, as in "flood.trace:12: 06:00:01 alloc a7 24".
pub fn Trace.quote(self, event_index: Size) -> Text {
  start = @line_starts[event_index]
  (line, _) = @text[start..].cut('\n')
  "{@name}:{line_number_at(@text, start)}: {line.words().map(word => word.utf8_lossy()).join(" ")}"
}
