// The planner as it would be written with no thought for speed. The tests compare the two. It
// shares only the block sizes and the names of mistakes with the program.
import ./format { Problem }
import ./sizes { Count, Sizes }
import ./trace { InvalidLine }

// `request` is the index of the event that made the request.
pub data Event { is_release: Bool, request: Size, pool: Size, quote: Text }

pub data Refusal { at: Size, last_misses: List<Size?>, live_requests: List<Count> }

pub data Plan { counts: List<Count>, candidates_tried: Int = 0 }

fn proper_pool(digits: [u8], sizes: Sizes) -> Size {
  if not digits.all(byte => byte.is_digit()) { fail Problem.not_a_size }
  bytes = digits.parse_digits(10) else fail Problem.too_large
  sizes.bytes.find_where(size => size >= bytes) else fail Problem.too_large
}

type Parser { held: Map<List<u8>, Size> = Map(), events: List<Event> = [] }

fn Parser.add(edit self, line: [u8], quote: Str, sizes: Sizes) {
  if line.trim().starts_with("//") { fail Problem.slashes }
  match line.words().list() {
    ["alloc", id, bytes] | [_, "alloc", id, bytes] => {
      pool = proper_pool(bytes, sizes)
      if @held.has(id) { fail Problem.already_held }
      @held[id] = @events.size
      @events.push(Event { is_release: false, request: @events.size, pool, quote })
    }
    ["free", id] | [_, "free", id] => {
      request = @held.swap_remove(id) else fail Problem.not_held
      @events.push(Event { is_release: true, request, pool: @events[request].pool, quote })
    }
    else => fail Problem.not_an_event
  }
}

fn Parser.add_trace(edit self, name: Str, text: [u8], sizes: Sizes) {
  var line_number = 0, has_event = false
  lines = (text.strip_prefix("\u{feff}") else text).split('\n').list()
  for line in lines {
    line_number += 1
    if line.has(0) { fail InvalidLine { line_number, problem: :zero_byte } }
    if line.trim().is_empty() { continue }
    is_comment = line.trim().starts_with("#")
    if is_comment and line.trim().has('\r') {
      fail InvalidLine { line_number, problem: :hidden_text }
    }

    if line_number == lines.size { fail InvalidLine { line_number, problem: :cut_short } }
    if is_comment { continue }
    words = line.words().map(word => word.utf8_lossy()).join(" ")
    has_event = true
    @add(line, "{name}:{line_number}: {words}", sizes) catch problem {
      fail InvalidLine { line_number, problem }
    }
  }

  if not has_event { fail InvalidLine { line_number: 1, problem: :no_requests } }
}

// Each text comes with its name.
pub fn parse_sequence(texts: [(Text, List<u8>)], sizes: Sizes) -> List<Event> {
  var parser = Parser {}
  for (name, text) in texts { parser.add_trace(name, text, sizes) }
  take parser.events
}

pub fn parse(name: Str, text: [u8], sizes: Sizes) -> List<Event> {
  parse_sequence([("{name}", copy text)], sizes)
}

pub fn first_refusal(counts: [Count], events: [Event]) -> Refusal? {
  var free = copy counts, sources = List.filled(events.size, 0)
  var last_misses = List<Size?>.filled(counts.size, none)
  var live_requests = List.filled(counts.size, Count(0))
  for at, event in events {
    if event.is_release {
      free[sources[event.request]] += 1
      live_requests[event.pool] -= 1
      continue
    }

    var source: Size = event.pool
    while free[source] == 0 {
      last_misses[source] = at
      source += 1
      if source == counts.size { return Refusal { at, last_misses, live_requests } }
    }

    free[source] -= 1
    sources[at] = source
    live_requests[event.pool] += 1
  }

  none
}

// The most requests that are live at once, of those whose proper pool is from `low` to `high`.
pub fn peak(traces: [List<Event>], low: Size, high: Size) -> Count {
  var most = 0
  for events in traces {
    var live = 0
    for event in events {
      if low <= event.pool <= high {
        live += if event.is_release { -1 } else { 1 }
      }

      most = max(most, live)
    }
  }

  Count(most)
}

pub fn plan(sizes: Sizes, traces: [List<Event>]) -> Plan {
  peaks = List.filled_by(sizes.pool_count(), pool => peak(traces, pool, pool))
  zeros = peaks.map(_ => Count(0))
  var best = shrink(peaks, zeros, sizes, traces)
  for left_out in 0..peaks.size - 1 {
    var start = copy peaks
    (start[left_out], start[left_out + 1]) = (0, peak(traces, left_out, left_out + 1))
    if sizes.total_bytes(start) >= sizes.total_bytes(best.counts) { continue }
    other = shrink(start, zeros, sizes, traces)
    best = Plan { ..other, candidates_tried: best.candidates_tried + other.candidates_tried }
  }

  best
}

pub fn shrink(start: [Count], minimums: [Count], sizes: Sizes, traces: [List<Event>]) -> Plan {
  most_live = peak(traces, 0, sizes.pool_count())
  var best = Plan { counts: start }, has_traded = true
  best.trim(minimums, traces)
  while has_traded {
    has_traded = false
    for donor in reverse 0..sizes.pool_count() {
      if best.adopt_first(trades(best.counts, minimums, donor, sizes, most_live), traces) {
        best.trim(minimums, traces)
        has_traded = true
      }
    }
  }

  best
}

fn Plan.trim(edit self, minimums: [Count], traces: [List<Event>]) {
  var has_shrunk = true
  while has_shrunk {
    has_shrunk = false
    for pool in reverse 0..@counts.size {
      while @adopt_first(trims(@counts, minimums, pool), traces) { has_shrunk = true }
    }
  }
}

fn trims(counts: [Count], minimums: [Count], pool: Size) -> List<List<Count>> {
  var candidates = List<List<Count>>(), cut = counts[pool] - minimums[pool]
  while cut > 0 {
    var candidate = copy counts
    candidate[pool] -= cut
    candidates.push(candidate)
    cut -= max(cut / 3, 1)
  }

  candidates
}

fn trades(
  counts: [Count],
  minimums: [Count],
  donor: Size,
  sizes: Sizes,
  most_live: Count,
) -> List<List<Count>> {
  var candidates = List<List<Count>>()
  for trimmed in trims(counts, minimums, donor) {
    budget = sizes.pool_bytes(donor, counts[donor] - trimmed[donor]) - 1
    for receiver, block_size in sizes.bytes {
      var candidate = copy trimmed
      candidate[receiver] = Count(min(counts[receiver] + budget / block_size, most_live))
      if receiver != donor and candidate[receiver] > counts[receiver] { candidates.push(candidate) }
    }
  }

  candidates
}

fn Plan.adopt_first(edit self, candidates: [List<Count>], traces: [List<Event>]) -> Bool {
  @candidates_tried += candidates.size
  @counts = candidates.first_where(
    counts => traces.all(events => first_refusal(counts, events) is none)
  ) else return false
  true
}
