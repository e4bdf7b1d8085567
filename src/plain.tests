// The planner as it would be written with no thought for speed. The tests compare the two. It
// shares only the block sizes and the names of mistakes with the program.
import ./format { Problem }
import ./parser { InvalidLine }
import ./sizes { Count, Sizes }

// `request` is the index of the event that made the request.
pub data Event { is_release: Bool, request: Size, pool: Size, quote: Text }

pub data Refusal { at: Size, last_misses: List<Size?>, live_requests: List<Count> }

pub data Plan { counts: List<Count>, candidates_tried: Int = 0 }

fn proper_pool(digits: [u8], sizes: Sizes) -> Size {
  if not digits.all(byte => byte.is_digit()) { fail Problem.not_a_size }
  bytes = digits.parse_digits(10) else fail Problem.too_large
  sizes.bytes.find_where(size => size >= bytes) else fail Problem.too_large
}

type Parser { held: Map<List<u8>, Size> = Map(), events: List<Event> = [] }

fn Parser.add(edit self, line: [u8], quote: Str, sizes: Sizes) {
  if line.trim().starts_with("//") { fail Problem.slashes }
  match line.words().list() {
    ["alloc", id, bytes] | [_, "alloc", id, bytes] => {
      pool = proper_pool(bytes, sizes)
      if @held.has(id) { fail Problem.already_held }
      @held[id] = @events.size
      @events.push(Event { is_release: false, request: @events.size, pool, quote })
    }
    ["free", id] | [_, "free", id] => {
      request = @held.swap_remove(id) else fail Problem.not_held
      @events.push(Event { is_release: true, request, pool: @events[request].pool, quote })
    }
    else => fail Problem.not_an_event
  }
}

fn Parser.add_trace(edit self, name: Str, text: [u8], sizes: Sizes) {
  var line_number = 0, has_event = false
  lines = (text.strip_prefix("\u{feff}") else text).split('\n').list()
  for line in lines {
    line_number += 1
    if line.has(0) { fail InvalidLine { line_number, problem: :zero_byte } }
    if line.trim().is_empty() { continue }
    is_comment = line.trim().starts_with("#")
    if is_comment and line.trim().has('\r') {
      fail InvalidLine { line_number, problem: :hidden_text }
    }

    if line_number == lines.size { fail InvalidLine { line_number, problem: :cut_short } }
    if is_comment { continue }
    words = line.words().map(word => word.utf8_lossy()).join(" ")
    has_event = true
    @add(line, "{name}:{line_number}: {words}", sizes) catch problem {
      fail InvalidLine { line_number, problem }
    }
  }

  if not has_event { fail InvalidLine { line_number: 1, problem: :no_requests } }
}

// Each text comes with its name.
pub fn parse_sequence(texts: [(Text, List<u8>)], sizes: Sizes) -> List<Event> {
  var parser = Parser {}
  for (name, text) in texts { parser.add_trace(name, text, sizes) }
  take parser.events
}

pub fn parse(name: Str, text: [u8], sizes: Sizes) -> List<Event> {
  parse_sequence([("{name}", copy text)], sizes)
}

pub fn first_refusal(counts: [Count], events: [Event]) -> Refusal? {
  var free = copy counts, sources = List.filled(events.size, 0)
  var last_misses = List<Size?>.filled(counts.size, none)
  var live_requests = List.filled(counts.size, Count(0))
  for at, event in events {
    if event.is_release {
      free[sources[event.request]] += 1
      live_requests[event.pool] -= 1
      continue
    }

    var source: Size = event.pool
    while free[source] == 0 {
      last_misses[source] = at
      source += 1
      if source == counts.size { return Refusal { at, last_misses, live_requests } }
    }

    free[source] -= 1
    sources[at] = source
    live_requests[event.pool] += 1
  }

  none
}

// The most requests that are live at once, of those whose proper pool is from `low` to `high`.
pub fn peak(sequences: [List<Event>], low: Size, high: Size) -> Count {
  var most = 0
  for events in sequences {
    var live = 0
    for event in events {
      if low <= event.pool <= high {
        live += if event.is_release { -1 } else { 1 }
      }

      most = max(most, live)
    }
  }

  Count(most)
}

pub fn plan(sizes: Sizes, sequences: [List<Event>]) -> Plan {
  peaks = List.filled_by(sizes.pool_count(), pool => peak(sequences, pool, pool))
  zeros = peaks.map(_ => Count(0))
  shorter_peaks = List.filled_by(peaks.size - 1, left_out => {
    var counts = copy peaks
    (counts[left_out], counts[left_out + 1]) = (0, peak(sequences, left_out, left_out + 1))
    counts
  })

  by_bytes =
    shorter_peaks.filter(counts => counts != peaks).sorted_by(counts => sizes.total_bytes(counts))
  var best = shrink(peaks, zeros, sizes, sequences, by_bytes.first_items(3))
  for start in by_bytes {
    if sizes.total_bytes(start) >= sizes.total_bytes(best.counts) { continue }
    other = shrink(start, zeros, sizes, sequences)
    best = Plan { ..other, candidates_tried: best.candidates_tried + other.candidates_tried }
  }

  best
}

pub fn shrink(
  start: [Count],
  minimums: [Count],
  sizes: Sizes,
  sequences: [List<Event>],
  other_starts: [List<Count>] = [],
) -> Plan {
  var best = Plan { counts: start }
  if best.settle(minimums, sizes, sequences, grain: none) { return best }
  grain = sizes.total_bytes(best.counts) / 500
  for counts in [copy best.counts] + other_starts {
    var rough = Plan { counts }
    _ = rough.settle(minimums, sizes, sequences, grain)
    best.candidates_tried += rough.candidates_tried
    if sizes.total_bytes(rough.counts) < sizes.total_bytes(best.counts) {
      best.counts = rough.counts
    }
  }

  best.trim(minimums, sizes, sequences, grain: none)
  best
}

// Returns false if it runs out of trades. A fine search has no grain.
fn Plan.settle(
  edit self,
  minimums: [Count],
  sizes: Sizes,
  sequences: [List<Event>],
  grain: i128?,
) -> Bool {
  most_live = peak(sequences, 0, sizes.pool_count())
  var has_traded = true, trades_made = 0
  @trim(minimums, sizes, sequences, grain)
  while has_traded {
    has_traded = false
    for donor in reverse 0..sizes.pool_count() {
      if @adopt_first(trades(@counts, minimums, donor, sizes, most_live, grain), sequences) {
        @trim(minimums, sizes, sequences, grain)
        has_traded = true
        trades_made += 1
        if trades_made == sizes.pool_count() + 8 { return false }
      }
    }
  }

  true
}

fn Plan.trim(edit self, minimums: [Count], sizes: Sizes, sequences: [List<Event>], grain: i128?) {
  var has_shrunk = true
  while has_shrunk {
    has_shrunk = false
    for pool in reverse 0..@counts.size {
      while @adopt_first(trims(@counts, minimums, pool, sizes, grain), sequences) {
        has_shrunk = true
      }
    }
  }
}

fn trims(
  counts: [Count],
  minimums: [Count],
  pool: Size,
  sizes: Sizes,
  grain: i128?,
) -> List<List<Count>> {
  var candidates = List<List<Count>>(), cut = counts[pool] - minimums[pool]
  while cut > 0 and (candidates.is_empty() or cut >= (grain else 0) / sizes.bytes[pool]) {
    var candidate = copy counts
    candidate[pool] -= cut
    candidates.push(candidate)
    cut -= max(cut / 3, 1)
  }

  candidates
}

fn trades(
  counts: [Count],
  minimums: [Count],
  donor: Size,
  sizes: Sizes,
  most_live: Count,
  grain: i128?,
) -> List<List<Count>> {
  var candidates = List<List<Count>>()
  for trimmed in trims(counts, minimums, donor, sizes, grain) {
    cut = counts[donor] - trimmed[donor]
    budget = sizes.pool_bytes(donor, cut) - 1
    for receiver, block_size in sizes.bytes {
      most = min(budget / block_size, Int(most_live) - counts[receiver])
      gifts: List<i128> = if grain is not none and cut < most { [cut, most] } else { [most] }
      for gift in gifts {
        if receiver == donor or gift <= 0 { continue }
        var candidate = copy trimmed
        candidate[receiver] += Count(gift)
        candidates.push(candidate)
      }
    }
  }

  candidates
}

fn Plan.adopt_first(edit self, candidates: [List<Count>], sequences: [List<Event>]) -> Bool {
  @candidates_tried += candidates.size
  @counts = candidates.first_where(
    counts => sequences.all(events => first_refusal(counts, events) is none)
  ) else return false
  true
}
