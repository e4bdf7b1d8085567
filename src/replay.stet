// Replays traces in real pools. This is what decides whether a configuration is good enough.
import ./pools { Pools }
import ./shortages { next_shortage }
import ./sizes { Count }
import ./timeline { Event, Place, Timeline }
import ./trace { Trace }

// The pools from `empty_from` upward had no free block at the refusal.
pub data Refusal { at: Size, empty_from: Size }

pub fn first_refusal(counts: [Count], trace: Trace) -> Refusal? {
  tested claim match result {
    some(refusal) => is_refused_at(counts, trace, refusal.at)
    none => serves(counts, trace)
  }

  replay(counts, trace.timeline) catch refusal { return refusal }
  none
}

fn replay(counts: [Count], timeline: Timeline) {
  var stretch: Size = 0
  while next_shortage(timeline, stretch, counts) is some(shortage) {
    lowest = shortage.lowest
    stretch = shortage.start
    var pools = Pools.new(counts, timeline.first_slots)
    for pool in lowest..counts.size {
      _ = pools.run(timeline.live_codes(stretch, pool))  // These all fit in their proper pool.
    }

    loop {
      timeline.each_piece(stretch, lowest, (piece_start, piece) => {
        position = pools.run(piece) else return
        at = timeline.index_of(Place { piece_start, lowest, position })
        fail Refusal { at, empty_from: pools.empty_from() }
      })

      stretch += 1
      is_over = shortage.is_over(
        timeline,
        stretch,
        counts,
        free: pool => pools.free_count(pool),
        borrowers: pool => pools.borrower_count(
          timeline.first_slots[pool],
          timeline.first_slots[pool + 1],
        ),
      )
      if is_over { break }
    }
  }
}

pub fn serves_all(counts: [Count], traces: [Trace]) -> Bool {
  tested claim if result {
    every trace in traces { serves(counts, trace) }
  }

  traces.all(trace => first_refusal(counts, trace) is none)
}

// The rest states the borrowing rule for claims, without free lists. Its state is the pool that
// each slot has a block from, or none once a request has been refused.

pub spec fn serves(counts: [Count], trace: Trace) -> Bool {
  sources_after(counts, trace, trace.timeline.event_count()) is not none
}

// Whether this event is the first to be refused.
pub spec fn is_refused_at(counts: [Count], trace: Trace, at: Int) -> Bool {
  sources_after(counts, trace, at) is not none and sources_after(counts, trace, at + 1) is none
}

pub spec fn sources_after(counts: [Count], trace: Trace, event_count: Int) -> List<Size?>? {
  if event_count <= 0 {
    return range_list(0, trace.timeline.slot_count()).map(_ => none)
  }

  before = try sources_after(counts, trace, event_count - 1)
  if event_count > trace.timeline.event_count() { return before }
  after_event(counts, before, trace.timeline.event(event_count - 1))
}

pub spec fn after_event(counts: [Count], sources: [Size?], event: Event) -> List<Size?>? {
  if event.slot >= sources.size { return none }
  match event.action {
    :acquire => sources.with_item_at(event.slot, try next_free(counts, sources, event.proper_pool))
    :release => sources.with_item_at(event.slot, none)
  }
}

// How many of a pool's blocks are held.
spec fn in_use(sources: [Size?], pool: Int) -> Int {
  sources.count(source => source is some(held) and held == pool)
}

// The first pool, from the proper one upward, whose blocks aren't all in use.
spec fn next_free(counts: [Count], sources: [Size?], proper: Int) -> Size? {
  pools = range_list(0, counts.size)
  Size.of(
    try pools.find_where(
      pool => pool >= proper and in_use(sources, pool) < (counts.get(pool) else 0)
    )
  )
}
