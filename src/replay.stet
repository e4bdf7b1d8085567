// Replays traces in real pools. This is what decides whether a configuration is good enough.
import ./pools { Pools, in_use }
import ./sizes { Count }
import ./timeline { Event }
import ./trace { Trace }

// Returns false if the event is a request that's refused.
pub fn apply(edit pools: Pools, event: Event) -> Bool {
  claim pools.counts == old pools.counts
  claim match after_event(pools.counts, old pools.sources, event) {
    some(sources) => result and pools.sources == sources
    none => not result
  }

  match event.action {
    :acquire => pools.acquire(event.slot, event.proper_pool)
    :release => {
      pools.release(event.slot)
      true
    }
  }
}

// Returns the index of the first event that's refused.
pub fn first_refusal(counts: [Count], trace: Trace) -> Size? {
  claim if result is some(at) { is_refused_at(counts, trace, at) } else { serves(counts, trace) }

  var pools = Pools.new(counts, trace.slot_count)
  for at, event in trace.events {
    invariant pools.counts == counts and sources_after(counts, trace, at) == pools.sources

    if not apply(edit pools, event) { return at }
  }

  none
}

pub fn serves_all(counts: [Count], traces: [Trace]) -> Bool {
  claim if result {
    every trace in traces { serves(counts, trace) }
  }

  traces.all(trace => first_refusal(counts, trace) is none)
}

// The rest states the borrowing rule for claims, without free lists. Its state is the pool that
// each slot has a block from, or none once a request has been refused.

pub spec fn serves(counts: [Count], trace: Trace) -> Bool {
  sources_after(counts, trace, trace.events.size) is not none
}

// Whether this event is the first to be refused.
pub spec fn is_refused_at(counts: [Count], trace: Trace, at: Int) -> Bool {
  sources_after(counts, trace, at) is not none and sources_after(counts, trace, at + 1) is none
}

pub spec fn sources_after(counts: [Count], trace: Trace, event_count: Int) -> List<Size?>? {
  if event_count <= 0 { return range_list(0, trace.slot_count).map(_ => none) }
  before = try sources_after(counts, trace, event_count - 1)
  event = trace.events.get(event_count - 1) else return before
  after_event(counts, before, event)
}

pub spec fn after_event(counts: [Count], sources: [Size?], event: Event) -> List<Size?>? {
  if event.slot >= sources.size { return none }
  match event.action {
    :acquire => sources.with_item_at(event.slot, try next_free(counts, sources, event.proper_pool))
    :release => sources.with_item_at(event.slot, none)
  }
}

// The first pool, from the proper one upward, whose blocks aren't all in use.
spec fn next_free(counts: [Count], sources: [Size?], proper: Int) -> Size? {
  pools = range_list(0, counts.size)
  Size.of(
    try pools.find_where(
      pool => pool >= proper and in_use(sources, pool) < (counts.get(pool) else 0)
    )
  )
}
