// Replays traces in real pools. This is what decides whether a configuration is good enough.
import ./pools { Pools }
import ./sizes { Count }
import ./trace { Event, Trace }

// Returns false if the event is a request that's refused.
pub fn apply(edit pools: Pools, event: Event) -> Bool {
  match event.action {
    :acquire => pools.acquire(event.slot, event.proper_pool)
    :release => {
      pools.release(event.slot)
      true
    }
  }
}

// Returns the index of the first event that's refused.
pub fn first_refusal(counts: [Count], trace: Trace) -> Size? {
  var pools = Pools.new(counts, trace.slot_count)
  for at, event in trace.events {
    if not apply(edit pools, event) { return at }
  }

  none
}

pub fn serves_all(counts: [Count], traces: [Trace]) -> Bool {
  traces.all(trace => first_refusal(counts, trace) is none)
}
