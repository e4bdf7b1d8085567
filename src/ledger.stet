// Pairs each release with its request, for claims. Nothing here runs.
import ./codes { Code, is_release, slot_of }

// `request` is the index of the event that made the request.
pub spec data Event { is_release: Bool, request: Int, proper_pool: Int }

pub spec data Ledger<Id: Key> {
  events: List<Event> = [],
  held: SpecMap<Id, Event> = SpecMap<Id, Event>(),  // the request of each id that holds a block
}

// As in a line, a request has a proper pool and a release has none.
pub spec fn Ledger.accepts(self, id: Id, pool: Size?) -> Bool { @held.has(id) == (pool is none) }

pub spec fn Ledger.after(self, id: Id, pool: Size?) -> Ledger<Id> {
  if pool is some(proper_pool) {
    event = Event { is_release: false, request: @events.size, proper_pool }
    return Ledger<Id> { events: @events + [event], held: @held.with_entry(id, event) }
  }

  request = @held.get(id) else return self
  Ledger<Id> { events: @events + [Event { ..request, is_release: true }], held: @held.without(id) }
}

// Each code has its event's action and proper pool, and the same slot as its request.
pub spec fn are_codes_of(codes: [Code], proper_pools: [u32], events: [Event]) -> Bool {
  codes.size == events.size and every at, event in events {
    slot = slot_of(codes[at])
    is_release(codes[at]) == event.is_release
      and slot < proper_pools.size
      and proper_pools[slot] == event.proper_pool
      and 0 <= event.request <= at
      and slot_of(codes[event.request]) == slot
  }
}
