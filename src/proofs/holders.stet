part of holders

// A search from the key's home passes this bucket on its way to `end`.
spec fn is_passed(bucket: Int, key: Key, end: Int, bucket_count: Int) -> Bool {
  home = home_of(key, bucket_count)
  if home <= end { home <= bucket < end } else { home <= bucket or bucket < end }
}

spec fn home_of(key: Key, bucket_count: Int) -> Int {
  opaque
  home_bucket(key, Size.of(bucket_count) else 0)
}

spec fn passes_others(buckets: [u32], entries: [Entry], key: Key, end: Int) -> Bool {
  every bucket, index in buckets {
    if is_passed(bucket, key, end, buckets.size) {
      0 < index < entries.size and entries[index].key != key
    }
  }
}

// Each of the first `count` entries has a bucket, with no empty one between that and its home.
spec fn is_index(buckets: [u32], entries: [Entry], count: Int) -> Bool {
  0 < count <= entries.size
    and (every index in 1..count { is_listed(index, buckets) })
    and every bucket, index in buckets {
      index < count
        and (index == 0 or every other in 0..buckets.size {
          if is_passed(other, entries[index].key, bucket, buckets.size) { buckets[other] != 0 }
        })
    }
}

spec fn is_listed(index: Int, buckets: [u32]) -> Bool {
  any listed in buckets { listed == index }
}

spec fn have_distinct_keys(entries: [Entry]) -> Bool {
  entries.first()?.key == no_entry.key and every index, entry in entries {
    every other in 0..index { entries[other].key != entry.key }
  }
}

proof fn entry_is_indexed(buckets: [u32], entries: [Entry], index: u32, bucket: Int) {
  spec after = buckets.with_item_at(bucket, index)

  require is_index(buckets, entries, index),
    index < entries.size,
    0 <= bucket < buckets.size,
    buckets[bucket] == 0
  require passes_others(buckets, entries, entries[index].key, bucket)

  claim is_index(after, entries, Int(index) + 1)
}

proof fn dropping_keeps_the_held(entries: [Entry]) {
  spec kept = entries.filter(entry => entry.is_needed())

  require have_distinct_keys(entries)
  decreases entries.size

  claim have_distinct_keys(kept)
  claim every entry in kept { entries.has(entry) }
  claim every entry in entries { entry.slot == 0 or kept.has(entry) }

  if entries.size > 1 { dropping_keeps_the_held(entries[..entries.size - 1]) }
}

// A pool's chain has only that pool's slots.
spec fn are_spares(first_spares: [u32], next_spares: [u32], proper_pools: [u32]) -> Bool {
  next_spares.size == proper_pools.size + 1
    and (every pool, spare in first_spares {
      spare == 0 or (spare < next_spares.size and proper_pools[spare - 1] == pool)
    })
    and every slot, next in next_spares {
      slot == 0
        or next == 0
        or (next < next_spares.size and proper_pools[next - 1] == proper_pools[slot - 1])
    }
}

spec fn Entry.has_own_pool(self, proper_pools: [u32]) -> Bool {
  if @slot == 0 {
    @pool == 0
  } else {
    @slot <= proper_pools.size and @pool == proper_pools[@slot - 1]
  }
}

// This is the entry after an event that was given this code.
spec fn Entry.follows(self, before: Entry, pool: Size?, code: Code, proper_pools: [u32]) -> Bool {
  @key == before.key and @has_own_pool(proper_pools) and match pool {
    some(proper) => before.slot == 0 and @pool == proper and code == 2 * Int(@slot) - 2
    none => @slot == 0 and code == 2 * Int(before.slot) - 1
  }
}

// Just the ids that hold a block have entries with slots, and each has its request's slot.
spec fn History.is_kept_in(self, entries: [Entry], proper_pools: [u32]) -> Bool {
  are_codes_of(@codes, proper_pools, @ledger.events)
    and (every entry in entries { entry.has_own_pool(proper_pools) and @agrees_with(entry) })
    and every key: Key {
      if @ledger.held.has(key) {
        any entry in entries { entry.key == key }
      }
    }
}

spec fn History.agrees_with(self, entry: Entry) -> Bool {
  event = @ledger.held.get(entry.key) else return entry.slot == 0
  0 <= event.request < @codes.size
    and entry.slot == Int(slot_of(@codes[event.request])) + 1
    and entry.pool == event.proper_pool
}

spec fn History.after(self, key: Key, pool: Size?, code: Code) -> History {
  History { ledger: @ledger.after(key, pool), codes: @codes + [code] }
}

proof fn history_is_kept(
  history: History,
  before: [Entry],
  after: [Entry],
  index: Int,
  pool: Size?,
  code: Code,
  proper_pools: [u32],
) {
  require history.is_kept_in(before, proper_pools),
    have_distinct_keys(before),
    0 <= index < min(before.size, after.size)
  require after == before.with_item_at(index, after[index]),
    after[index].follows(before[index], pool, code, proper_pools)
  claim history.ledger.accepts(before[index].key, pool)
  claim history.after(before[index].key, pool, code).is_kept_in(after, proper_pools)
}
