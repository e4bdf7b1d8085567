// Keeps track of which ids hold a block, and gives each request a slot.
import ./codes { Code }
import ./tokens { Key, Token }

// Slots and entries are counted from 1 here, so that 0 can stand for none.
data Entry { key: Key, slot: u32 = 0, pool: u32 = 0 }

const no_entry = Entry { key: Key { low: 0, high: 0 } }

// The table is kept this sparse so that a lookup seldom needs a second look, which is mispredicted.
const buckets_per_entry = 8

// A freed id keeps its entry until the table fills up, since it's likely to be used again.
pub type Holders {
  buckets: List<u32> = List.filled(64, 0),
  entries: List<Entry> = [no_entry],
  first_spares: List<u32>,  // each pool's chain of freed slots
  next_spares: List<u32> = [0],
  pub readonly proper_pools: List<u32> = [],  // for each slot, counted from 0
}

pub fn Holders.new(pool_count: Size) -> Holders {
  Holders { first_spares: List.filled(pool_count, 0) }
}

// Turns tokens into codes. Returns the position of the first that requests for an id that holds a
// block, or releases for one that doesn't.
pub fn Holders.resolve(edit self, tokens: [Token], edit codes: [Code]) -> Size? {
  require codes.size == tokens.size

  if (@entries.size + tokens.size) * buckets_per_entry > @buckets.size { @rebuild(tokens.size) }
  @find_entries(tokens, edit codes)
  var done: Size = 0
  loop {
    done += @assign_slots(tokens[done..], edit codes[done..])
    token = try tokens.get(done)
    if token.released == 1 or @entries[codes[done]].slot != 0 { return done }
    @first_spares[token.pool] = u32(@next_spares.size)
    @next_spares.push(0)
    @proper_pools.push(token.pool)
  }
}

inline fn home_bucket(key: Key, bucket_count: Size) -> Size {
  mixed = (key.low *% 0x9e37_79b9_7f4a_7c15).swap_bytes() +% key.high
  Size((mixed *% 0xd6e8_feb8_6659_fd93).mul_high(u64(bucket_count)))
}

// Returns the bucket that has the key's entry, or else an empty one for it.
inline fn find_bucket(buckets: [u32], entries: [Entry], key: Key) -> Size {
  var bucket = home_bucket(key, buckets.size)
  while entries[buckets[bucket]].key != key and buckets[bucket] != 0 {
    bucket = (bucket + 1) & (buckets.size - 1)
  }

  bucket
}

simd fn Holders.find_entries(edit self, tokens: [Token], edit found: [u32]) {
  require found.size == tokens.size

  edit buckets = @buckets[..]
  for at, token in tokens {
    edit entry = buckets[find_bucket(buckets, @entries, token.key)]
    if entry == 0 {
      entry = u32(@entries.size)
      @entries.push(Entry { key: token.key })
    }

    found[at] = entry
  }
}

// Replaces each token's entry by its code, with no branch on its action. Stops at a mistake, or at
// a request whose pool has no spare slot, and returns how many it has done.
simd fn Holders.assign_slots(edit self, tokens: [Token], edit codes: [u32]) -> Size {
  require codes.size == tokens.size

  edit entries = @entries[..]
  edit first_spares = @first_spares[..]
  edit next_spares = @next_spares[..]
  for at, token in tokens {
    edit entry = entries[codes[at]]
    if_request = token.released -% 1
    held = entry.slot
    edit first_spare = first_spares[(entry.pool & ~if_request) | token.pool]
    spare = first_spare
    slot = (spare & if_request) | held
    if slot == 0 or held & if_request != 0 { return at }

    first_spare = (next_spares[spare] & if_request) | held
    next_spares[held] = spare
    (entry.slot, entry.pool) = (spare & if_request, token.pool)
    codes[at] = Code(2 * (Int(slot) - 1) + token.released)
  }

  tokens.size
}

// Drops the freed ids, and leaves room for at least `more` new ones.
fn Holders.rebuild(edit self, more: Size) {
  @entries.retain(entry => entry.slot != 0 or entry == no_entry)
  var size = @buckets.size
  while size < (@entries.size * 3 / 2 + more) * buckets_per_entry { size *= 2 }
  @buckets.clear()
  @buckets.grow_to(size, 0)
  for at in 1..@entries.size {
    @buckets[find_bucket(@buckets, @entries, @entries[at].key)] = u32(at)
  }
}
