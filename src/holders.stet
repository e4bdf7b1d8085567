// Keeps track of which ids hold a block, and gives each request a slot.
import ./codes { Code }
import ./tokens { Key, RunSize, Tokens, run_size }

// Slots and entries are counted from 1 here, so that 0 can stand for none. A freed id's pool is 0.
data Entry { key: Key, slot: u32 = 0, pool: u32 = 0 }

// No id has this key.
const no_entry = Entry { key: Key { low: 0, high: 0 } }

// The table is kept this sparse so that a lookup seldom needs a second look, which is mispredicted.
const buckets_per_entry = 8

// A freed id keeps its entry until the table fills up, since it's likely to be used again.
pub type Holders {
  buckets: List<u32> = List.filled(64, 0),
  entries: List<Entry> = [no_entry],
  first_spares: List<u32>,  // each pool's chain of freed slots
  next_spares: List<u32> = [0],
  pub readonly proper_pools: List<u32> = [],  // for each slot, counted from 0
}

pub fn Holders.new(pool_count: Size) -> Holders {
  Holders { first_spares: List.filled(pool_count, 0) }
}

// Turns tokens into codes. Returns the position of the first mistake: a request by an id that
// holds a block, or a release by one that doesn't.
pub fn Holders.resolve(edit self, tokens: Tokens, edit codes: [Code; run_size]) -> Size? {
  if (@entries.size + tokens.count) * buckets_per_entry > @buckets.size { @rebuild(tokens.count) }
  find_home_buckets(tokens, @buckets.size, edit codes)
  for home in codes[..tokens.count] { @entries.prefetch(@buckets[home]) }
  var at: RunSize = 0
  loop {
    at = @resolve_usual(tokens, at, edit codes)
    if at == tokens.count { return none }

    bucket = @find_bucket(tokens.key(at), codes[at])
    codes[at] = u32(bucket)
    if @buckets[bucket] == 0 {
      @buckets[bucket] = u32(@entries.size)
      @entries.push(Entry { key: tokens.key(at) })
    }

    is_held = @entries[@buckets[bucket]].slot != 0
    if is_held != (tokens.released[at] == 1) { return at }
    if not is_held and @first_spares[tokens.pools[at]] == 0 { @add_slot(tokens.pools[at]) }
  }
}

fn Holders.add_slot(edit self, pool: u32) {
  @first_spares[pool] = u32(@next_spares.size)
  @next_spares.push(0)
  @proper_pools.push(pool)
}

inline fn home_bucket(key: Key, bucket_count: Size) -> u32 {
  mixed = (key.low *% 0x9e37_79b9_7f4a_7c15).rotate_left(32) +% key.high
  u32.wrap((mixed *% 0xd6e8_feb8_6659_fd93) >> ((64 - bucket_count.trailing_zeros()) & 63))
}

simd fn find_home_buckets(tokens: Tokens, bucket_count: Size, edit homes: [u32; run_size]) {
  for at in 0..tokens.count { homes[at] = home_bucket(tokens.key(at), bucket_count) }
}

// Returns the bucket that has the key's entry, or else an empty one for it.
inline fn Holders.find_bucket(self, key: Key, home: u32) -> Size {
  var bucket = Size(home)
  while @buckets[bucket] != 0 and @entries[@buckets[bucket]].key != key {
    bucket = (bucket + 1) & (@buckets.size - 1)
  }

  bucket
}

// Replaces each token's bucket by its code, with no branch on its action. Returns where it stopped,
// which is early for a mistake, an id that isn't in that bucket or a pool that has no spare slot.
simd fn Holders.resolve_usual(
  edit self,
  tokens: Tokens,
  from: RunSize,
  edit codes: [u32; run_size],
) -> RunSize {
  buckets = @buckets[..]
  edit entries = @entries[..]
  edit first_spares = @first_spares[..]
  edit next_spares = @next_spares[..]
  for at in from..tokens.count {
    edit entry = entries[buckets[codes[at]]]
    if entry.key != tokens.key(at) { return at }

    if_request = u32.wrap(tokens.released[at]) -% 1
    (held, pool) = (entry.slot, tokens.pools[at])
    if held & if_request != 0 { return at }
    edit first_spare = first_spares[entry.pool | pool]
    spare = first_spare
    slot = (spare & if_request) | held
    if slot == 0 { return at }

    first_spare = (next_spares[spare] & if_request) | held
    next_spares[held] = spare
    (entry.slot, entry.pool) = (spare & if_request, pool)
    codes[at] = Code(2 * Int(slot) - 1) +% if_request
  }

  tokens.count
}

// Drops the freed ids, and leaves room for at least `more` new ones.
fn Holders.rebuild(edit self, more: Size) {
  @entries.retain(entry => entry.slot != 0 or entry == no_entry)
  var size = @buckets.size
  while size < (@entries.size * 3 / 2 + more) * buckets_per_entry { size *= 2 }
  @buckets.clear()
  @buckets.grow_to(size, 0)
  for at in 1..@entries.size {
    key = @entries[at].key
    @buckets[@find_bucket(key, home_bucket(key, size))] = u32(at)
  }
}
