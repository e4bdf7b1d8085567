// Keeps track of which ids hold a block, and gives each request a slot.
part proofs/holders

import ./codes { Code, slot_of }
import ./ledger { Ledger, are_codes_of }
import ./tokens { Key, RunSize, Tokens, run_size }

// Slots and entries are counted from 1 here, so that 0 can stand for none. A freed id's pool is 0.
data Entry { key: Key, slot: u32 = 0, pool: u32 = 0 }

// No id has this key.
const no_entry = Entry { key: Key { low: 0, high: 0 } }

// The table is kept this sparse so that a lookup seldom needs a second look, which is mispredicted.
const buckets_per_entry = 8

// A freed id keeps its entry until the table fills up, since it's likely to be used again.
pub type Holders {
  buckets: List<u32> = List.filled(64, 0),
  entries: List<Entry> = [no_entry],
  first_spares: List<u32>,  // each pool's chain of freed slots
  next_spares: List<u32> = [0],
  pub readonly proper_pools: List<u32> = [],  // for each slot, counted from 0
  pub readonly history: ProofOnly<History> = proof_only(History {}),
}
  claim is_index(@buckets, @entries, @entries.size) and have_distinct_keys(@entries)
  claim are_spares(@first_spares, @next_spares, @proper_pools)
  claim @history.is_kept_in(@entries, @proper_pools)

// The tokens so far, and the codes that they were given.
pub spec data History { ledger: Ledger<Key> = Ledger<Key> {}, codes: List<Code> = [] }

pub fn Holders.new(pool_count: Size) -> Holders {
  Holders { first_spares: List.filled(pool_count, 0) }
}

pub spec fn after_tokens(start: Ledger<Key>, tokens: Tokens, count: Int) -> Ledger<Key> {
  decreases count

  if not (0 < count <= run_size) { return start }
  after_tokens(start, tokens, count - 1).after(tokens.key(count - 1), tokens.pool(count - 1))
}

// The first `count` tokens have been accepted since then, and given these codes.
pub spec fn History.follows(
  self,
  before: History,
  tokens: Tokens,
  codes: [Code],
  count: Int,
) -> Bool {
  0 <= count <= min(tokens.count, codes.size)
    and identical(@ledger, after_tokens(before.ledger, tokens, count))
    and @codes == before.codes + codes[..count]
    and every at in 0..count {
      after_tokens(before.ledger, tokens, at).accepts(tokens.key(at), tokens.pool(at))
    }
}

pub spec fn are_valid(tokens: Tokens) -> Bool {
  every at in 0..tokens.count { tokens.is_valid(at) and tokens.key(at) != no_entry.key }
}

// Turns tokens into codes. Returns the position of the first mistake: a request by an id that
// holds a block, or a release by one that doesn't.
pub fn Holders.resolve(edit self, tokens: Tokens, edit codes: [Code; run_size]) -> Size? {
  proved require are_valid(tokens)
  claim @history.follows(old @history, tokens, codes, result else tokens.count)
  claim if result is some(at) {
    at < tokens.count and not @history.ledger.accepts(tokens.key(at), tokens.pool(at))
  }

  spec before = @history
  if (@entries.size + tokens.count) * buckets_per_entry > @buckets.size { @rebuild(tokens.count) }
  find_home_buckets(tokens, @buckets.size, edit codes)
  for home in codes[..tokens.count] { @entries.prefetch(@buckets[home]) }
  var at = @resolve_usual(tokens, 0, edit codes, proof_only(before))
  while at < tokens.count {
    bucket = @find_or_add(tokens.key(at))
    is_held = @entries[@buckets[bucket]].slot != 0
    if is_held != (tokens.released[at] == 1) { return at }
    if not is_held and @first_spares[tokens.pools[at]] == 0 { @add_slot(tokens.pools[at]) }
    codes[at] = u32(bucket)
    at = @resolve_usual(tokens, at, edit codes, proof_only(before))
  }

  none
}

// Returns the bucket that has the key's entry.
inline fn Holders.find_or_add(edit self, key: Key) -> Size {
  proved require key != no_entry.key
  claim result < @buckets.size and @entries[@buckets[result]].key == key

  bucket = find_bucket(@buckets, @entries, key)
  if @buckets[bucket] == 0 {
    @buckets[bucket] = u32(@entries.size)
    @entries.push(Entry { key })
  }

  bucket
}

fn Holders.add_slot(edit self, pool: u32) {
  @first_spares[pool] = u32(@next_spares.size)
  @next_spares.push(0)
  @proper_pools.push(pool)
}

inline fn home_bucket(key: Key, bucket_count: Size) -> u32 {
  mixed = (key.low *% 0x9e37_79b9_7f4a_7c15).rotate_left(32) +% key.high
  u32.wrap((mixed *% 0xd6e8_feb8_6659_fd93) >> ((64 - bucket_count.trailing_zeros()) & 63))
}

simd fn find_home_buckets(tokens: Tokens, bucket_count: Size, edit homes: [u32; run_size]) {
  for at in 0..tokens.count { homes[at] = home_bucket(tokens.key(at), bucket_count) }
}

// Returns the bucket that has the key's entry, or else an empty one for it.
inline fn find_bucket(buckets: [u32], entries: [Entry], key: Key) -> Size {
  claim result < buckets.size and passes_others(buckets, entries, key, result)
  claim buckets[result] == 0 or entries.get(buckets[result])?.key == key

  var bucket = Size(home_bucket(key, buckets.size))
  while buckets[bucket] != 0 and entries[buckets[bucket]].key != key {
    bucket = if bucket + 1 == buckets.size { 0 } else { bucket + 1 }
  }

  bucket
}

// Replaces each token's bucket by its code, with no branch on its action. Returns where it stopped,
// which is early for a mistake, an id that isn't in that bucket or a pool that has no spare slot.
simd fn Holders.resolve_usual(
  edit self,
  tokens: Tokens,
  from: RunSize,
  edit codes: [u32; run_size],
  before: ProofOnly<History>,
) -> RunSize {
  proved require are_valid(tokens), @history.follows(before, tokens, codes, from)
  claim @history.follows(before, tokens, codes, result)

  buckets = @buckets[..]
  edit entries = @entries[..]
  edit first_spares = @first_spares[..]
  edit next_spares = @next_spares[..]
  for at in from..tokens.count {
    index = buckets[codes[at]]
    if entries[index].key != tokens.key(at) { return at }

    spec earlier = entries
    code = swap_slot(
      edit entries[index],
      tokens,
      at,
      edit first_spares,
      edit next_spares,
      proof_only(@proper_pools),
    ) else return at
    codes[at] = code
    proof history_is_kept(@history, earlier, entries, index, tokens.pool(at), code, @proper_pools)
    @history = proof_only(@history.after(tokens.key(at), tokens.pool(at), code))
  }

  tokens.count
}

// A request takes its pool's first spare slot, and a release puts its own there.
inline fn swap_slot(
  edit entry: Entry,
  tokens: Tokens,
  at: Size,
  edit first_spares: [u32],
  edit next_spares: [u32],
  proper_pools: ProofOnly<List<u32>>,
) -> Code? {
  proved require at < run_size, tokens.is_valid(at), entry.has_own_pool(proper_pools)
  proved require are_spares(first_spares, next_spares, proper_pools)
  claim are_spares(first_spares, next_spares, proper_pools)
  claim match result {
    some(code) => entry.follows(old entry, tokens.pool(at), code, proper_pools)
    none => entry == old entry
  }

  if_request = u32.wrap(tokens.released[at]) -% 1
  (held, pool) = (entry.slot, tokens.pools[at])
  if held & if_request != 0 { return none }
  edit first_spare = first_spares[entry.pool | pool]
  spare = first_spare
  slot = (spare & if_request) | held
  if slot == 0 { return none }

  first_spare = (next_spares[spare] & if_request) | held
  next_spares[held] = spare
  (entry.slot, entry.pool) = (spare & if_request, pool)
  Code(2 * Int(slot) - 1) +% if_request
}

// Drops the freed ids, and leaves room for at least `more` new ones.
fn Holders.rebuild(edit self, more: Size) {
  proof dropping_keeps_the_held(@entries)
  @entries.retain(entry => entry.is_needed())
  var size = @buckets.size
  while size < (@entries.size * 3 / 2 + more) * buckets_per_entry { size *= 2 }
  @buckets.clear()
  @buckets.grow_to(size, 0)
  for at in 1..@entries.size {
    invariant is_index(@buckets, @entries, at)

    (bucket, index) = (find_bucket(@buckets, @entries, @entries[at].key), u32(at))
    proof entry_is_indexed(@buckets, @entries, index, bucket)
    @buckets[bucket] = index
  }
}

inline fn Entry.is_needed(self) -> Bool { @slot != 0 or @key == no_entry.key }
