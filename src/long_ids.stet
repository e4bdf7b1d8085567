// Gives keys to the ids that are too long to be their own.
import ./tokens { Key, is_short_id, short_key }

// The long ids that hold a block. Each is given the next number as its key.
pub type LongIds {
  pub readonly keys: Map<List<u8>, Key> = Map(),
  pub readonly next_number: u64 = 1,
}

pub fn LongIds.new() -> LongIds { LongIds {} }

// Returns the key of any id. As in a line, an alloc has a pool and a free has none.
pub inline fn LongIds.key_of(edit self, id: [u8], pool: u32?) -> Key {
  claim is_looked_up(result, id, pool.map(proper => Size(proper)), old self, self)

  if short_key(id) is some(key) { return key }
  if pool is none { @release(id) } else { @hold(id) }
}

inline fn LongIds.hold(edit self, id: [u8]) -> Key {
  new_key = @new_key()
  @keys.get_or_insert(id, new_key)
}

inline fn LongIds.release(edit self, id: [u8]) -> Key {
  new_key = @new_key()
  @keys.swap_remove(id) else new_key
}

// No short id starts with a zero.
inline fn LongIds.new_key(edit self) -> Key {
  @next_number += 1
  Key { low: 0, high: @next_number - 1 }
}

pub spec fn is_looked_up(key: Key, id: [u8], pool: Size?, before: LongIds, after: LongIds) -> Bool {
  if is_short_id(id) { return key.spells(id) and identical(after, before) }
  key == (before.keys.get(id) else Key { low: 0, high: before.next_number })
    and after.next_number > before.next_number
    and after.keys.get(id) == (if pool is none { none } else { some(key) })
    and every other: List<u8> {
      other == id or after.keys.get(other) == before.keys.get(other)
    }
}
