// Fixed pools of blocks, with a free list each, where a request borrows from a larger pool when its
// own is empty. A block is only a number, since no trace reads or writes its bytes.
import masks
import ./codes { Code, Slot, slot_of }
import ./sizes { Count }

// Blocks are numbered from 1, through all the pools. This marks the bottom of a free list.
const no_block = 0

// How many pools a borrower looks at in one step.
const window = 16

pub type Pools {
  // The free lists are stacks, which lie one after another. Each runs from its bottom to its top,
  // and both lists of those are padded with a window of empty pools.
  stacks: List<u32>,
  bottoms: List<u32>,
  tops: List<u32>,
  // For each code, the pool that it goes to: a request's proper pool, or where a release's block
  // came from.
  targets: List<u32>,
  blocks: List<u32>,  // the block that each slot holds, or `no_block`
  watched_pool: Int,
}
  // No block is lost, made up or in two places, and each is counted to the pool that it belongs to.
  tested claim is_sound(self)

// The positions are in the events that were run. `missed_at` is the last request that looked in the
// watched pool in vain.
pub data Outcome { refused_at: Size?, missed_at: Size? }

// `proper_pools` has one for each slot.
pub simd fn Pools.new(counts: [Count], proper_pools: [u32], watched_pool: Size? = none) -> Pools {
  var bottoms = List.filled(counts.size + window, u32(0)), tops = copy bottoms, size: u32 = 0
  for pool, count in counts {
    (bottoms[pool], tops[pool]) = (size, size + count)
    size += count + 2  // `run` may write just above a full stack.
  }

  var stacks = List.filled_by(size, at => u32(at))
  for bottom in bottoms { stacks[bottom] = no_block }
  var targets = List.filled(2 * proper_pools.size, u32(0))
  for slot, pool in proper_pools { (targets[2 * slot], targets[2 * slot + 1]) = (pool, pool) }
  blocks = List.filled(proper_pools.size, u32(no_block))
  Pools { stacks, bottoms, tops, targets, blocks, watched_pool: watched_pool else -1 }
}

pub fn Pools.free_count(self, pool: Size) -> Count { @tops[pool] - @bottoms[pool] }

// The pools from this one upward have no free block.
pub fn Pools.empty_from(self) -> Size {
  var pool = @tops.size
  while pool > 0 and @free_count(pool - 1) == 0 { pool -= 1 }
  pool
}

// Counts the slots in a range that hold a borrowed block.
pub simd fn Pools.borrower_count(self, first: Slot, end: Slot) -> Count {
  var count: Count = 0
  targets = @targets[2 * Int(first)..2 * Int(end)]
  for at, block in @blocks[first..end] {
    count += Count((block != no_block) & (targets[2 * at] != targets[2 * at + 1]))
  }

  count
}

// Serves the events until one is refused.
//
// Requests and releases come in no order that a processor could predict, so both take the same
// path: a slot's block is put above the stack, and the top then moves up or down.
pub simd fn Pools.run(edit self, events: [Code]) -> Outcome {
  edit stacks = @stacks[..]
  edit tops = @tops[..]
  edit blocks = @blocks[..]
  edit targets = @targets[..2 * blocks.size]
  var missed_at = -1
  for at, code in events {
    slot = slot_of(code)
    released = code & 1
    var pool = Int(targets[code]), top = Int(tops[pool])
    if stacks[top] | released == no_block {
      proper = pool
      pool = next_with_free_block(tops, @bottoms, proper)
      if (proper <= @watched_pool) & (@watched_pool < pool) { missed_at = at }
      if pool >= tops.size - window {
        return Outcome { refused_at: at, missed_at: Size.of(missed_at) }
      }

      top = tops[pool]
    }

    stacks[top + 1] = blocks[slot]
    blocks[slot] = stacks[top] & (released -% 1)
    tops[pool] = u32(top + 2 * Int(released) - 1)
    targets[2 * Int(slot) + 1] = u32(pool)
  }

  Outcome { refused_at: none, missed_at: Size.of(missed_at) }
}

// Returns a number past the last pool if there's none.
inline fn next_with_free_block(tops: [u32], bottoms: [u32], proper: Size) -> Size {
  var first: Size = proper + 1
  while first + window <= tops.size {
    (near_tops, near_bottoms) = (tops[first..first + window], bottoms[first..first + window])
    has_block = masks.bitmask_x16(pool => near_tops[pool] != near_bottoms[pool])
    if has_block != 0 { return first + has_block.trailing_zeros() }
    first += window
  }

  first
}

spec fn is_sound(pools: Pools) -> Bool {
  pool_count = pools.tops.size - window
  if pool_count < 1 or pools.bottoms.size != pools.tops.size { return false }
  if pools.targets.size != 2 * pools.blocks.size { return false }
  for pool in 0..pool_count {
    (bottom, top) = (Int(pools.bottoms[pool]), Int(pools.tops[pool]))
    end = if pool + 1 < pool_count { Int(pools.bottoms[pool + 1]) } else { pools.stacks.size }
    if not (bottom <= top < end <= pools.stacks.size) or pools.stacks[bottom] != no_block {
      return false
    }

    var found = pools.stacks[bottom + 1..top + 1].map(block => Int(block))
    for slot, block in pools.blocks {
      if block != no_block and pools.targets[2 * slot + 1] == pool { found.push(block) }
    }

    if found.sorted() != range_list(bottom + 1, end - 1) { return false }
  }

  true
}
