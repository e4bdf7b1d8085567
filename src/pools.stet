// Fixed pools of blocks, with a free list each, where a request borrows from a larger pool when its
// own is empty. A block is only a number, since no trace reads or writes its bytes.
import ./sizes { Count }

// Stands for a request for as long as it holds a block.
pub type Slot = u32

pub type Pools {
  pub readonly counts: List<Count>,
  pub readonly free_lists: List<List<u32>>,  // the numbers of each pool's free blocks
  pub readonly sources: List<Size?>,         // the pool of each slot's block, if it holds one
  pub readonly blocks: List<u32>,            // that block's number in its pool
}
  claim @free_lists.size == @counts.size and @blocks.size == @sources.size

  // No block is lost or made up.
  claim every pool, count in @counts { @free_lists[pool].size + in_use(@sources, pool) == count }
  claim every pool, count in @counts {
    every block in @free_lists[pool] { block < count }
  }
  claim every slot, source in @sources {
    if source is some(pool) { pool < @counts.size and @blocks[slot] < @counts[pool] }
  }

  // A block that's held isn't free, and has only one holder.
  claim every slot, source in @sources {
    if source is some(pool) {
      pool < @counts.size and not @free_lists[pool].has(@blocks[slot])
    }
  }
  claim every slot, source in @sources {
    every other in 0..slot {
      source is none or source != @sources[other] or @blocks[slot] != @blocks[other]
    }
  }

  // No block is on a free list twice.
  claim every free_list in @free_lists {
    every at, block in free_list {
      every other in 0..at { block != free_list[other] }
    }
  }

// How many of a pool's blocks are held.
pub spec fn in_use(sources: [Size?], pool: Int) -> Int {
  sources.count(source => source is some(held) and held == pool)
}

pub fn Pools.new(counts: [Count], slot_count: Size) -> Pools {
  claim result.counts == counts
  claim result.sources.size == slot_count and every source in result.sources { source is none }

  Pools {
    counts,
    free_lists: counts.map(count => List.filled_by(count, block => u32(block))),
    sources: List.filled(slot_count, none),
    blocks: List.filled(slot_count, 0),
  }
}

// Gives the slot a block from the proper pool, or else from the next larger pool that has one free.
// Returns false if the request is refused.
pub fn Pools.acquire(edit self, slot: Slot, proper: Size) -> Bool {
  require slot < @sources.size, @sources[slot] is none
  claim @counts == old @counts and @blocks == (old @blocks).with_item_at(slot, @blocks[slot])
  claim if result {
    @sources[slot] is some(source)
      and source >= proper
      and (every pool in proper..source { (old @free_lists)[pool].is_empty() })
      and (old @free_lists)[source].has(@blocks[slot])
      and @sources == (old @sources).with_item_at(slot, source)
  } else {
    self == old self and every pool in proper..@counts.size { @free_lists[pool].is_empty() }
  }

  for pool in proper..@free_lists.size {
    if @free_lists[pool].pop() is some(block) {
      @sources[slot] = pool
      @blocks[slot] = block
      return true
    }
  }

  false
}

// Returns the slot's block to the pool that it came from.
pub fn Pools.release(edit self, slot: Slot) {
  require slot < @sources.size
  claim @counts == old @counts and @blocks == old @blocks
  claim @sources == (old @sources).with_item_at(slot, none)
  claim (old @sources)[slot] is some(pool) and @free_lists[pool].has((old @blocks)[slot])

  pool = @sources[slot].take() else panic("only a slot that holds a block is released")
  @free_lists[pool].push(@blocks[slot])
}
