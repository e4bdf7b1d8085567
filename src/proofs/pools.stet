part of pools

proof fn start_sound(blocks: Blocks, proper_pools: [u32]) {
  require blocks.is_laid_out(), blocks.slot_count() == proper_pools.size
  require every slot, own in proper_pools {
    pool_of(blocks.tickets[2 * slot]) == own and blocks.block_of(slot) == no_block
  }

  require every pool, bottom in blocks.bottoms {
    blocks.tops[pool] == bottom + blocks.counts[pool]
      and every place in Int(bottom)..blocks.tops[pool] {
        is_block(blocks.stacks[place], pool, place - bottom)
      }
  }

  claim blocks.is_sound() and blocks.state() == State.all_free(blocks.counts, proper_pools)

  state = blocks.state()
  prove every pool in 0..blocks.counts.size { state.in_use(pool) == 0 }
}

proof fn release_is_sound(before: Blocks, after: Blocks, code: Code, pool: Int) {
  spec block = before.block_of(slot_of(code))

  require before.is_sound(), is_release(code), block != no_block, pool == pool_of(block)
  require pool < before.tops.size, code < before.tickets.size
  require after.counts == before.counts, after.bottoms == before.bottoms
  require after.tops == before.tops.with_item_at(pool, before.tops[pool] + 1)
  require after.stacks == before.stacks.with_item_at(before.tops[pool], block)
  require after.tickets == before.tickets.with_item_at(code, no_block)

  claim after.follow(before, code)

  prove every slot in 0..before.slot_count() {
    after.block_of(slot) == if slot == slot_of(code) { no_block } else { before.block_of(slot) }
  }

  prove after.state() == before.state().after_event(code)
  none_is_lost(before.state(), code)
  prove after.state().free[pool] + after.state().in_use(pool) == after.counts[pool]
  prove after.are_real()
  prove after.are_in_one_place()
}

proof fn request_is_sound(before: Blocks, after: Blocks, code: Code, pool: Int) {
  require before.is_sound(), not is_release(code), code + 1 < before.tickets.size
  require before.block_of(slot_of(code)) == no_block
  require pool_of(before.tickets[code]) <= pool < before.tops.size,
    before.tops[pool] > before.bottoms[pool]
  require every empty in pool_of(before.tickets[code])..pool {
    before.tops[empty] == before.bottoms[empty]
  }

  require after.counts == before.counts, after.bottoms == before.bottoms
  require after.tops == before.tops.with_item_at(pool, before.tops[pool] - 1)
  require after.stacks.size == before.stacks.size
  require every place, block in after.stacks {
    place == before.tops[pool] or block == before.stacks[place]
  }

  require after.tickets
    == before.tickets.with_item_at(code + 1, before.stacks[before.tops[pool] - 1])
  claim after.follow(before, code)

  block = before.stacks[before.tops[pool] - 1]
  prove before.has(block) and pool_of(block) == pool
  prove every slot in 0..before.slot_count() {
    after.block_of(slot) == if slot == slot_of(code) { block } else { before.block_of(slot) }
  }

  prove before.state().free[pool] > 0
  prove next_free(before.state().free, pool_of(before.tickets[code])) == pool
  prove after.state() == before.state().after_event(code)
  none_is_lost(before.state(), code)
  prove after.are_real()
  prove after.are_in_one_place()
}

fn lists_actions(table: Actions) -> Bool {
  every kind in 0..2 * mask_size { lists_action(table, kind) }
}

fn lists_action(table: Actions, kind: Size) -> Bool {
  require kind < 2 * mask_size

  table.may_serve[kind] == (if kind % 2 == 0 { u64.max_value() <<% (kind / 2) } else { 0 })
    and table.must_serve[kind] == (if kind % 2 == 0 { 0 } else { u64(1) <<% (kind / 2) })
    and table.steps[kind] == if kind % 2 == 0 { -(1 << 32) - 1 } else { (1 << 32) + 1 }
}

const actions_are_right = lists_actions(actions)

proof fn action_is_right(kind: u32) {
  require kind < 2 * mask_size
  claim lists_action(actions, kind)

  prove actions_are_right
  prove lists_actions(actions)
}

proof fn choices_are_right(stocked: u64, kind: u32) {
  require kind < 2 * mask_size
  claim every pool in 0..64 {
    has_bit((stocked & actions.may_serve[kind]) | actions.must_serve[kind], pool)
      == if kind % 2 == 0 { pool >= kind / 2 and has_bit(stocked, pool) } else { pool == kind / 2 }
  }
}

proof fn lowest_bit(mask: u64, first: Int) {
  require 0 <= first < 64,
    has_bit(mask, first),
    every bit in 0..64 { bit >= first or not has_bit(mask, bit) }
  claim mask & (0 -% mask) == u64(1) <<% first by bits
}

proof fn scarce_after(scarce: u64, pool: Int, level: Int) {
  spec chosen = u64(1) <<% pool

  require 0 <= pool < 64, Int.min_value() <= level <= Int.max_value()

  claim every bit in 0..64 {
    has_bit((scarce & ~chosen) | (chosen & u64.wrap(level >> 63)), bit)
      == if bit == pool { level < 0 } else { has_bit(scarce, bit) }
  } by bits
}

spec fn is_block(ticket: Ticket, pool: Int, number: Int) -> Bool {
  ticket % 2 == 1 and pool_of(ticket) == pool and number_of(ticket) == number
}

// These are the blocks after an event that the rule serves.
spec fn Blocks.follow(self, before: Blocks, code: Code) -> Bool {
  @is_sound()
    and @state() == before.state().after_event(code)
    and @counts == before.counts
    and @tickets.size == before.tickets.size
    and every slot in 0..@slot_count() {
      slot == slot_of(code) or @block_of(slot) == before.block_of(slot)
    }
}

// A pool's level and its two bits say what's on its stack.
spec fn mirrors(
  levels: [Int; mask_size],
  stocked: u64,
  scarce: u64,
  blocks: Blocks,
  pool: Int,
) -> Bool {
  require 0 <= pool < mask_size, blocks.bottoms.size == blocks.tops.size

  if pool >= blocks.tops.size { return not has_bit(stocked, pool) }
  free = blocks.tops[pool] - blocks.bottoms[pool]
  levels[pool] == (free - 2) * (1 << 32) + blocks.tops[pool]
    and has_bit(stocked, pool) == (free > 0)
    and has_bit(scarce, pool) == (free < 2)
}

spec fn Blocks.are_kept_in(self, tickets: [Ticket], stacks: [Ticket]) -> Bool {
  @is_sound() and @tops.size <= mask_size and @tickets == tickets and @stacks == stacks
}
