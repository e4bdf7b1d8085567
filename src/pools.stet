// Fixed pools of blocks, with a free list each, where a request borrows from a larger pool when its
// own is empty. A block is only a number, since no sequence reads or writes its bytes.
part proofs/pools

import masks
import ./codes { Code, Slot, is_release, slot_of }
import ./demand { are_grouped }
import ./rule { State, holders_between, just, next_free, none_is_lost, nowhere }
import ./sizes { Count }

// What an event hands in. Its low half is twice a pool, plus 1 for a release. A request names its
// proper pool. A release is a block itself, and has that block's number in its high half.
type Ticket = u64

// In place of a block, for a slot that holds none.
const no_block: Ticket = 0

inline fn request_ticket(pool: Size) -> Ticket { u64(2 * pool) }

inline fn block_ticket(pool: Size, number: Count) -> Ticket {
  claim if pool < 1 << 31 { is_block(result, pool, number) }

  (u64(number) << 32) | u64(2 * pool + 1)
}

inline fn pool_of(ticket: Ticket) -> Size { u32.wrap(ticket) >> 1 }

spec fn number_of(block: Ticket) -> Int { block >> 32 }

pub type Pools {
  // The free lists are stacks, which lie one after another, with a spare place on each side. A
  // pool's free blocks are those from its bottom up to its top.
  stacks: List<Ticket>,
  bottoms: List<u32>,
  tops: List<u32>,
  tickets: List<Ticket>,  // for each code
  counts: ProofOnly<List<Count>>,
}
  // No block is lost, made up, in two places or on another pool's free list.
  claim @blocks().is_sound()

// Where every block is.
spec data Blocks {
  counts: List<Count>,
  stacks: List<Ticket>,
  bottoms: List<u32>,
  tops: List<u32>,
  tickets: List<Ticket>,
}

spec fn Pools.blocks(self) -> Blocks {
  Blocks { counts: @counts, stacks: @stacks, bottoms: @bottoms, tops: @tops, tickets: @tickets }
}

pub spec fn Pools.state(self) -> State { @blocks().state() }

spec fn Blocks.slot_count(self) -> Int { @tickets.size / 2 }

spec fn Blocks.block_of(self, slot: Int) -> Ticket { @tickets.get(2 * slot + 1) else no_block }

spec fn Blocks.state(self) -> State {
  opaque

  claim result.proper_pools.size == @slot_count() and result.sources.size == @slot_count()
  claim result.free.size == @tops.size and not result.has_refused
  claim every slot, own in result.proper_pools { own == pool_of(@tickets[2 * slot]) }
  claim every slot, source in result.sources { source == source_of(@block_of(slot)) }
  claim every pool, free in result.free { free == @tops[pool] - (@bottoms.get(pool) else 0) }

  slots = range_list(0, @slot_count())
  State {
    proper_pools: slots.map(slot => u32(pool_of(@tickets[2 * slot]))),
    sources: slots.map(slot => source_of(@block_of(slot))),
    free: range_list(0, @tops.size).map(pool => Int(@tops[pool]) - (@bottoms.get(pool) else 0)),
  }
}

spec fn source_of(block: Ticket) -> Int {
  if block == no_block { nowhere } else { pool_of(block) }
}

spec fn Blocks.is_sound(self) -> Bool {
  @is_laid_out() and @are_real() and @are_in_one_place() and @are_all_there()
}

// Each stack has room for all of its pool's blocks, and each request's ticket names a pool.
spec fn Blocks.is_laid_out(self) -> Bool {
  @bottoms.size == @counts.size
    and @tops.size == @counts.size
    and @tickets.size % 2 == 0
    and (every pool, bottom in @bottoms {
      0 < bottom <= @tops[pool] <= bottom + @counts[pool] < @stacks.size
        and every smaller in 0..pool { @bottoms[smaller] + @counts[smaller] < bottom }
    })
    and @stacks.size <= u32.max_value()
    and every slot in 0..@slot_count() {
      @tickets[2 * slot] % 2 == 0 and pool_of(@tickets[2 * slot]) < @counts.size
    }
}

spec fn Blocks.has(self, block: Ticket) -> Bool {
  block % 2 == 1 and pool_of(block) < @counts.size and number_of(block) < @counts[pool_of(block)]
}

// No block is made up, and a free one is on its own pool's stack.
spec fn Blocks.are_real(self) -> Bool {
  require @is_laid_out()

  (every slot in 0..@slot_count() { @block_of(slot) == no_block or @has(@block_of(slot)) })
    and every pool, bottom in @bottoms {
      every place in Int(bottom)..@tops[pool] {
        @has(@stacks[place]) and pool_of(@stacks[place]) == pool
      }
    }
}

// No block has two holders, is both held and free, or is free twice over.
spec fn Blocks.are_in_one_place(self) -> Bool {
  require @is_laid_out()

  (every slot in 0..@slot_count() {
    every other in 0..slot {
      @block_of(slot) == no_block or @block_of(slot) != @block_of(other)
    }
  })
    and every pool, bottom in @bottoms {
      every place in Int(bottom)..@tops[pool] {
        (every slot in 0..@slot_count() { @block_of(slot) != @stacks[place] })
          and every lower in Int(bottom)..place { @stacks[lower] != @stacks[place] }
      }
    }
}

// No block is lost.
spec fn Blocks.are_all_there(self) -> Bool {
  require @is_laid_out()

  every pool, count in @counts { @state().free[pool] + @state().in_use(pool) == count }
}

// Each pool's own slots start at its entry in `first_slots`, and end at the next.
pub simd fn Pools.new(
  counts: [Count],
  first_slots: [Slot],
  proper_pools: ProofOnly<List<u32>>,
) -> Pools {
  require 0 < counts.size <= 1 << 31, first_slots.size == counts.size + 1
  proved require are_grouped(proper_pools, first_slots)
  claim result.state() == State.all_free(counts, proper_pools)

  var bottoms = List<u32>(), tops = List<u32>(), size: u32 = 1
  var stacks = List.filled(1 + counts.sum(count => Int(count) + 1), no_block)
  for pool, count in counts {
    invariant bottoms.size == pool and tops.size == pool
    invariant size == 1 + counts[..pool].sum(earlier => Int(earlier) + 1)
    invariant every done, bottom in bottoms {
      0 < bottom
        and tops[done] == bottom + counts[done]
        and tops[done] < size
        and tops[done] <= stacks.size
        and (every smaller in 0..done { tops[smaller] < bottom })
        and every place in Int(bottom)..tops[done] { is_block(stacks[place], done, place - bottom) }
    }

    bottoms.push(size)
    tops.push(size + count)
    fill_stack(edit stacks[size..size + count], pool)
    size += count + 1
  }

  tickets = request_tickets(first_slots, proper_pools)
  proof start_sound(Blocks { counts, stacks, bottoms, tops, tickets }, proper_pools)
  Pools { stacks, bottoms, tops, tickets, counts: proof_only(counts) }
}

inline fn fill_stack(edit stack: [Ticket], pool: Size) {
  proved require pool < 1 << 31
  claim every number, block in stack { is_block(block, pool, number) }

  for number, edit place in stack { place = block_ticket(pool, Count(number)) }
}

inline fn request_tickets(first_slots: [Slot], proper_pools: ProofOnly<List<u32>>) -> List<Ticket> {
  proved require are_grouped(proper_pools, first_slots)
  claim result.size == 2 * proper_pools.size
  claim every slot, own in proper_pools {
    result[2 * slot] == 2 * own and result[2 * slot + 1] == no_block
  }

  var tickets = List.filled(2 * Int(first_slots[first_slots.size - 1]), no_block)
  for pool in 0..first_slots.size - 1 {
    invariant every slot, own in proper_pools {
      (own >= pool or tickets[2 * slot] == 2 * own) and tickets[2 * slot + 1] == no_block
    }

    for slot in first_slots[pool]..first_slots[pool + 1] {
      tickets[2 * Int(slot)] = request_ticket(pool)
    }
  }

  tickets
}

pub fn Pools.free_count(self, pool: Size) -> Count {
  claim pool < @state().free.size and result == @state().free[pool]

  @tops[pool] - @bottoms[pool]
}

// The pools from this one upward have no free block.
pub fn Pools.empty_from(self) -> Size {
  var pool = @tops.size
  while pool > 0 and @free_count(pool - 1) == 0 { pool -= 1 }
  pool
}

pub fn Pools.free_counts(self) -> List<Count> {
  claim result.size == @state().free.size
    and every pool, free in result { free == @state().free[pool] }

  List.filled_by(@tops.size, pool => @free_count(pool))
}

// For each pool from `lowest` upward, counts its own requests that hold a borrowed block.
pub fn Pools.borrower_counts(self, lowest: Size, first_slots: [Slot]) -> List<Count> {
  proved require are_grouped(@state().proper_pools, first_slots)
  claim every pool in lowest..result.size { result[pool] == @state().borrowers(pool) }

  var counts = List.filled(@tops.size, Count(0))
  for pool in lowest..counts.size { counts[pool] = @borrower_count(pool, first_slots) }
  counts
}

simd fn Pools.borrower_count(self, pool: Size, first_slots: [Slot]) -> Count {
  spec state = @state()
  proved require are_grouped(state.proper_pools, first_slots)
  claim result == state.borrowers(pool)

  (first, end) = (Int(first_slots[pool]), Int(first_slots[pool + 1]))
  spec larger = state.upward(pool + 1)
  var count = 0
  tickets = @tickets[2 * first..2 * end]
  for slot in 0..tickets.size / 2 {
    invariant count == state.holders(just(pool), larger, first + slot)

    count += Int(pool_of(tickets[2 * slot + 1]) > pool_of(tickets[2 * slot]))
  }

  Count(count)
}

// By the rule, the events lead from one state to the other, and `refused_at` is the next one.
pub spec fn follows_rule(before: State, after: State, events: [Code], refused_at: Size?) -> Bool {
  served = refused_at else events.size
  not after.has_refused
    and after == before.after(events, served)
    and (refused_at is none
      or (served < events.size and before.after(events, served + 1).has_refused))
}

// Serves the events until one is refused, and returns that one's position.
pub fn Pools.run(edit self, events: [Code]) -> Size? {
  claim follows_rule((old self).state(), @state(), events, result)

  // A holder keeps its block.
  claim @blocks().keeps((old self).blocks(), events, events.size)

  if @tops.size <= mask_size { return @run_by_masks(events) }
  for at, code in events {
    invariant @state() == (old self).state().after(events, at)

    if not @serve(code) { return at }
  }

  none
}

// The pools are the same ones, and a slot has the same block unless one of the first `count` events
// is its own.
spec fn Blocks.keeps(self, before: Blocks, events: [Code], count: Int) -> Bool {
  require count <= events.size

  @counts == before.counts
    and @tickets.size == before.tickets.size
    and every slot in 0..@slot_count() {
      @block_of(slot) == before.block_of(slot) or any at in 0..count { slot_of(events[at]) == slot }
    }
}

inline fn check_turn(code: Code, tickets: [Ticket]) {
  claim code | 1 == 2 * slot_of(code) + 1 and code | 1 < tickets.size
  claim tickets[code | 1] % 2 == code % 2

  if (tickets[code | 1] ^ code) & 1 != 0 {
    panic("a slot holds a block only from its request to its release")
  }
}

// Returns false if the event is a request that's refused.
inline fn Pools.serve(edit self, code: Code) -> Bool {
  spec before = (old self).blocks()
  claim if result {
    @blocks().follow(before, code)
  } else {
    before.state().after_event(code).has_refused and @blocks() == before
  }

  check_turn(code, @tickets)
  named = pool_of(@tickets[code])
  if is_release(code) {
    @stacks[@tops[named]] = replace(edit @tickets[code], no_block)
    @tops[named] += 1
    proof release_is_sound(before, @blocks(), code, named)
    return true
  }

  for pool in named..@tops.size {
    if @tops[pool] == @bottoms[pool] { continue }
    @tops[pool] -= 1
    @tickets[code + 1] = @stacks[@tops[pool]]
    proof request_is_sound(before, @blocks(), code, pool)
    return true
  }

  false
}

const mask_size = 64

// What a ticket's low half asks for: masks of the pools that may serve it and of the one that must,
// and the change to that pool's level.
data Actions {
  may_serve: [u64; 2 * mask_size],
  must_serve: [u64; 2 * mask_size],
  steps: [Int; 2 * mask_size],
}

const actions = all_actions()

fn all_actions() -> Actions {
  var all = Actions {
    may_serve: [0; 2 * mask_size],
    must_serve: [0; 2 * mask_size],
    steps: [0; 2 * mask_size],
  }

  for pool in 0..mask_size {
    all.may_serve[2 * pool] = u64.max_value() <<% pool
    all.must_serve[2 * pool + 1] = u64(1) << pool
    (all.steps[2 * pool], all.steps[2 * pool + 1]) = (-(1 << 32) - 1, (1 << 32) + 1)
  }

  all
}

// Does what `serve` does, for pools that are few enough to have a bit each.
//
// No processor could predict which events are releases, or which borrow, so all take the same path.
// The ticket is put above its pool's stack, the top block is read, and the top moves up or down.
simd fn Pools.run_by_masks(edit self, events: [Code]) -> Size? {
  spec before = (old self).blocks()
  proved require @tops.size <= mask_size
  claim follows_rule(before.state(), @state(), events, result)
  claim @blocks().keeps(before, events, events.size)

  // A level has a pool's top in its low half, and is negative if fewer than two blocks are free.
  // Knowing those pools in advance lets the next event start before this one's level is loaded.
  var levels = [0; mask_size], stocked: u64 = 0, scarce: u64 = 0
  for pool, top in @tops {
    invariant every done in 0..pool { mirrors(levels, stocked, scarce, before, done) }

    levels[pool] = (Int(@free_count(pool)) - 2) * (1 << 32) + top
    set_bit(edit stocked, pool, @free_count(pool) > 0)
    set_bit(edit scarce, pool, @free_count(pool) < 2)
  }

  var blocks: ProofOnly<Blocks> = proof_only(before)
  refused_at =
    serve_by_masks(events, edit @tickets, edit @stacks, edit levels, stocked, scarce, edit blocks)
  for pool, edit top in @tops { top = u32.wrap(levels[pool]) }

  prove @blocks() == blocks
  refused_at
}

inline fn set_bit(edit mask: u64, bit: Size, is_set: Bool) {
  proved require bit < mask_size
  claim every other in 0..64 {
    has_bit(mask, other) == (has_bit(old mask, other) or (other == bit and is_set))
  }

  mask |= u64(is_set) << bit
}

inline fn serve_by_masks(
  events: [Code],
  edit tickets: [Ticket],
  edit stacks: [Ticket],
  edit levels: [Int; mask_size],
  take stocked: u64,
  take scarce: u64,
  edit blocks: ProofOnly<Blocks>,
) -> Size? {
  spec before = old blocks
  proved require blocks.are_kept_in(tickets, stacks)
  proved require every pool in 0..mask_size { mirrors(levels, stocked, scarce, blocks, pool) }
  claim blocks.are_kept_in(tickets, stacks) and blocks.bottoms == before.bottoms
  claim every pool, top in blocks.tops { top == u32.wrap(levels[pool]) }
  claim follows_rule(before.state(), blocks.state(), events, result)
  claim blocks.keeps(before, events, events.size)

  for at, code in events {
    invariant blocks.state() == before.state().after(events, at)
      and blocks.keeps(before, events, at)

    if not serve_one(
      code,
      edit tickets,
      edit stacks,
      edit levels,
      edit stocked,
      edit scarce,
      edit blocks,
    ) {
      return at
    }
  }

  none
}

inline fn serve_one(
  code: Code,
  edit tickets: [Ticket],
  edit stacks: [Ticket],
  edit levels: [Int; mask_size],
  edit stocked: u64,
  edit scarce: u64,
  edit blocks: ProofOnly<Blocks>,
) -> Bool {
  spec before = old blocks
  proved require blocks.are_kept_in(tickets, stacks)
  proved require every pool in 0..mask_size { mirrors(levels, stocked, scarce, blocks, pool) }
  claim blocks.are_kept_in(tickets, stacks) and blocks.bottoms == before.bottoms
  claim every pool in 0..mask_size { mirrors(levels, stocked, scarce, blocks, pool) }
  claim if result {
    blocks.follow(before, code)
  } else {
    before.state().after_event(code).has_refused and blocks == before
  }

  check_turn(code, tickets)
  ticket = tickets[code]
  kind = u32.wrap(ticket) % (2 * mask_size)
  prove pool_of(ticket) < before.tops.size and kind == 2 * pool_of(ticket) + code % 2
  proof action_is_right(kind)
  choices = (stocked & actions.may_serve[kind]) | actions.must_serve[kind]
  proof choices_are_right(stocked, kind)
  if choices == 0 { return false }

  pool = masks.first_set_bit(choices)
  prove pool < before.tops.size and mirrors(levels, stocked, scarce, before, pool)
  chosen = choices & (0 -% choices)
  proof lowest_bit(choices, pool)
  stocked = (stocked & ~(chosen & scarce)) | actions.must_serve[kind]
  edit level = levels[pool]
  top = Int(u32.wrap(level))
  prove top == before.tops[pool]
  step = actions.steps[kind]
  level += step
  proof scarce_after(scarce, pool, level)
  scarce = (scarce & ~chosen) | (chosen & u64.wrap(level >> 63))
  stacks[top] = ticket
  tickets[code | 1] = stacks[top - 1] & u64.wrap(step >> 63)

  spec new_top = u32(if is_release(code) { top + 1 } else { top - 1 })
  blocks =
    proof_only(Blocks { ..before, tickets, stacks, tops: before.tops.with_item_at(pool, new_top) })
  proof if is_release(code) {
    release_is_sound(before, blocks, code, pool)
  } else {
    request_is_sound(before, blocks, code, pool)
  }

  true
}
