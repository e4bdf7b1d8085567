// Fixed pools of blocks, with a free list each, where a request borrows from a larger pool when its
// own is empty. A block is only a number, since no trace reads or writes its bytes.
import masks
import ./codes { Code, Slot, is_release }
import ./sizes { Count }

// What an event hands in. Its low half is twice a pool, plus 1 for a release. A request names its
// proper pool. A release is a block itself, and has that block's number in its high half.
type Ticket = u64

// In place of a block, for a slot that holds none.
const no_block: Ticket = 0

inline fn request_ticket(pool: Size) -> Ticket { u64(2 * pool) }

inline fn block_ticket(pool: Size, number: Count) -> Ticket {
  (u64(number) << 32) | u64(2 * pool + 1)
}

inline fn pool_of(ticket: Ticket) -> Size { u32.wrap(ticket) >> 1 }

pub type Pools {
  // The free lists are stacks, which lie one after another, with a spare place on each side. A
  // pool's free blocks are those from its bottom up to its top.
  stacks: List<Ticket>,
  bottoms: List<u32>,
  tops: List<u32>,
  tickets: List<Ticket>,  // for each code
}
  // No block is lost, made up, in two places or on another pool's free list.
  tested claim is_sound(self)

// Each pool's own slots start at its entry in `first_slots`, and end at the next.
pub simd fn Pools.new(counts: [Count], first_slots: [Slot]) -> Pools {
  require counts.size > 0, first_slots.size == counts.size + 1

  var bottoms = List<u32>(), tops = List<u32>(), size: u32 = 1
  var stacks = List.filled(1 + counts.sum(count => Int(count) + 1), no_block)
  var tickets = List.filled(2 * Int(first_slots[counts.size]), no_block)
  for pool, count in counts {
    bottoms.push(size)
    tops.push(size + count)
    for number, edit place in stacks[size..size + count] {
      place = block_ticket(pool, Count(number))
    }

    for slot in first_slots[pool]..first_slots[pool + 1] {
      tickets[2 * Int(slot)] = request_ticket(pool)
    }

    size += count + 1
  }

  Pools { stacks, bottoms, tops, tickets }
}

pub fn Pools.free_count(self, pool: Size) -> Count { @tops[pool] - @bottoms[pool] }

// The pools from this one upward have no free block.
pub fn Pools.empty_from(self) -> Size {
  var pool = @tops.size
  while pool > 0 and @free_count(pool - 1) == 0 { pool -= 1 }
  pool
}

// Counts the slots in a range that hold a borrowed block.
pub simd fn Pools.borrower_count(self, first: Slot, end: Slot) -> Count {
  var count = 0
  tickets = @tickets[2 * Int(first)..2 * Int(end)]
  for slot in 0..tickets.size / 2 {
    count += Int(pool_of(tickets[2 * slot + 1]) > pool_of(tickets[2 * slot]))
  }

  Count(count)
}

// Serves the events until one is refused, and returns that one's position.
pub fn Pools.run(edit self, events: [Code]) -> Size? {
  if @tops.size <= mask_size { return @run_by_masks(events) }
  for at, code in events {
    if not @serve(code) { return at }
  }

  none
}

inline fn check_turn(code: Code, tickets: [Ticket]) {
  if (tickets[code | 1] ^ code) & 1 != 0 {
    panic("a slot holds a block only from its request to its release")
  }
}

// Returns false if the event is a request that's refused.
inline fn Pools.serve(edit self, code: Code) -> Bool {
  check_turn(code, @tickets)
  named = pool_of(@tickets[code])
  if is_release(code) {
    @stacks[@tops[named]] = replace(edit @tickets[code], no_block)
    @tops[named] += 1
    return true
  }

  for pool in named..@tops.size {
    if @tops[pool] == @bottoms[pool] { continue }
    @tops[pool] -= 1
    @tickets[code + 1] = @stacks[@tops[pool]]
    return true
  }

  false
}

const mask_size = 64

// What a ticket's low half asks for: masks of the pools that may serve it and of the one that must,
// and the change to that pool's level.
data Actions {
  may_serve: [u64; 2 * mask_size],
  must_serve: [u64; 2 * mask_size],
  steps: [Int; 2 * mask_size],
}

const actions = all_actions()

fn all_actions() -> Actions {
  var all = Actions {
    may_serve: [0; 2 * mask_size],
    must_serve: [0; 2 * mask_size],
    steps: [0; 2 * mask_size],
  }

  for pool in 0..mask_size {
    all.may_serve[2 * pool] = u64.max_value() <<% pool
    all.must_serve[2 * pool + 1] = u64(1) << pool
    (all.steps[2 * pool], all.steps[2 * pool + 1]) = (-(1 << 32) - 1, (1 << 32) + 1)
  }

  all
}

// Does what `serve` does, for pools that are few enough to have a bit each.
//
// No processor could predict which events are releases, or which borrow, so all take the same path.
// The ticket is put above its pool's stack, the top block is read, and the top moves up or down.
simd fn Pools.run_by_masks(edit self, events: [Code]) -> Size? {
  // A level has a pool's top in its low half, and is negative if fewer than two blocks are free.
  // Knowing those pools in advance lets the next event start before this one's level is loaded.
  var levels = [0; mask_size], stocked: u64 = 0, scarce: u64 = 0
  for pool, top in @tops {
    levels[pool] = (Int(@free_count(pool)) - 2) * (1 << 32) + top
    stocked |= u64(@free_count(pool) > 0) << pool
    scarce |= u64(@free_count(pool) < 2) << pool
  }

  refused_at = serve_by_masks(events, edit @tickets, edit @stacks, edit levels, stocked, scarce)
  for pool, edit top in @tops { top = u32.wrap(levels[pool]) }
  refused_at
}

inline fn serve_by_masks(
  events: [Code],
  edit tickets: [Ticket],
  edit stacks: [Ticket],
  edit levels: [Int; mask_size],
  take stocked: u64,
  take scarce: u64,
) -> Size? {
  for at, code in events {
    check_turn(code, tickets)
    ticket = tickets[code]
    kind = u32.wrap(ticket) % (2 * mask_size)
    choices = (stocked & actions.may_serve[kind]) | actions.must_serve[kind]
    if choices == 0 { return at }

    chosen = choices & (0 -% choices)
    stocked = (stocked & ~(chosen & scarce)) | actions.must_serve[kind]
    edit level = levels[masks.first_set_bit(choices)]
    top = Int(u32.wrap(level))
    step = actions.steps[kind]
    level += step
    scarce = (scarce & ~chosen) | (chosen & u64.wrap(level >> 63))
    stacks[top] = ticket
    tickets[code | 1] = stacks[top - 1] & u64.wrap(step >> 63)
  }

  none
}

spec fn is_sound(pools: Pools) -> Bool {
  if pools.tops.is_empty() or pools.bottoms.size != pools.tops.size { return false }
  for code, ticket in pools.tickets {
    if pool_of(ticket) >= pools.tops.size { return false }
    if ticket != no_block and ticket % 2 != code % 2 { return false }
  }

  for pool, top in pools.tops {
    bottom = Int(pools.bottoms[pool])
    end = if pool + 1 < pools.tops.size { Int(pools.bottoms[pool + 1]) } else { pools.stacks.size }
    if not (0 < bottom <= top < end <= pools.stacks.size) { return false }

    held = pools.tickets.filter(ticket => ticket % 2 == 1 and pool_of(ticket) == pool)
    all_blocks = range_list(0, end - 1 - bottom).map(number => block_ticket(pool, Count(number)))
    if (held + copy pools.stacks[bottom..top]).sorted() != all_blocks { return false }
  }

  true
}
