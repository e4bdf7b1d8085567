import random
import ./codes { request_code }
import ./rule
import ./samples

fn pools_for(counts: [Count], proper_pools: [u32]) -> Pools {
  first_slots = List.filled_by(counts.size + 1, pool => Slot(proper_pools.count(own => own < pool)))
  Pools.new(counts, first_slots, proof_only(proper_pools))
}

fn Pools.acquire(edit self, slot: Slot) -> Bool { @run([request_code(slot)]) is none }

fn Pools.release(edit self, slot: Slot) { _ = @run([request_code(slot) + 1]) }

fn Pools.held_blocks(self) -> List<Ticket> {
  List.filled_by(@tickets.size / 2, slot => @tickets[2 * slot + 1])
}

fn Pools.sources(self) -> List<Size?> {
  @held_blocks().map(block => if block == no_block { none } else { pool_of(block) })
}

test "each event leaves every slot with a block from the pool that the rule gives" (seed: u64) {
  set_time_limit(120s)
  var rng = random.new(seed)
  pool_count = [1, 2, 3, 4, 5, 20, mask_size, mask_size + 1][rng.below(8)]
  workload = samples.phased_sample(edit rng, pool_count, phase_lines: 15).workload
  counts = samples.tight_counts(edit rng, workload)
  timeline = workload.sequences[0].timeline
  var pools = Pools.new(counts, timeline.first_slots, proof_only(timeline.proper_pools))
  for at in 0..timeline.event_count() {
    before = pools.sources()
    if pools.run([timeline.codes.at(at)]) is not none {
      claim rule.is_refused_at(counts, timeline.demand(), at)
      expect pools.sources() == before
      return
    }

    claim rule.state_at(counts, timeline.demand(), at + 1).sources
      == pools.sources().map(source => if source is some(pool) { Int(pool) } else { rule.nowhere })
  }
}

test "a request takes its proper pool's blocks, then the next larger ones, and is then refused" {
  var pools = pools_for([1, 1, 0, 1, 1], [1, 1, 1, 1])
  for slot in 0..3 { expect pools.acquire(u32(slot)) }
  expect not pools.acquire(3)
  expect pools.sources() == [some(1), some(3), some(4), none]
}

test "a borrowed block goes back to the pool that lent it" {
  var pools = pools_for([0, 1], [0, 1])
  expect pools.acquire(0)
  expect not pools.acquire(1)
  pools.release(0)
  expect pools.acquire(1)
}

test "a borrower keeps its large block when a small one comes free" {
  var pools = pools_for([1, 1], [0, 0, 1])
  expect pools.acquire(0)
  expect pools.acquire(1)
  pools.release(0)
  expect not pools.acquire(2)
}

test "each block is given out once" {
  var pools = pools_for([3], [0, 0, 0])
  for slot in 0..3 { expect pools.acquire(u32(slot)) }
  expect pools.held_blocks().map(block => block >> 32).sorted() == [0, 1, 2]
}
