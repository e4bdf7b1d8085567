import random
import ./codes { request_code }
import ./replay
import ./samples

fn Pools.acquire(edit self, slot: Slot) -> Bool { @run([request_code(slot)]).refused_at is none }

fn Pools.release(edit self, slot: Slot) { _ = @run([request_code(slot) + 1]) }

fn Pools.sources(self) -> List<Size?> {
  List.filled_by(@blocks.size, slot => if @blocks[slot] == no_block {
    none
  } else {
    Size(@targets[2 * slot + 1])
  })
}

test "each event leaves every slot with a block from the pool that the rule gives" (seed: u64) {
  var rng = random.new(seed)
  pool_count = 1 + rng.below(20)
  workload = samples.phased_sample(edit rng, pool_count, phase_lines: 15).workload
  counts = samples.tight_counts(edit rng, workload)
  timeline = workload.traces[0].timeline
  var pools = Pools.new(counts, timeline.proper_pools)
  for at in 0..timeline.event_count() {
    before = pools.sources()
    if pools.run([timeline.codes.at(at)]).refused_at is not none {
      claim replay.after_event(counts, before, timeline.event(at)) is none
      expect pools.sources() == before
      return
    }

    claim replay.after_event(counts, before, timeline.event(at)) == pools.sources()
  }
}

test "a request takes its proper pool's blocks, then the next larger ones, and is then refused" {
  var pools = Pools.new([1, 1, 0, 1, 1], [1, 1, 1, 1])
  for slot in 0..3 { expect pools.acquire(u32(slot)) }
  expect not pools.acquire(3)
  expect pools.sources() == [some(1), some(3), some(4), none]
}

test "a borrowed block goes back to the pool that lent it" {
  var pools = Pools.new([0, 1], [0, 1])
  expect pools.acquire(0)
  expect not pools.acquire(1)
  pools.release(0)
  expect pools.acquire(1)
}

test "a borrower keeps its large block when a small one comes free" {
  var pools = Pools.new([1, 1], [0, 0, 1])
  expect pools.acquire(0)
  expect pools.acquire(1)
  pools.release(0)
  expect not pools.acquire(2)
}

test "each block is given out once" {
  var pools = Pools.new([3], [0, 0, 0])
  for slot in 0..3 { expect pools.acquire(u32(slot)) }
  expect pools.blocks.sorted() == [1, 2, 3]
}
