// Rules out candidates quickly, so that only a promising one needs a replay in real pools.
//
// Whether a request is refused depends only on how many blocks are free, and not on which. So this
// keeps just those numbers, and runs a batch of candidates through a trace side by side, one in
// each vector lane.
import parallel
import ./sizes { Count }
import ./trace { Trace }

const batch_size = 32

// One number for each candidate in a batch.
type Lanes = [u32; batch_size]

// Returns whether each candidate serves every trace.
pub fn passes(candidates: [List<Count>], traces: [Trace]) -> List<Bool> {
  batches = candidates.chunks(batch_size).list()

  // There's a job for each batch and trace, so that even a single batch can use several cores.
  masks = parallel.filled_by(batches.size * traces.size, job => {
    refused_lanes(batches[job / traces.size], traces[job % traces.size])
  })

  var refused = List.filled(batches.size, u32(0))
  for job, mask in masks { refused[job / traces.size] |= mask }
  List.filled_by(candidates.size, at => (refused[at / batch_size] >> (at % batch_size)) & 1 == 0)
}

// Returns a mask with a bit set for each candidate that refuses a request.
simd fn refused_lanes(batch: [List<Count>], trace: Trace) -> u32 {
  require 1 <= batch.size <= batch_size

  // Spare lanes repeat the batch, so that they don't make any loop run longer.
  var free = List<Lanes>.filled(batch[0].size, [0; batch_size])
  for pool, edit lanes in free {
    for lane in 0..batch_size { lanes[lane] = batch[lane % batch.size][pool] }
  }

  var sources = List<Lanes>.filled(trace.slot_count, [0; batch_size]), refused: u32 = 0
  for event in trace.events {
    match event.action {
      :acquire => refused |= acquire(edit free, event.proper_pool, edit sources[event.slot])
      :release => release(edit free, event.proper_pool, sources[event.slot])
    }

    if refused == u32.max_value() { break }
  }

  refused
}

// Takes a block in each lane, and records its pool in `held`. Returns the lanes that are refused.
// Their source is past the last pool, so their release gives nothing back.
inline fn acquire(edit free: [Lanes], proper_pool: u32, edit held: Lanes) -> u32 {
  var source = [proper_pool; batch_size], waiting: u32 = 0
  for pool in proper_pool..u32(free.size) {
    edit available = free[pool]
    waiting = 0
    for lane in 0..batch_size {
      is_asking = source[lane] == pool
      is_empty = available[lane] == 0
      available[lane] = if is_asking and not is_empty {
        available[lane] - 1
      } else {
        available[lane]
      }

      source[lane] = if is_asking and is_empty { pool + 1 } else { source[lane] }
      waiting |= if is_asking and is_empty { u32(1) << lane } else { 0 }
    }

    if waiting == 0 { break }
  }

  held = source
  waiting
}

inline fn release(edit free: [Lanes], proper_pool: u32, source: Lanes) {
  for pool in proper_pool..u32(free.size) {
    edit available = free[pool]

    // This can't wrap, since it only undoes a subtraction.
    for lane in 0..batch_size { available[lane] +%= u32(source[lane] == pool) }
  }
}
