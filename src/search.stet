// Looks for the counts that serve every trace in the fewest bytes.
//
// Adding a block can cause a refusal, since it changes who borrows what. So no result is inferred
// from a neighbor's, as a bisection would, and a candidate is adopted only after its own replay.
import ./replay
import ./screen
import ./sizes { Count, without_blocks }
import ./workload { Workload }

pub type Plan { pub readonly counts: List<Count>, pub readonly candidates_tried: Int = 0 }

// No pool of the result can lose a block without a refusal.
pub fn plan(workload: Workload) -> Plan {
  var best = Plan { counts: workload.own_peaks() }
  best.trim(workload)
  while best.trade(workload) {}
  best
}

// Returns the numbers of blocks to try taking from a pool: all of them, then a third fewer each
// time, and lastly 1.
fn cuts(count: Count) -> List<Count> {
  var found = List<Count>(), cut = count
  while cut > 0 {
    found.push(cut)
    cut -= max(cut / 3, 1)
  }

  found
}

// Takes blocks from one pool at a time until none can spare any. The largest save most, so they go
// first.
fn Plan.trim(edit self, workload: Workload) {
  var has_shrunk = true
  while has_shrunk {
    has_shrunk = false
    for pool in reverse 0..@counts.size {
      while @adopt_first(trims(@counts, pool), workload) { has_shrunk = true }
    }
  }
}

fn trims(counts: [Count], pool: Size) -> List<List<Count>> {
  cuts(counts[pool]).map(cut => without_blocks(counts, pool, cut))
}

// Trimming alone gets stuck where a pool could only shrink if another grew. This tries such trades
// from each pool in turn, and returns whether any worked.
fn Plan.trade(edit self, workload: Workload) -> Bool {
  var has_traded = false
  for donor in reverse 0..@counts.size {
    if @adopt_first(trades(@counts, donor, workload), workload) {
      @trim(workload)
      has_traded = true
    }
  }

  has_traded
}

// Each candidate takes blocks from the donor, and gives another pool as many as it can while still
// saving a byte. That gives the trade its best chance, and trimming takes back what wasn't needed.
fn trades(counts: [Count], donor: Size, workload: Workload) -> List<List<Count>> {
  most_useful = workload.most_live_requests()
  var candidates = List<List<Count>>()
  for cut in cuts(counts[donor]) {
    budget = workload.sizes.pool_bytes(donor, cut) - 1
    for receiver, block_size in workload.sizes.bytes {
      grown = Count(min(counts[receiver] + budget / block_size, most_useful))
      if receiver == donor or grown <= counts[receiver] { continue }
      var candidate = without_blocks(counts, donor, cut)
      candidate[receiver] = grown
      candidates.push(candidate)
    }
  }

  candidates
}

// Adopts the first candidate that serves every trace. Returns false if none does.
fn Plan.adopt_first(edit self, candidates: [List<Count>], workload: Workload) -> Bool {
  @candidates_tried += candidates.size
  is_promising = screen.passes(candidates, workload.traces)
  for at, candidate in candidates {
    if is_promising[at] and replay.serves_all(candidate, workload.traces) {
      @counts = candidate
      return true
    }
  }

  false
}
