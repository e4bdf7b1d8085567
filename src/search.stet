// Looks for the counts that serve every trace in the fewest bytes.
//
// Adding a block can cause a refusal, since it changes who borrows what. So no result is inferred
// from a neighbor's, as a bisection would, and a candidate is adopted only after its own replay.
import ./judge { Group, Judge }
import ./replay
import ./sizes { Count, bytes_after_change, without_blocks }
import ./workload { Workload }

pub type Plan { pub readonly counts: List<Count>, pub readonly candidates_tried: Int = 0 }

// No pool of the result can lose a block without a refusal.
pub fn plan(workload: Workload) -> Plan {
  tested claim serves_workload(result.counts, workload)
  claim bytes_of(result.counts, workload) <= bytes_of(workload.own_peaks(), workload)

  var best = Plan { counts: workload.own_peaks() }
  if not replay.serves_all(best.counts, workload.traces) {
    panic("pools that are sized for their own peaks never run out")
  }

  var judge = Judge.new(workload)
  best.trim(workload, edit judge)
  while best.trade(workload, edit judge) {
    decreases bytes_of(best.counts, workload)
  }

  best
}

// Returns the numbers of blocks to try taking from a pool: all of them, then a third fewer each
// time, and lastly 1.
fn cuts(count: Count) -> List<Count> {
  claim every cut in result { 1 <= cut <= count }

  var found = List<Count>(), cut = count
  while cut > 0 {
    found.push(cut)
    cut -= max(cut / 3, 1)
  }

  found
}

// Takes blocks from one pool at a time until none can spare any. The largest save most, so they go
// first.
fn Plan.trim(edit self, workload: Workload, edit judge: Judge) {
  proved require @counts.size == workload.sizes.pool_count()
  claim @counts.size == workload.sizes.pool_count()
  tested claim if serves_workload(old @counts, workload) { serves_workload(@counts, workload) }
  claim bytes_of(@counts, workload) <= bytes_of(old @counts, workload)

  var has_shrunk = true
  while has_shrunk {
    decreases bytes_of(@counts, workload) + Int(has_shrunk)

    has_shrunk = false
    for pool in reverse 0..@counts.size {
      while @adopt_first(
        trims(@counts, pool, workload),
        workload,
        edit judge,
        (counts, ahead) => trims_ahead(counts, pool, ahead, workload),
      ) {
        decreases bytes_of(@counts, workload)

        has_shrunk = true
      }
    }
  }
}

fn trims(counts: [Count], pool: Size, workload: Workload) -> Group {
  require pool < counts.size, counts.size == workload.sizes.pool_count()
  claim every candidate in result.candidates { is_cheaper(candidate, counts, workload) }

  Group {
    donor: pool,
    candidates: cuts(counts[pool]).map(cut => without_blocks(counts, pool, cut)),
  }
}

// At first a pool is cut several times over, so its other small cuts are what's likely to come up.
// Once the smaller pools have left their own peaks too, a cut seldom works, and theirs come next.
fn trims_ahead(counts: [Count], pool: Size, ahead: Size, workload: Workload) -> Group? {
  if counts[..pool] != workload.own_peaks()[..pool] {
    return trims(counts, try Size.of(pool - 1 - ahead), workload)
  }

  if ahead >= counts[pool] or ahead >= 100 { return none }
  Group { donor: pool, candidates: [without_blocks(counts, pool, Count(ahead + 1))] }
}

// Trimming alone gets stuck where a pool could only shrink if another grew. This tries such trades
// from each pool in turn, and returns whether any worked.
fn Plan.trade(edit self, workload: Workload, edit judge: Judge) -> Bool {
  proved require @counts.size == workload.sizes.pool_count()
  claim @counts.size == workload.sizes.pool_count()
  tested claim if serves_workload(old @counts, workload) { serves_workload(@counts, workload) }
  claim bytes_of(@counts, workload) <= bytes_of(old @counts, workload)
  claim result == (bytes_of(@counts, workload) < bytes_of(old @counts, workload))

  var has_traded = false
  for donor in reverse 0..@counts.size {
    if @adopt_first(
      trades(@counts, donor, workload),
      workload,
      edit judge,
      (counts, ahead) => Size.of(donor - 1 - ahead).map(next => trades(counts, next, workload)),
    ) {
      @trim(workload, edit judge)
      has_traded = true
    }
  }

  has_traded
}

// Each candidate takes blocks from the donor, and gives another pool as many as it can while still
// saving a byte. That gives the trade its best chance, and trimming takes back what wasn't needed.
fn trades(counts: [Count], donor: Size, workload: Workload) -> Group {
  require donor < counts.size, counts.size == workload.sizes.pool_count()
  claim every candidate in result.candidates { is_cheaper(candidate, counts, workload) }

  most_useful = workload.most_live_requests()
  var candidates = List<List<Count>>()
  for cut in cuts(counts[donor]) {
    invariant every candidate in candidates { is_cheaper(candidate, counts, workload) }

    proof bytes_after_change(workload.sizes, counts, donor, counts[donor] - cut)
    budget = workload.sizes.pool_bytes(donor, cut) - 1
    for receiver, block_size in workload.sizes.bytes {
      invariant every candidate in candidates { is_cheaper(candidate, counts, workload) }

      grown = Count(min(counts[receiver] + budget / block_size, most_useful))
      if receiver == donor or grown <= counts[receiver] { continue }
      var candidate = without_blocks(counts, donor, cut)
      proof bytes_after_change(workload.sizes, candidate, receiver, grown)
      candidate[receiver] = grown
      candidates.push(candidate)
    }
  }

  Group { donor, candidates }
}

// Adopts the first candidate that serves every trace. Returns false if none does.
fn Plan.adopt_first(
  edit self,
  group: Group,
  workload: Workload,
  edit judge: Judge,
  upcoming: fn([Count], Size) -> Group?,
) -> Bool {
  proved require every candidate in group.candidates { is_cheaper(candidate, @counts, workload) }
  proved require @counts.size == workload.sizes.pool_count()
  claim @counts.size == workload.sizes.pool_count()
  tested claim if serves_workload(old @counts, workload) { serves_workload(@counts, workload) }
  claim bytes_of(@counts, workload) <= bytes_of(old @counts, workload)
  claim result == (bytes_of(@counts, workload) < bytes_of(old @counts, workload))

  @candidates_tried += group.candidates.size
  at = judge.first_serving(group, workload, ahead => upcoming(@counts, ahead)) else return false
  @counts = group.candidates[at]
  true
}

pub spec fn serves_workload(counts: [Count], workload: Workload) -> Bool {
  counts.size == workload.sizes.pool_count()
    and every trace in workload.traces { replay.serves(counts, trace) }
}

pub spec fn bytes_of(counts: [Count], workload: Workload) -> Int {
  workload.sizes.exact_bytes(counts)
}

spec fn is_cheaper(candidate: [Count], counts: [Count], workload: Workload) -> Bool {
  candidate.size == counts.size and bytes_of(candidate, workload) < bytes_of(counts, workload)
}
