// Says what it means to merge the pools from `top` upward into one, as the screen does.
part proofs/merging

import ./codes { Code, is_release, slot_of }
import ./demand { Demand }
import ./rule { State, has_enough, next_free, serves, state_at, stays_orderly, suits }
import ./sizes { Count }

pub spec fn merged_demand(demand: Demand, top: u32) -> Demand {
  opaque

  claim result.codes == demand.codes and result.pool_count == top + 1
  claim result.proper_pools.size == demand.proper_pools.size
  claim every slot, own in result.proper_pools { own == min(demand.proper_pools[slot], top) }

  Demand {
    ..demand,
    proper_pools: demand.proper_pools.map(own => min(own, top)),
    pool_count: top + 1,
  }
}

pub spec fn is_merger(merged: [Count], counts: [Count], top: Int) -> Bool {
  0 <= top < counts.size
    and merged.size == top + 1
    and merged[top] == counts[top..].sum()
    and every pool in 0..top { merged[pool] == counts[pool] }
}

pub fn merged_counts(counts: [Count], top: Size) -> List<Count> {
  claim is_merger(result, counts, top)

  var merged = copy counts[..=top]
  merged[top] = Count(counts[top..].sum())
  merged
}

// Merging pools can hide a refusal, but never causes one.
pub proof fn merging_causes_no_refusal(merged: [Count], counts: [Count], demand: Demand, top: u32) {
  require suits(counts, demand), is_merger(merged, counts, top)
  claim if serves(counts, demand) { serves(merged, merged_demand(demand, top)) }

  stays_merged(merged, counts, demand, top, demand.codes.size)
}
