part of stretches

spec fn flags_released(is_released: [u8], demand: Demand, moment: Int) -> Bool {
  demand.takes_turns(moment)
    and demand.proper_pools.size <= is_released.size
    and every slot in 0..demand.proper_pools.size {
      is_released[slot] == if demand.is_live(slot, moment) { 0 } else { 1 }
    }
}

spec fn Tally.has_sizes(self, pool_count: Int) -> Bool {
  @is_released.size % 64 == 0
    and @live.size == pool_count
    and @peaks.size == pool_count
    and @live_upward.size == pool_count
    and @peaks_upward.size == pool_count
}

spec fn Tally.counts_pool(self, demand: Demand, pool: Int, moment: Int) -> Bool {
  require @has_sizes(demand.pool_count), 0 <= pool < demand.pool_count

  @live[pool] == demand.live(pool, moment)
    and @live_upward[pool] == demand.live_in(pool, demand.pool_count, moment)
    and @peaks_upward[pool] == demand.peak_in(pool, demand.pool_count, 0, moment)
}

spec fn Tally.is_at(self, demand: Demand, moment: Int) -> Bool {
  demand.pool_count > 0
    and (every pool in demand.proper_pools { pool < demand.pool_count })
    and @has_sizes(demand.pool_count)
    and flags_released(@is_released, demand, moment)
    and every pool in 0..demand.pool_count { @counts_pool(demand, pool, moment) }
}

fn step_in_lane(kind: Size, lane: Size) -> Int {
  is_counted = if lane < group_size { kind / 2 == lane } else { kind / 2 >= lane - group_size }
  if is_counted { 1 - 2 * (kind % 2) } else { 0 }
}

fn lists_steps(table: [Changes]) -> Bool {
  every kind in 0..table.size {
    every lane in 0..lane_count { table[kind][lane] == step_in_lane(kind, lane) }
  }
}

const steps_are_right = lists_steps(steps)

spec fn is_part(piece: [Code], proper_pools: [u32], demand: Demand, start: Int) -> Bool {
  proper_pools == demand.proper_pools
    and (every pool in proper_pools { pool < demand.pool_count })
    and every at, code in piece { code == demand.code(start + at) }
}

// A lane has the change to its pools' live requests since `start`, and the highest that it reached.
spec fn lane_is_at(
  changes: Changes,
  rises: Changes,
  lane: Int,
  first: Int,
  demand: Demand,
  start: Int,
  moment: Int,
) -> Bool {
  require 0 <= lane < lane_count

  low = if lane < group_size { first + lane } else { first + lane - group_size }
  high = if lane < group_size { low + 1 } else { demand.pool_count }
  changes[lane] == demand.live_in(low, high, moment) - demand.live_in(low, high, start)
    and rises[lane] == demand.peak_in(low, high, start, moment) - demand.live_in(low, high, start)
    and start - moment <= changes[lane] <= moment - start
}
