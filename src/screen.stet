// Rules out candidates quickly, so that only a promising one needs a replay in real pools.
//
// Whether a request is refused depends only on how many blocks are free, and not on which. So this
// keeps just those numbers, and runs a batch of candidates through a sequence side by side.
part proofs/screen

import ./codes { Code, Slot, is_piece, picked, picked_from, piece_size }
import ./demand { Demand, are_grouped }
import ./lane_pools { LanePools, is_start, loans_cover_borrowers, most_pools }
import ./merging {
  is_merger, live_adds_up, merged_counts, merged_demand, merged_live, merger_has_enough,
  merging_keeps_turns,
}
import ./rule {
  State, has_enough, holders_between, is_calm, is_refused_at, just, nowhere, refusal_lasts, serves,
  state_at, stays_calm, stays_orderly, suits,
}
import ./shortages {
  Outlook, Shortage, calm_again, can_do_without, is_short, loans_are_harmless, next_shortage,
  piece_keeps_track, tracks,
}
import ./sizes { Count }
import ./timeline { Place, Timeline }

// A wider batch takes longer, but less time for each candidate.
pub const widest_batch = 128
pub const batch_sizes = [32, 64, widest_batch]

// How much of a sequence to screen. The pools from `top` upward are merged into one, which is
// quicker, and can hide a refusal but never cause one.
pub data Scope { event_count: Size, top: Size where it < most_pools }

// A candidate's first refusal, and the last request up to then that found its watched pool empty.
pub data Sighting { refusal: Place? = none, last_miss: Place? = none }

// Returns what's seen of each candidate. `watched` is empty, or has a pool for each.
pub fn run(
  batch: [List<Count>],
  timeline: Timeline,
  scope: Scope,
  watched: [Size] = [],
) -> List<Sighting> {
  require 1 <= batch.size <= widest_batch
  require batch.all(counts => counts.size == timeline.pool_count())
  claim are_right(result, batch, timeline, scope)

  match batch.size {
    1..=32 => run_in_lanes<32>(batch, timeline, scope, watched)
    33..=64 => run_in_lanes<64>(batch, timeline, scope, watched)
    else => run_in_lanes<widest_batch>(batch, timeline, scope, watched)
  }
}

// A refusal that's seen is the merged pools' first. With a whole scope, it's the real pools' first,
// and none is missed.
pub spec fn Sighting.is_right(self, counts: [Count], timeline: Timeline, scope: Scope) -> Bool {
  demand = timeline.demand()
  place = @refusal else return not scope.is_whole(demand) or serves(counts, demand)
  (not scope.is_whole(demand) or is_first_refusal(place, timeline, counts, demand))
    and every merged: List<Count> {
      if is_merger(merged, counts, scope.top) {
        is_first_refusal(place, timeline, merged, merged_demand(demand, u32(scope.top)))
      }
    }
}

pub spec fn are_right(
  seen: [Sighting],
  batch: [List<Count>],
  timeline: Timeline,
  scope: Scope,
) -> Bool {
  seen.size == batch.size
    and every lane, counts in batch { seen[lane].is_right(counts, timeline, scope) }
}

spec fn Scope.is_whole(self, demand: Demand) -> Bool {
  @event_count >= demand.codes.size and @top == demand.pool_count - 1
}

pub spec fn is_first_refusal(
  place: Place,
  timeline: Timeline,
  counts: [Count],
  demand: Demand,
) -> Bool {
  any at in 0..demand.codes.size {
    timeline.is_at(place, at) and is_refused_at(counts, demand, at)
  }
}

fn run_in_lanes<n>(
  batch: [List<Count>],
  timeline: Timeline,
  scope: Scope,
  watched: [Size],
) -> List<Sighting> {
  proved require every counts in batch { counts.size == timeline.pool_count() }
  claim are_right(result, batch, timeline, scope)

  (top, watchers) = (scope.top, watched.size)
  merged = batch.map(counts => merged_counts(counts, top))
  trials: Trials = proof_only(trials_of(batch, merged, timeline, u32(top)))
  proof merging_keeps_turns(timeline.demand(), u32(top))
  prove are_trials(trials, batch, merged, timeline, top)

  var seen = List.filled(batch.size, Sighting {}), stretch: Size = 0
  var least = least_counts(batch, seen)
  while next_shortage(timeline, stretch, least) is some(found) {
    invariant stretch < timeline.stretches.size and are_least(least, batch, seen)

    shortage = Shortage { ..found, lowest: min(found.lowest, top) }
    lowest = shortage.lowest
    spec moment = timeline.start_of(shortage.start)
    proof all_stay_calm(trials, seen, least, timeline.start_of(stretch), moment)
    proof all_are_tracked(trials, seen, least, lowest, moment)
    var states: States = proof_only(starts(trials, seen, moment))

    stretch = shortage.start
    var pools = pools_at<n>(stretch, merged, seen, timeline, top, watched, trials)
    loop {
      invariant stretch < timeline.stretches.size - 1 and are_least(least, batch, seen)
      invariant are_tracked(trials, pools, seen, states, lowest, timeline.start_of(stretch))

      if timeline.start_of(stretch) >= scope.event_count {
        proof trials_end(trials, seen, scope)
        return seen
      }

      refused_before = copy pools.refused
      run_stretch(edit pools, stretch, lowest, timeline, watchers, edit seen, trials, edit states)
      if pools.refused != refused_before {
        if seen.all(sighting => sighting.refusal is not none) {
          proof trials_end(trials, seen, scope)
          return seen
        }

        least = least_counts(batch, seen)
      }

      stretch += 1
      if is_short(timeline, stretch, least) { continue }
      match outlook_of(
        pools,
        shortage,
        stretch,
        least,
        timeline,
        top,
        trials,
        proof_only(seen),
        states,
      ) {
        :carry_on => {}
        :skip => break
        :finish => {
          proof trials_end(trials, seen, scope)
          return seen
        }
      }
    }
  }

  proof all_stay_calm(trials, seen, least, timeline.start_of(stretch), timeline.codes.all().size)
  proof trials_end(trials, seen, scope)
  seen
}

// Returns the lanes as they are when a shortage starts.
fn pools_at<n>(
  stretch: Size,
  merged: [List<Count>],
  seen: [Sighting],
  timeline: Timeline,
  top: Size,
  watched: [Size],
  trials: Trials,
) -> LanePools<n> {
  spec moment = timeline.start_of(stretch)
  proved require stretch < timeline.stretches.size,
    seen.size == trials.size,
    merged.size == trials.size
  proved require are_of(trials, timeline, top)
  proved require every lane, trial in trials {
    trial.merged == merged[lane] and trial.is_between_shortages(seen[lane], moment)
  }

  claim every lane, trial in trials { result.mirrors(lane, trial.start(seen[lane], moment)) }

  first_slots = copy timeline.first_slots[..=top] + [u32(timeline.slot_count())]
  live = merged_counts(timeline.stretches[stretch].live, top)
  free = List.filled_by(merged.size, lane => free_counts(merged[lane], seen[lane], live))
  prove every lane, trial in trials {
    is_start(trial.start(seen[lane], moment), free[lane], first_slots)
  } by {
    if seen[lane].refusal is none {
      start_is_calm(trial, timeline.stretches[stretch].live, moment)
    }
  }

  LanePools.new<n>(free, watched, first_slots)
}

// A candidate's free blocks while nobody borrows, or none if it has been refused.
fn free_counts(counts: [Count], sighting: Sighting, live: [Count]) -> List<Count>? {
  claim (result is none) == (sighting.refusal is not none)
  claim if result is some(free) {
    free.size == counts.size
      and counts.size <= live.size
      and every pool, count in free { count == counts[pool] - live[pool] }
  }

  if sighting.refusal is not none { return none }
  var free = copy counts
  for pool, edit count in free { count -= live[pool] }
  free
}

fn run_stretch<n>(
  edit pools: LanePools<n>,
  stretch: Size,
  lowest: Size,
  timeline: Timeline,
  watchers: Size,
  edit seen: [Sighting],
  trials: Trials,
  edit states: States,
) {
  spec end = timeline.stretches[stretch].end
  proved require stretch < timeline.stretches.size
  proved require every trial in trials {
    trial.is_valid() and trial.timeline == timeline and lowest <= trial.top
  }

  proved require are_tracked(trials, pools, seen, states, lowest, timeline.start_of(stretch))
  claim are_tracked(trials, pools, seen, states, lowest, end) and keep_refusals(old seen, seen)

  timeline.each_piece(stretch, lowest, (piece_start, piece) => {
    invariant are_tracked(trials, pools, seen, states, lowest, min(piece_start, end))
    invariant keep_refusals(old seen, seen)

    first = Place { piece_start, lowest, position: 0 }
    spec piece_end = min(piece_start + piece_size, end)
    spec before = seen
    prove every lane, state in states { state.takes_turns(piece) } by {
      piece_takes_turns(trials[lane], seen[lane], state, piece, first, piece_end)
    }

    run_piece(edit pools, piece, first, watchers, edit seen, states)
    prove every lane, trial in trials {
      trial.is_tracked(seen[lane], states[lane].after(piece, piece.size), lowest, piece_end)
    } by {
      piece_is_tracked(trial, before[lane], seen[lane], states[lane], piece, first, piece_end)
    }

    states = states_after(states, piece)
  })
}

fn run_piece<n>(
  edit pools: LanePools<n>,
  piece: [Code],
  first: Place,
  watchers: Size,
  edit seen: [Sighting],
  states: States,
) {
  proved require states.size == seen.size
  proved require every lane, state in states {
    pools.mirrors(lane, state)
      and state.takes_turns(piece)
      and state.has_refused == (seen[lane].refusal is not none)
  }

  claim every lane, state in states {
    pools.mirrors(lane, state.after(piece, piece.size))
      and is_noted((old seen)[lane], seen[lane], state, piece, first, piece.size)
  }

  var start: Size = 0
  loop {
    invariant every lane, state in states {
      pools.mirrors(lane, state.after(piece, start))
        and is_noted((old seen)[lane], seen[lane], state, piece, first, start)
    }

    refused_at = pools.run(piece, start)
    note_misses(edit seen, pools.last_misses[..watchers], first)
    position = refused_at else return
    note_refusals(edit seen, pools.refused, Place { ..first, position })
    start = position + 1
  }
}

fn note_misses(edit seen: [Sighting], last_misses: [i16], first: Place) {
  claim every lane, sighting in seen { sighting.refusal == (old seen)[lane].refusal }

  for lane, miss in last_misses {
    if miss >= 0 {
      seen[lane].last_miss = Place { ..first, position: Size(miss) }
    }
  }
}

fn note_refusals(edit seen: [Sighting], refused: [i16], place: Place) {
  claim every lane, before in old seen {
    lane < refused.size
      and seen[lane].refusal
        == if refused[lane] < 0 and before.refusal is none { some(place) } else { before.refusal }
  }

  for lane, edit sighting in seen {
    if refused[lane] < 0 and sighting.refusal is none { sighting.refusal = place }
  }
}

// Judges by the fewest free blocks, and the most loans, in any lane.
fn outlook_of<n>(
  pools: LanePools<n>,
  shortage: Shortage,
  stretch: Size,
  least: [Count],
  timeline: Timeline,
  top: Size,
  trials: Trials,
  seen: ProofOnly<List<Sighting>>,
  states: States,
) -> Outlook {
  spec moment = timeline.start_of(stretch)
  proved require stretch < timeline.stretches.size,
    shortage.lowest <= top,
    are_of(trials, timeline, top)
  proved require are_tracked(trials, pools, seen, states, shortage.lowest, moment)
  claim match result {
    :carry_on => stretch < timeline.stretches.size - 1
    :skip => are_between_shortages(trials, seen, moment)
    :finish => every lane, trial in trials { trial.is_finished(seen[lane]) }
  }

  (first_slots, lowest) = (timeline.first_slots, shortage.lowest)
  var free = List.filled(timeline.pool_count(), Count(0)), borrowers = copy free
  for pool in lowest..free.size {
    invariant every done in lowest..pool {
      pools.has_free(min(done, top), free[done])
        and pools.has_loans(first_slots[done], first_slots[done + 1], borrowers[done])
    }

    free[pool] = pools.least_free(min(pool, top))
    borrowers[pool] = pools.borrower_count(first_slots[pool], first_slots[pool + 1])
  }

  outlook = shortage.outlook(timeline, stretch, least, free, borrowers)
  prove every lane, trial in trials {
    outlook is not :skip or trial.is_between_shortages(seen[lane], moment)
  } by {
    lane_is_calm(trial, pools, lane, states[lane], lowest, moment)
  }

  prove every lane, trial in trials { outlook is not :finish or trial.is_finished(seen[lane]) } by {
    nothing_is_merged(trial)
    prove every pool in lowest..free.size {
      can_do_without(states[lane], trial.demand(), pool, moment, moment)
    } by {
      loans_cover_borrowers(pools, lane, states[lane], first_slots, pool, borrowers[pool])
    }

    loans_are_harmless(states[lane], trial.merged, trial.demand(), lowest, moment)
  }

  outlook
}

// Each pool's smallest count, among the candidates that haven't been refused.
simd fn least_counts(batch: [List<Count>], seen: [Sighting]) -> List<Count> {
  proved require seen.size == batch.size, every counts in batch { counts.size == batch[0].size }
  claim are_least(result, batch, seen)

  var least = List.filled(batch[0].size, Count.max_value())
  for lane, counts in batch {
    if seen[lane].refusal is none { lower_to(edit least, counts[..least.size]) }
  }

  least
}

inline fn lower_to(edit least: [Count], counts: [Count]) {
  claim every pool, count in counts {
    pool < least.size and least[pool] == min((old least)[pool], count)
  }

  for pool, count in counts { least[pool] = min(least[pool], count) }
}
