part of screen

// What's known of one candidate while it's being screened.
spec data Trial { timeline: Timeline, counts: List<Count>, merged: List<Count>, top: u32 }

// These have an item for each candidate.
type Trials = ProofOnly<List<Trial>>
type States = ProofOnly<List<State>>

spec fn trials_of(
  batch: [List<Count>],
  merged: [List<Count>],
  timeline: Timeline,
  top: u32,
) -> [Trial] {
  require merged.size == batch.size

  range_list(0, batch.size)
    .map(lane => Trial { timeline, counts: batch[lane], merged: merged[lane], top })
}

spec fn Trial.demand(self) -> Demand { merged_demand(@timeline.demand(), @top) }

spec fn Trial.is_valid(self) -> Bool {
  suits(@counts, @timeline.demand())
    and is_merger(@merged, @counts, @top)
    and suits(@merged, @demand())
}

spec fn Trial.is_refusal(self, place: Place) -> Bool {
  is_first_refusal(place, @timeline, @merged, @demand())
}

// The candidate has been refused, or else nobody is borrowing.
spec fn Trial.is_between_shortages(self, sighting: Sighting, moment: Int) -> Bool {
  match sighting.refusal {
    some(place) => @is_refusal(place)
    none => is_calm(@merged, @demand(), @merged.size, moment)
  }
}

// The candidate has been refused, or else its lane's state is the true one.
spec fn Trial.is_tracked(self, sighting: Sighting, state: State, lowest: Int, moment: Int) -> Bool {
  match sighting.refusal {
    some(place) => state.has_refused and @is_refusal(place)
    none => not state.has_refused and tracks(state, @merged, @demand(), lowest, moment)
  }
}

spec fn Trial.start(self, sighting: Sighting, moment: Int) -> State {
  state = state_at(@merged, @demand(), moment)
  if sighting.refusal is none { state } else { state.refused() }
}

spec fn are_trials(
  trials: [Trial],
  batch: [List<Count>],
  merged: [List<Count>],
  timeline: Timeline,
  top: Int,
) -> Bool {
  trials.size == batch.size and trials.size == merged.size and every lane, trial in trials {
    trial.is_valid()
      and trial.timeline == timeline
      and trial.top == top
      and trial.counts == batch[lane]
      and trial.merged == merged[lane]
  }
}

spec fn are_tracked<n>(
  trials: [Trial],
  pools: LanePools<n>,
  seen: [Sighting],
  states: [State],
  lowest: Int,
  moment: Int,
) -> Bool {
  seen.size == trials.size and states.size == trials.size and every lane, trial in trials {
    pools.mirrors(lane, states[lane]) and trial.is_tracked(seen[lane], states[lane], lowest, moment)
  }
}

spec fn is_at_most(least: [Count], counts: [Count]) -> Bool {
  least.size == counts.size and every pool, count in counts { least[pool] <= count }
}

spec fn are_least(least: [Count], batch: [List<Count>], seen: [Sighting]) -> Bool {
  seen.size == batch.size
    and every lane, counts in batch { seen[lane].refusal is not none or is_at_most(least, counts) }
}

proof fn calm_lasts(trial: Trial, sighting: Sighting, least: [Count], first: Int, last: Int) {
  require trial.is_valid(),
    trial.is_between_shortages(sighting, first),
    0 <= first <= last <= trial.demand().codes.size
  require sighting.refusal is not none or is_at_most(least, trial.counts)
  require has_enough(least, trial.timeline.demand(), least.size, first, last)
  claim trial.is_between_shortages(sighting, last)

  if sighting.refusal is not none { return }
  merger_has_enough(
    trial.merged,
    trial.counts,
    trial.timeline.demand(),
    trial.top,
    least.size,
    first,
    last,
  )
  stays_calm(trial.merged, trial.demand(), trial.merged.size, first, last)
}

proof fn tracking_starts(
  trial: Trial,
  sighting: Sighting,
  least: [Count],
  lowest: Int,
  moment: Int,
) {
  spec end = trial.demand().codes.size

  require trial.is_valid(),
    trial.is_between_shortages(sighting, moment),
    0 <= moment <= end,
    lowest <= trial.top
  require sighting.refusal is not none or is_at_most(least, trial.counts)
  require has_enough(least, trial.timeline.demand(), lowest, moment, end)

  claim trial.is_tracked(sighting, trial.start(sighting, moment), lowest, moment)

  if sighting.refusal is not none { return }
  merger_has_enough(
    trial.merged,
    trial.counts,
    trial.timeline.demand(),
    trial.top,
    lowest,
    moment,
    end,
  )
}

proof fn start_is_calm(trial: Trial, live: [Count], moment: Int) {
  spec state = state_at(trial.merged, trial.demand(), moment)

  require trial.is_valid(), 0 <= moment <= trial.demand().codes.size
  require is_calm(trial.merged, trial.demand(), trial.merged.size, moment)
  require live.size == trial.counts.size,
    every pool, count in live { count == trial.timeline.demand().live(pool, moment) }

  claim every slot, source in state.sources {
    source == nowhere or source == state.proper_pools[slot]
  }

  claim every pool, count in trial.merged {
    state.free[pool] == count - if pool < trial.top { live[pool] } else { live[pool..].sum() }
  } by {
    merged_live(trial.timeline.demand(), trial.top, pool, moment)
  }

  stays_orderly(trial.merged, trial.demand(), moment)
  live_adds_up(live, trial.timeline.demand(), trial.top, moment)
}

// The sighting has the lane's refusal, if that's one of the piece's first `count` events.
spec fn is_noted(
  before: Sighting,
  after: Sighting,
  state: State,
  piece: [Code],
  first: Place,
  count: Int,
) -> Bool {
  if before.refusal is not none { return after.refusal == before.refusal }
  match after.refusal {
    some(place) => place == Place { ..first, position: place.position }
      and place.position < count
      and not state.after(piece, place.position).has_refused
      and state.after(piece, place.position + 1).has_refused
    none => not state.after(piece, count).has_refused
  }
}

spec fn is_next_piece(piece: [Code], first: Place, end: Int, timeline: Timeline) -> Bool {
  first.lowest < timeline.first_slots.size
    and is_piece(
      piece,
      timeline.codes.all(),
      first.piece_start,
      end,
      2 * timeline.first_slots[first.lowest],
    )
}

proof fn piece_takes_turns(
  trial: Trial,
  sighting: Sighting,
  state: State,
  piece: [Code],
  first: Place,
  end: Int,
) {
  require trial.is_valid(),
    first.lowest <= trial.top,
    is_next_piece(piece, first, end, trial.timeline)
  require trial.is_tracked(sighting, state, first.lowest, first.piece_start)
  claim state.takes_turns(piece)

  (demand, least) = (trial.demand(), 2 * trial.timeline.first_slots[first.lowest])
  prove every position, code in piece { state.after(piece, position).is_turn_of(code) } by {
    refusal_lasts(state, piece, 0, position)
    piece_keeps_track(
      state, trial.merged, demand, first.lowest, piece, first.piece_start, end, least,
    )
    stays_orderly(
      trial.merged,
      demand,
      picked_from(demand.codes, first.piece_start, end, least, position),
    )
  }
}

proof fn piece_is_tracked(
  trial: Trial,
  before: Sighting,
  after: Sighting,
  state: State,
  piece: [Code],
  first: Place,
  end: Int,
) {
  require trial.is_valid(),
    first.lowest <= trial.top,
    is_next_piece(piece, first, end, trial.timeline)
  require trial.is_tracked(before, state, first.lowest, first.piece_start)
  require is_noted(before, after, state, piece, first, piece.size)
  claim trial.is_tracked(after, state.after(piece, piece.size), first.lowest, end)

  refusal_lasts(state, piece, 0, piece.size)
  if before.refusal is not none { return }
  (demand, least) = (trial.demand(), 2 * trial.timeline.first_slots[first.lowest])
  piece_keeps_track(state, trial.merged, demand, first.lowest, piece, first.piece_start, end, least)
  if after.refusal is some(place) {
    refusal_lasts(state, piece, place.position + 1, piece.size)
    at = picked_from(demand.codes, first.piece_start, end, least, place.position)
    prove picked(demand.codes, first.piece_start, at + 1, least) == place.position + 1
  }
}

spec fn are_of(trials: [Trial], timeline: Timeline, top: Int) -> Bool {
  every trial in trials {
    trial.is_valid() and trial.timeline == timeline and trial.top == top
  }
}

spec fn keep_refusals(before: [Sighting], after: [Sighting]) -> Bool {
  after.size == before.size and every lane, sighting in after {
    sighting.refusal is not none or before[lane].refusal is none
  }
}

// If the candidate hasn't been refused and no pools are merged, it never will be.
spec fn Trial.is_finished(self, sighting: Sighting) -> Bool {
  sighting.refusal is not none or @top < @counts.size - 1 or serves(@merged, @demand())
}

spec fn Trial.may_end(self, sighting: Sighting, scope: Scope) -> Bool {
  @is_valid() and @top == scope.top and match sighting.refusal {
    some(place) => @is_refusal(place)
    none => @is_finished(sighting) or not scope.is_whole(@timeline.demand())
  }
}

proof fn trial_ends(trial: Trial, sighting: Sighting, scope: Scope) {
  require trial.may_end(sighting, scope)
  claim sighting.is_right(trial.counts, trial.timeline, scope)

  if scope.is_whole(trial.timeline.demand()) { nothing_is_merged(trial) }
}

proof fn lane_is_calm<n>(
  trial: Trial,
  pools: LanePools<n>,
  lane: Int,
  state: State,
  lowest: Int,
  moment: Int,
) {
  spec first_slots = trial.timeline.first_slots

  require trial.is_valid(),
    0 <= lowest <= trial.top,
    pools.mirrors(lane, state),
    not state.has_refused
  require tracks(state, trial.merged, trial.demand(), lowest, moment)
  require every pool in lowest..trial.counts.size {
    pools.has_loans(first_slots[pool], first_slots[pool + 1], 0)
  }

  claim is_calm(trial.merged, trial.demand(), trial.merged.size, moment)

  prove every slot, own in trial.timeline.proper_pools {
    own < lowest or state.sources[slot] <= state.proper_pools[slot]
  }

  prove every pool in lowest..trial.merged.size { state.borrowers(pool) == 0 } by {
    holders_between(state, just(pool), state.upward(pool + 1), 0, state.sources.size)
  }

  calm_again(state, trial.merged, trial.demand(), lowest, moment)
}

proof fn nothing_is_merged(trial: Trial) {
  require trial.is_valid(), trial.top == trial.counts.size - 1
  claim trial.merged == trial.counts and trial.demand() == trial.timeline.demand()
}

fn states_after(states: States, piece: [Code]) -> States {
  proof_only(states.map(state => state.after(piece, piece.size)))
}

spec fn are_between_shortages(trials: [Trial], seen: [Sighting], moment: Int) -> Bool {
  seen.size == trials.size
    and every lane, trial in trials { trial.is_between_shortages(seen[lane], moment) }
}

spec fn starts(trials: [Trial], seen: [Sighting], moment: Int) -> [State] {
  require seen.size == trials.size

  range_list(0, trials.size).map(lane => trials[lane].start(seen[lane], moment))
}

// The least counts have enough, and no candidate that's still running has fewer.
spec fn Trial.has_enough(
  self,
  sighting: Sighting,
  least: [Count],
  lowest: Int,
  first: Int,
  last: Int,
) -> Bool {
  @is_valid()
    and 0 <= first <= last <= @demand().codes.size
    and (sighting.refusal is not none or is_at_most(least, @counts))
    and has_enough(least, @timeline.demand(), lowest, first, last)
}

proof fn all_stay_calm(trials: [Trial], seen: [Sighting], least: [Count], first: Int, last: Int) {
  require are_between_shortages(trials, seen, first)
  require every lane, trial in trials {
    trial.has_enough(seen[lane], least, least.size, first, last)
  }

  claim every lane, trial in trials { trial.is_between_shortages(seen[lane], last) } by {
    calm_lasts(trial, seen[lane], least, first, last)
  }
}

proof fn all_are_tracked(
  trials: [Trial],
  seen: [Sighting],
  least: [Count],
  lowest: Int,
  moment: Int,
) {
  require are_between_shortages(trials, seen, moment)
  require every lane, trial in trials {
    lowest <= trial.top
      and trial.has_enough(seen[lane], least, lowest, moment, trial.demand().codes.size)
  }

  claim every lane, trial in trials {
    trial.is_tracked(seen[lane], trial.start(seen[lane], moment), lowest, moment)
  } by {
    tracking_starts(trial, seen[lane], least, lowest, moment)
  }
}

proof fn trials_end(trials: [Trial], seen: [Sighting], scope: Scope) {
  require seen.size == trials.size, every lane, trial in trials { trial.may_end(seen[lane], scope) }
  claim every lane, trial in trials {
    seen[lane].is_right(trial.counts, trial.timeline, scope)
  } by {
    trial_ends(trial, seen[lane], scope)
  }
}
