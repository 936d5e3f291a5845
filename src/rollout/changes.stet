// Works out which changes a run has made, for its report.
part of rollout

// A breaker has gone from one of its settings to another.
pub data Change { breaker: Size, from: Size, to: Size }

// A breaker as the survey left it, or the adoption if there was one, and the setting that it had.
data Origin { found: State, found_on: Size }
  where found.unconfirmed is not none or found_on == found.confirmed

// What a crew has set, or a replacement came with, isn't the run's change.
fn Rollout.measure_changes_from_here(edit self) {
  @origins = List.filled_by(@now.states.size, at => {
    Origin { found: @now.states[at], found_on: @found_on(at) }
  })
}

// Each origin has its breaker as it is now.
spec fn Rollout.is_at_origins(self) -> Bool {
  @origins.size == @now.states.size
    and every at, origin in @origins { origin.found == @now.states[at] }
}

// The setting that the breaker has changed from, if it has changed.
fn Origin.changed_from(self, recorded: State, now: State) -> Size? {
  // Until an earlier run's write is settled, there's no telling which table the breaker will keep.
  if @found.unconfirmed is some(write) and now.unconfirmed == write { return none }
  if now.confirmed != @found_on { return @found_on }

  // This run hasn't moved it. But if an earlier run's write did, that run couldn't confirm it and
  // didn't report it, so this one does.
  is_on_earlier_write = @found_on == recorded.latest() and @found_on != recorded.confirmed
  if is_on_earlier_write { recorded.confirmed } else { none }
}

// Lists the changes that the run has confirmed so far.
pub fn Rollout.changes(self) -> List<Change> {
  claim every change in result {
    at = change.breaker
    at < min(@now.states.size, min(@recorded.size, @origins.size))
      and change.to == @now.states[at].confirmed
      and (change.to != @origins[at].found.confirmed
        or change.to != @recorded[at].confirmed
        or (@origins[at].found.unconfirmed is some(write) and @now.states[at].unconfirmed != write))
  }

  var changes = List<Change>()
  for at, state in @now.states {
    from = @origins[at].changed_from(@recorded[at], state) else continue
    changes.push(Change { breaker: at, from, to: state.confirmed })
  }

  changes
}
