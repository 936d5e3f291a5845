// Adopts the tables that a crew has set by hand. All of the rules of --adopt are here.
part of rollout

// Takes each breaker that the survey found on a stray table to be on it, and saves that for later
// runs. If other breakers' unconfirmed writes are all that's in the way, it settles those first.
// Adopts nothing if any one can't be adopted, or if it fails to save the journal. Returns what it
// has adopted.
pub fn Rollout.adopt(edit self, site: io.Folder) -> List<Change> {
  claim if fails or @now.has_stray() { follows(old @now, @now) }
  claim @now.net == (old @now).net
  claim @now.has_stray() or no_write_found_a_stray()
  claim every at, breaker in @now.net.breakers {
    if (old @now).states[at].stray is some(times) {
      if fails or @now.has_stray() {
        @now.states[at] == (old @now).states[at]
      } else {
        (old @contacts)[at] is :ready(_) and is_own(breaker, times)
      }
    }
  }

  if not @now.has_stray() { return [] }
  in_the_way = @writes_to_settle_first()
  @settle(site, in_the_way)

  // A stray table that only turns up now is too late to be adopted, and so stops the others.
  adopted = if @has_stray_at(in_the_way) { none } else { adopted_grid(@now, @revisions()) }
  @is_adoption_refused = adopted is none
  var adoptions = List<Change>()
  if adopted is some(now) {
    journal.save(site, now)
    adoptions = changes_between(@now, now)
    @now = now
  }

  @measure_changes_from_here()
  adoptions
}

fn changes_between(before: Grid, after: Grid) -> List<Change> {
  claim every change in result {
    change.breaker < min(before.states.size, after.states.size)
      and change.to == after.states[change.breaker].confirmed
      and change.to != before.states[change.breaker].confirmed
  }

  var changes = List<Change>()
  for at, state in before.states {
    to = after.states[at].confirmed
    if to != state.confirmed {
      changes.push(Change { breaker: at, from: state.confirmed, to })
    }
  }

  changes
}

fn Rollout.revisions(self) -> List<Revision?> { @contacts.map(contact => contact.revision()) }

// The stray table is one of the breaker's own, it has just been read back, and no write can follow
// it.
spec fn is_adoptable(breaker: Breaker, state: State, revision: Revision?) -> Bool {
  revision is some(shown)
    and (state.unconfirmed is none or (state.unconfirmed is some(write) and shown > write.revision))
    and state.stray is some(times)
    and is_own(breaker, times)
}

// `after` is `before`, but settled on its stray table if it had one.
spec fn is_adopted(breaker: Breaker, before: State, after: State, revision: Revision?) -> Bool {
  match before.stray {
    none => after == before
    some(times) => is_adoptable(breaker, before, revision)
      and after.confirmed < breaker.settings.size
      and breaker.settings[after.confirmed].times == times
      and after.is_settled_on(after.confirmed)
  }
}

pub type Refusal = not_own | no_answer | write_may_come

// The first reason why the breaker's stray table can't be adopted, whatever its neighbors hold.
// `revision` is the one that it has just read that table back with, or none if it didn't answer.
fn refusal(breaker: Breaker, state: State, revision: Revision?) -> Refusal? {
  claim (result is none) == (state.stray is none or is_adoptable(breaker, state, revision))

  times = try state.stray
  if breaker.find_setting(times) is none { return :not_own }
  shown = revision else return :no_answer

  // The write could still arrive, and so could the confirmed table, if that was sent to settle it.
  if state.unconfirmed is some(write) and shown <= write.revision { :write_may_come } else { none }
}

// If an adoption was refused, lists each breaker whose stray table can't be adopted, and why.
pub fn Rollout.refusals(self) -> List<(Size, Refusal)> {
  if not @is_adoption_refused { return [] }
  var found = List<(Size, Refusal)>()
  for at, breaker in @now.net.breakers {
    reason = refusal(breaker, @now.states[at], @contacts[at].revision()) else continue
    found.push((at, reason))
  }

  found
}

// The state of a breaker that's taken to be on its stray table, if it has one.
fn adopted_state(breaker: Breaker, state: State, revision: Revision?) -> State? {
  claim (result is not none) == (state.stray is none or is_adoptable(breaker, state, revision))
  claim if result is some(after) { is_adopted(breaker, state, after, revision) }

  times = state.stray else return state
  if refusal(breaker, state, revision) is not none { return none }
  State { confirmed: try breaker.find_setting(times) }
}

// Takes every breaker that has a stray table to be on it. Returns none if any one can't be adopted,
// or a margin could then be broken. They're checked together, as one may only be safe with another.
fn adopted_grid(now: Grid, revisions: [Revision?]) -> Grid? {
  require revisions.size == now.states.size
  claim if result is some(after) {
    after.net == now.net and every at, breaker in now.net.breakers {
      is_adopted(breaker, now.states[at], after.states[at], revisions[at])
    }
  }

  var states = List<State>()
  for at, state in now.states {
    states.push(try adopted_state(now.net.breakers[at], state, revisions[at]))
  }

  Grid.new(now.net, states) catch _ { return none }
}

// The writes in the way are only settled if each of their breakers shows its last confirmed table.
fn Rollout.writes_to_settle_first(self) -> List<Size> {
  claim are_distinct(result)
  claim every at in result { at < @now.states.size and @now.states[at].stray is none }

  in_the_way = writes_in_the_way(@now, @revisions())
  if in_the_way.all(at => @shows_confirmed(at)) { in_the_way } else { [] }
}

fn Rollout.shows_confirmed(self, at: Size) -> Bool {
  @contacts[at] is :ready(reading)
    and reading.times == @now.net.times(at, @now.states[at].confirmed)
}

// Lists the breakers whose unconfirmed writes keep the stray tables from being adopted, if those
// could be adopted with every other breaker on its confirmed table.
fn writes_in_the_way(now: Grid, revisions: [Revision?]) -> List<Size> {
  require revisions.size == now.states.size
  claim every index, at in result {
    at < now.states.size
      and now.states[at].stray is none
      and every other in 0..index { result[other] < at }
  }

  claim result.is_empty() or every at, breaker in now.net.breakers {
    now.states[at].stray is none or is_adoptable(breaker, now.states[at], revisions[at])
  }

  settled = now.states.map(state => {
    if state.stray is none { State { confirmed: state.confirmed } } else { copy state }
  })

  without_writes = Grid.new(now.net, settled) catch _ { panic("fewer tables can't break a margin") }
  adopted = adopted_grid(without_writes, revisions) else return []
  var in_the_way = List<Size>()
  for at, state in now.states {
    invariant every index, earlier in in_the_way {
      earlier < at
        and now.states[earlier].stray is none
        and every other in 0..index { in_the_way[other] < earlier }
    }

    if state.stray is none and not adopted.fits(at, state) { in_the_way.push(at) }
  }

  in_the_way
}
