// Reads the breakers as a run begins, and again after its last write.
part of rollout

// Reads every breaker. One that doesn't answer is taken to be as the journal has it.
pub fn Rollout.survey(take now: Grid) -> Rollout {
  claim follows(old now, result.now)
  claim result.now.has_stray() or strays_are_put_right(old now)
  claim result.now.has_stray() or survey_found_no_stray(old now)
  claim result.contacts.size == result.now.states.size
  claim result.is_at_origins()
  claim result.recorded == (old now).states
  claim every at in 0..result.contacts.size { result.has_read_stray(at) }

  // A stray table is on record, whether it was just read or the journal's hasn't been put right.
  claim every breakers.read(id) returned answer {
    if answer is some(reading) {
      any at, breaker in result.now.net.breakers {
        breaker.id == id
          and (is_own(breaker, reading.times) or result.now.states[at].stray == reading.times)
      }
    }
  }

  claim every at, breaker in result.now.net.breakers {
    (old now).states[at].stray is none
      or result.now.states[at].stray is not none
      or has_shown_own_table(breaker)
  }

  readings = read_breakers(now.net, skipping: Set())
  var rollout = Rollout {
    recorded: now.states,
    now,
    contacts: List.filled(readings.size, :lost(:unreachable)),
    resends: ResendCounts.new(),
  }

  for at, reading in readings {
    invariant every later in at..readings.size {
      rollout.now.states[later] == (old now).states[later]
    }

    invariant every done in 0..at {
      rollout.now.states[done].stray is not none
        or (is_expected(old now, done, readings[done])
          and (readings[done] is not none or (old now).states[done].stray is none))
    }

    invariant rollout.contacts.size == readings.size
    invariant every done in 0..at { rollout.has_read_stray(done) }
    invariant every done in 0..at {
      if readings[done] is some(shown) {
        is_own(rollout.now.net.breakers[done], shown.times)
          or rollout.now.states[done].stray == shown.times
      }
    }

    rollout.hear(at, reading)
  }

  rollout.measure_changes_from_here()
  rollout
}

// If the breaker has a stray table and is in contact, it has just read that table back.
spec fn Rollout.has_read_stray(self, at: Int) -> Bool {
  if @contacts[at] is :ready(reading) and @now.states[at].stray is some(times) {
    has_read_back(@now.net.breakers[at].id, reading) and reading.times == times
  }
}

// A crew may have set a table at any breaker since it was last read.
fn Rollout.read_again(edit self) {
  claim follows(old @now, @now)

  for at, answer in read_breakers(@now.net, skipping: @frozen()) {
    // A run that a stray table has stopped stays stopped, even if that's been put right since.
    is_put_right = @now.states[at].stray is not none
      and answer is some(reading)
      and @now.expects(at, reading.times)
    if @contacts[at] is :ready(_) and not is_put_right { @hear(at, answer) }
  }
}

// Reads many breakers at once. One that's skipped, or doesn't answer, has no reading.
fn read_breakers(net: Network, skipping: Set<Size>) -> List<Reading?> {
  claim result.size == net.breakers.size
  claim every at, answer in result {
    if answer is some(reading) { has_read_back(net.breakers[at].id, reading) }
  }

  claim every breakers.read(id) returned answer {
    any at, breaker in net.breakers { breaker.id == id and result[at] == answer }
  }

  tasks.map_index(net.breakers.size, max_tasks: max_calls, at => {
    if skipping.has(at) { none } else { breakers.read(net.breakers[at].id) }
  })
}

// Takes in what a breaker has read back, or that it didn't answer.
fn Rollout.hear(edit self, at: Size, answer: Reading?) {
  match answer {
    some(reading) => {
      @now.observe(at, reading)
      @contacts[at] = :ready(reading)
    }
    none => @contacts[at] = :lost(:unreachable)
  }
}
