// The terms for the claims about a run. They set what it records beside what it has really sent to
// the breakers, and what they have read back.
import ./breakers { Breakers, has_moved_past, has_shown }
import ./grid { Grid, Reading, Revision, is_own, may_show }
import ./network { Breaker, Millis, Network }
import ./waves { Step }

// This grid keeps the margins whether or not the write arrives, and is waiting for it. It waits
// for a write to an earlier revision too, since that can't arrive once the later one can't.
pub spec fn allows_for(saved: Grid, id: Str, revision: Revision, times: [Millis]) -> Bool {
  any at, state in saved.states {
    settings = saved.net.breakers[at].settings
    saved.net.breakers[at].id == id
      and state.unconfirmed is some(write)
      and revision <= write.revision
      and (times == settings[write.setting].times or times == settings[state.confirmed].times)
  }
}

// Each write that has been sent is still waited for, or can no longer arrive.
pub spec fn remembers_every_write(now: Grid) -> Bool {
  every Breakers.write(id, revision, times) returned _ {
    allows_for(now, id, revision, times) or has_moved_past(id, revision)
  }
}

// The later grid has all of the earlier one's unconfirmed writes and confirmed tables, except where
// a breaker has read back otherwise.
pub spec fn follows(earlier: Grid, later: Grid) -> Bool {
  later.net == earlier.net and every at, breaker in earlier.net.breakers {
    (was, now) = (earlier.states[at], later.states[at])
    is_same_table = now.confirmed == was.confirmed
    is_read_back = has_shown(breaker.id, breaker.settings[now.confirmed].times)
    match was.unconfirmed {
      none => is_same_table or is_read_back
      some(write) => (is_same_table and now.unconfirmed == write)
        or (is_read_back and has_moved_past(breaker.id, write.revision))
    }
  }
}

pub spec fn has_read_back_step(net: Network, step: Step) -> Bool {
  breaker = net.breakers[step.breaker]
  has_shown(breaker.id, breaker.settings[step.setting].times)
}

// The grid has a breaker with this id, which may be holding this table.
pub spec fn expects(known: Grid, id: Str, times: [Millis]) -> Bool {
  any at, breaker in known.net.breakers {
    breaker.id == id and may_show(breaker, known.states[at], times)
  }
}

// The breaker didn't answer, or showed a table that it may be holding.
pub spec fn is_expected(known: Grid, at: Int, answer: Reading?) -> Bool {
  if answer is some(reading) {
    0 <= at < known.states.size
      and may_show(known.net.breakers[at], known.states[at], reading.times)
  }
}

// Each breaker that had a stray table has read back one that it was given.
pub spec fn strays_are_put_right(known: Grid) -> Bool {
  every at, breaker in known.net.breakers {
    known.states[at].stray is none
      or any Breakers.read(id) returned :reading(reading) {
        id == breaker.id and may_show(breaker, known.states[at], reading.times)
      }
  }
}

// Each table that was read at the start of the run is one that its breaker may be holding.
pub spec fn survey_found_no_stray(known: Grid) -> Bool {
  every breakers.read(id) returned answer {
    if answer is some(reading) { expects(known, id, reading.times) }
  }
}

// So is each table that was read back after a write.
pub spec fn no_write_found_a_stray() -> Bool {
  every breakers.write_and_read_back(delivery, _) returned answer {
    if answer is some(reading) { delivery.expected.has(reading.times) }
  }
}

pub spec fn has_shown_own_table(breaker: Breaker) -> Bool {
  any Breakers.read(id) returned :reading(reading) {
    id == breaker.id and is_own(breaker, reading.times)
  }
}

// Each breaker that had a stray table has read back one of its own, whether or not it was given it.
pub spec fn strays_are_read_again(known: Grid) -> Bool {
  every at, breaker in known.net.breakers {
    known.states[at].stray is none or has_shown_own_table(breaker)
  }
}

// Each table that was read at the start of the run is one of its breaker's own.
pub spec fn survey_found_own_tables(net: Network) -> Bool {
  every breakers.read(id) returned answer {
    if answer is some(reading) {
      any breaker in net.breakers { breaker.id == id and is_own(breaker, reading.times) }
    }
  }
}
