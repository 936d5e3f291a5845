// Saves what each breaker may be holding, so that the next run knows about an unconfirmed write
// even if the breaker can't be asked. Tables are saved as their times, so the network file can be
// edited between runs, for example to approve another temporary table.
import io
import json { Json }
import ./grid { Grid, Revision, State, Write }
import ./network { Amps, Breaker, Millis, Network }

data Journal { fault_currents_amps: List<Amps>, breakers: Map<Text, Entry> }

Journal is Json { is_saved = true }

data Entry { confirmed_ms: List<Millis>, unconfirmed: Sent? = none, stray_ms: List<Millis>? = none }
data Sent { times_ms: List<Millis>, revision: Revision }

pub data Unusable { message: Text }

const file_name = "journal.json"

pub fn exists(site: io.Folder) -> Bool { site.exists(file_name) }

// The entry has the times of each table that the breaker may hold, and the write that's in doubt.
spec fn Entry.describes(self, breaker: Breaker, state: State) -> Bool {
  @confirmed_ms == breaker.settings[state.confirmed].times
    and @stray_ms == state.stray
    and match state.unconfirmed {
      some(write) => @unconfirmed is some(sent)
        and sent.revision == write.revision
        and sent.times_ms == breaker.settings[write.setting].times
      none => @unconfirmed is none
    }
}

spec fn Journal.describes(self, now: Grid) -> Bool {
  @fault_currents_amps == now.net.currents and every at, breaker in now.net.breakers {
    @breakers.get(breaker.id) is some(entry) and entry.describes(breaker, now.states[at])
  }
}

pub fn save(site: io.Folder, now: Grid) {
  claim if succeeds {
    any io.Folder.save(folder, path, contents, _, is_durable) returned _ {
      folder == site and path == file_name and contents == encode(now).bytes and is_durable
    }
  }

  site.save(file_name, encode(now))
}

pub fn load(site: io.Folder, net: Network) -> Grid {
  claim if succeeds { result.net == net }
  claim if succeeds {
    any io.Folder.read(folder, path, _) returned saved {
      folder == site and path == file_name and result == decode(saved, net)
    }
  }

  decode(site.read(file_name), net)
}

fn encode(now: Grid) -> Text { json.encode(Journal.new(now)) + "\n" }

fn decode(saved: [u8], net: Network) -> Grid {
  journal = json.decode_saved<Journal>(saved) catch e {
    fail Unusable { message: "the journal is damaged: {e}" }
  }

  journal.to_grid(net)
}

fn Journal.new(now: Grid) -> Journal {
  claim result.describes(now)

  var breakers = Map<Text, Entry>()
  for at, state in now.states {
    invariant every done in 0..at {
      breakers.get(now.net.breakers[done].id) is some(entry)
        and entry.describes(now.net.breakers[done], now.states[done])
    }

    breakers[now.net.breakers[at].id] = Entry {
      confirmed_ms: now.net.times(at, state.confirmed),
      unconfirmed: state.unconfirmed.map(write => Sent {
        times_ms: now.net.times(at, write.setting),
        revision: write.revision,
      }),
      stray_ms: state.stray,
    }
  }

  Journal { fault_currents_amps: now.net.currents, breakers }
}

fn Journal.to_grid(self, net: Network) -> Grid {
  claim if succeeds { result.net == net and @describes(result) }

  // No breaker that the site has is forgotten.
  claim if succeeds {
    every id, _ in @breakers {
      any breaker in net.breakers { breaker.id == id }
    }
  }

  if @fault_currents_amps != net.currents {
    fail Unusable { message: "the site was set up with other fault currents" }
  }

  ids = Set.of(net.breakers.map(breaker => copy breaker.id))
  for id, _ in @breakers {
    if not ids.has(id) {
      fail Unusable { message: "the network leaves out the site's {id}" }
    }
  }

  var states = List<State>()
  for at, breaker in net.breakers {
    invariant states.size == at and every done in 0..at {
      @breakers.get(net.breakers[done].id) is some(known)
        and known.describes(net.breakers[done], states[done])
    }

    entry = @breakers.get(breaker.id) else fail Unusable { message: "the site has no {breaker.id}" }
    states.push(entry.to_state(breaker))
  }

  Grid.new(net, states) catch clash {
    fail Unusable {
      message: "the tables that {net.breakers[clash.upper].id} and {net.breakers[clash.lower].id} "
        + "may hold don't keep this network's margin",
    }
  }
}

fn Entry.to_state(self, breaker: Breaker) -> State {
  claim if succeeds { @describes(breaker, result) }

  var state = State { confirmed: listed_setting(breaker, @confirmed_ms), stray: @stray_ms }
  if @unconfirmed is some(sent) {
    setting = listed_setting(breaker, sent.times_ms)
    state.unconfirmed = Write { setting, revision: sent.revision }
  }

  state
}

fn listed_setting(breaker: Breaker, times: [Millis]) -> Size {
  breaker.find_setting(times) else fail Unusable {
    message: "{breaker.id} may hold {times}, which the network doesn't list for it",
  }
}

// Each breaker in one grid is in the other, with the same tables and the same unconfirmed write.
spec fn is_remembered(saved: Grid, loaded: Grid) -> Bool {
  every at, breaker in saved.net.breakers {
    any now_at, listed in loaded.net.breakers {
      (was, now) = (saved.states[at], loaded.states[now_at])
      listed.id == breaker.id
        and listed.settings[now.confirmed].times == breaker.settings[was.confirmed].times
        and listed.settings[now.latest()].times == breaker.settings[was.latest()].times
        and now.unconfirmed?.revision == was.unconfirmed?.revision
        and now.stray == was.stray
    }
  }
}

// The next run is refused, or knows all that this one saved, however the network has been edited.
pub proof fn a_restart_forgets_nothing(saved: Grid, edited: Network) {
  claim (is_remembered(saved, decode(encode(saved), edited))) catch _ { true }
}
