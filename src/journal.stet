// Saves what each breaker may be holding, so that the next run knows about an unconfirmed write
// even if the breaker can't be asked. Tables are saved as their times, so the network file can be
// edited between runs, for example to approve another temporary table.
import io
import json { Json }
import ./grid { Grid, Revision, State, Write }
import ./network { Amps, Breaker, Millis, Network }

data Journal { fault_currents_amps: List<Amps>, breakers: Map<Text, Entry> }

Journal is Json { is_saved = true }

data Entry { confirmed_ms: List<Millis>, unconfirmed: Sent? = none, stray_ms: List<Millis>? = none }
data Sent { times_ms: List<Millis>, revision: Revision }

pub data Unusable { message: Text }

fn journal_path(site: Path) -> Path { "{site}/journal.json" }

pub fn exists(site: Path) -> Bool { io.exists(journal_path(site)) }

pub fn save(site: Path, now: Grid) {
  claim if succeeds { io.save returned _ }

  io.save(journal_path(site), encode(now))
}

pub fn load(site: Path, net: Network) -> Grid { decode(io.read(journal_path(site)), net) }

fn encode(now: Grid) -> Text {
  var breakers = Map<Text, Entry>()
  for at, state in now.states {
    breakers[now.net.breakers[at].id] = Entry {
      confirmed_ms: now.net.times(at, state.confirmed),
      unconfirmed: state.unconfirmed.map(write => Sent {
        times_ms: now.net.times(at, write.setting),
        revision: write.revision,
      }),
      stray_ms: state.stray,
    }
  }

  json.encode(Journal { fault_currents_amps: now.net.currents, breakers }) + "\n"
}

fn decode(saved: [u8], net: Network) -> Grid {
  journal = json.decode_saved<Journal>(saved) catch e {
    fail Unusable { message: "the journal is damaged: {e}" }
  }

  if journal.fault_currents_amps != net.currents {
    fail Unusable { message: "the site was set up with other fault currents" }
  }

  ids = Set.of(net.breakers.map(breaker => copy breaker.id))
  for id, _ in journal.breakers {
    if not ids.has(id) {
      fail Unusable { message: "the network leaves out the site's {id}" }
    }
  }

  var states = List<State>()
  for breaker in net.breakers {
    entry = journal.breakers.get(breaker.id)
      else fail Unusable { message: "the site has no {breaker.id}" }
    states.push(entry.to_state(breaker))
  }

  Grid.new(net, states) catch clash {
    fail Unusable {
      message: "the tables that {net.breakers[clash.upper].id} and {net.breakers[clash.lower].id} "
        + "may hold don't keep this network's margin",
    }
  }
}

fn Entry.to_state(self, breaker: Breaker) -> State {
  var state = State { confirmed: listed_setting(breaker, @confirmed_ms), stray: @stray_ms }
  if @unconfirmed is some(sent) {
    setting = listed_setting(breaker, sent.times_ms)
    state.unconfirmed = Write { setting, revision: sent.revision }
  }

  state
}

fn listed_setting(breaker: Breaker, times: [Millis]) -> Size {
  breaker.find_setting(times) else fail Unusable {
    message: "{breaker.id} may hold {times}, which the network doesn't list for it",
  }
}
