// Networks that several modules' tests use.
import random
import ./grid { Grid, State, Write }
import ./network { Millis, Network }
import ./network_file { Entry, NetworkFile }

pub const example_json: [u8] = embed "../example/network.json"

// The positions of the example's breakers. North and mill can't change without north's temporary
// table, and docks has to change before south.
pub const north = 1
pub const mill = 2
pub const school = 3
pub const south = 4
pub const docks = 5

pub fn example() -> Network {
  network_file.parse(example_json) catch e { panic("{e.message}") }
}

// A network with a margin of 1 ms, and as many fault currents as its tables have times.
pub fn file_of(breakers: [Entry]) -> NetworkFile {
  NetworkFile {
    margin_ms: 1,
    fault_currents_amps: List.filled_by(breakers[0].old_ms.size, at => 1000 * (at + 1)),
    breakers,
  }
}

pub fn network_of(breakers: [Entry]) -> Network {
  file_of(breakers).to_network() catch e { panic("{e.message}") }
}

// The margins are tight and the tables often cross, so the order matters, and a temporary table is
// often needed and often not enough.
pub fn random_network(edit rng: random.Rng, size: Size, max_temporary: Size = 2) -> Network {
  network_of(random_entries(edit rng, size, max_temporary))
}

pub fn random_entries(edit rng: random.Rng, size: Size, max_temporary: Size) -> List<Entry> {
  var entries = List.filled_by(size, at => Entry {
    id: "b{at}",
    fed_by: if at == 0 or rng.chance(0.1) { none } else { "b{rng.below(at)}" },
    old_ms: [],
    new_ms: [],
  })

  for at in reverse 0..size {
    fed = entries.filter(entry => entry.fed_by == entries[at].id)
    old_ms = just_above(edit rng, fed.map(entry => copy entry.old_ms))
    new_ms = just_above(edit rng, fed.map(entry => copy entry.new_ms))
    entries[at] = Entry { ..entries[at], old_ms, new_ms }
    for name in 0..rng.below(max_temporary + 1) {
      entries[at].temporary_ms["{name}"] = List.filled_by(2, current => {
        low = min(old_ms[current], new_ms[current])
        high = max(old_ms[current], new_ms[current])
        [low, high, high, high + 1][rng.below(4)]
      })
    }
  }

  entries
}

fn just_above(edit rng: random.Rng, tables: [List<Millis>]) -> List<Millis> {
  List.filled_by(2, current => match tables.map(times => times[current]).max() {
    some(slowest) => slowest + 1 + rng.below(2)
    none => rng.below(5)
  })
}

// Any table may clash with any of its feeder's, so routes can be long and changes can compete. Each
// table has a fault current of its own, at which it's slow and those that clash with it are fast.
pub fn tangled_network(edit rng: random.Rng, size: Size) -> Network {
  network_of(tangled_entries(edit rng, size))
}

fn tangled_entries(edit rng: random.Rng, size: Size) -> List<Entry> {
  feeders = List.filled_by(size, at => if at == 0 { none } else { some(rng.below(at)) })
  counts = List.filled_by(size, _ => rng.between(2, 4))
  var tables = List<List<List<Millis>>>(), usual_ms = List<Millis>()
  for at, feeder in feeders {
    usual_ms.push(if feeder is some(upper) { usual_ms[upper] - 4 } else { 4 * size })
    tables.push(List.filled(counts[at], List.filled(4 * size, usual_ms[at])))
    for below in 0..counts[at] {
      current = 4 * at + below
      tables[at][below][current] += 2
      upper = feeder else continue
      for above in 0..counts[upper] {
        must_fit = above == below and below < 2
        if not must_fit and rng.chance(0.4) { tables[upper][above][current] -= 2 }
      }
    }
  }

  List.filled_by(size, at => Entry {
    id: "b{at}",
    fed_by: feeders[at].map(upper => "b{upper}"),
    old_ms: tables[at][0],
    new_ms: tables[at][1],
    temporary_ms: Map.of(tables[at][2..], times => ("{times}", copy times)),
  })
}

// Most neighbors cross, so a table that gets one pair past often needs another further on.
fn crossing_entries(edit rng: random.Rng, size: Size) -> List<Entry> {
  var entries = List<Entry>(), heights = List<Int>()
  for at in 0..size {
    feeder = if at == 0 { none } else { some(max(rng.below(at), rng.below(at))) }
    heights.push(if feeder is some(upper) { heights[upper] - 1 } else { size })
    low = Millis(heights[at])
    var entry = Entry {
      id: "b{at}",
      fed_by: feeder.map(upper => "b{upper}"),
      old_ms: [low + 1, low],
      new_ms: [low, low + 1],
    }

    if rng.chance(0.3) {
      entry.temporary_ms["t"] = List.filled_by(2, _ => low - 1 + rng.below(4))
    }

    entries.push(entry)
  }

  entries
}

// A network of one of those kinds, in which some breakers limit what may be proposed.
pub fn random_file(edit rng: random.Rng, size: Size) -> NetworkFile {
  var entries = match rng.below(3) {
    0 => random_entries(edit rng, size, rng.below(3))
    1 => tangled_entries(edit rng, size)
    else => crossing_entries(edit rng, size)
  }

  for edit entry in entries { entry.may_propose.retain(_ => rng.chance(0.7)) }
  file_of(entries)
}

// The spec's rule, for breakers that really hold these times. It uses none of the program's checks.
pub fn keeps_margins(net: Network, held: [List<Millis>]) -> Bool {
  for at, breaker in net.breakers {
    var behind = breaker.feeder
    while behind is some(upper) {
      for current, time in held[at] {
        if held[upper][current] < time + net.margin { return false }
      }

      behind = net.breakers[upper].feeder
    }
  }

  true
}

// The margins hold whichever of the unconfirmed writes have arrived.
pub fn is_safe_in_any_mix(net: Network, states: [State]) -> Bool {
  var mixes: List<List<Size>> = [states.map(state => state.confirmed)]
  for at, state in states {
    write = state.unconfirmed else continue
    for mix in copy mixes {
      var arrived = copy mix
      arrived[at] = write.setting
      mixes.push(arrived)
    }
  }

  mixes.all(mix => keeps_margins(net, times_of(net, mix)))
}

// A safe state that's some way from the old tables or the new ones. Breakers are often on temporary
// tables, and sometimes in doubt.
pub fn random_grid(edit rng: random.Rng, net: Network) -> Grid {
  from = network.Goal.all[rng.below(2)]
  var states = net.breakers.map(breaker => State { confirmed: breaker.target(from) })
  for _ in 0..rng.below(4 * states.size) {
    at = rng.below(states.size)
    setting = rng.below(net.breakers[at].settings.size)
    var next = copy states
    next[at] = if rng.chance(0.25) and setting != states[at].confirmed {
      State { ..states[at], unconfirmed: Write { setting, revision: 0 } }
    } else {
      State { confirmed: setting }
    }

    if is_safe_in_any_mix(net, next) { states = next }
  }

  Grid.new(net, states) catch _ { panic("a safe state was refused") }
}

pub fn times_of(net: Network, settings: [Size]) -> List<List<Millis>> {
  List.filled_by(settings.size, at => copy net.breakers[at].settings[settings[at]].times)
}

pub fn positions(net: Network) -> List<Size> { List.filled_by(net.breakers.size, at => Size(at)) }
