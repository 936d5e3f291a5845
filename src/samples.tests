// Networks that several modules' tests use.
import random
import ./network { Millis, Network }
import ./network_file { Entry, NetworkFile }

pub const example_json: [u8] = embed "../example/network.json"

// The positions of the example's breakers. North and mill can't change without north's temporary
// table, and docks has to change before south.
pub const north = 1
pub const mill = 2
pub const school = 3
pub const south = 4
pub const docks = 5

pub fn example() -> Network {
  network_file.parse(example_json) catch e { panic("{e.message}") }
}

// A network with a margin of 1 ms, and as many fault currents as its tables have times.
pub fn network_of(breakers: [Entry]) -> Network {
  file = NetworkFile {
    margin_ms: 1,
    fault_currents_amps: List.filled_by(breakers[0].old_ms.size, at => 1000 * (at + 1)),
    breakers,
  }

  file.to_network() catch e { panic("{e.message}") }
}

// The margins are tight and the tables often cross, so the order matters, and a temporary table is
// often needed and often not enough.
pub fn random_network(edit rng: random.Rng, size: Size) -> Network {
  var entries = List.filled_by(size, at => Entry {
    id: "b{at}",
    fed_by: if at == 0 or rng.chance(0.1) { none } else { "b{rng.below(at)}" },
    old_ms: [],
    new_ms: [],
  })

  for at in reverse 0..size {
    fed = entries.filter(entry => entry.fed_by == entries[at].id)
    old_ms = just_above(edit rng, fed.map(entry => copy entry.old_ms))
    new_ms = just_above(edit rng, fed.map(entry => copy entry.new_ms))
    entries[at] = Entry { ..entries[at], old_ms, new_ms }
    for name in 0..rng.below(3) {
      entries[at].temporary_ms["{name}"] = List.filled_by(2, current => {
        low = min(old_ms[current], new_ms[current])
        high = max(old_ms[current], new_ms[current])
        [low, high, high, high + 1][rng.below(4)]
      })
    }
  }

  network_of(entries)
}

fn just_above(edit rng: random.Rng, tables: [List<Millis>]) -> List<Millis> {
  List.filled_by(2, current => match tables.map(times => times[current]).max() {
    some(slowest) => slowest + 1 + rng.below(2)
    none => rng.below(5)
  })
}

// The spec's rule, for breakers that really hold these times. It uses none of the program's checks.
pub fn keeps_margins(net: Network, held: [List<Millis>]) -> Bool {
  for at, breaker in net.breakers {
    var behind = breaker.feeder
    while behind is some(upper) {
      for current, time in held[at] {
        if held[upper][current] < time + net.margin { return false }
      }

      behind = net.breakers[upper].feeder
    }
  }

  true
}

pub fn times_of(net: Network, settings: [Size]) -> List<List<Millis>> {
  List.filled_by(settings.size, at => copy net.breakers[at].settings[settings[at]].times)
}

pub fn positions(net: Network) -> List<Size> { List.filled_by(net.breakers.size, at => Size(at)) }
