// Reads the engineer's file, and refuses one that doesn't describe a coordinated network.
import json { Json }
import ./network { Amps, Breaker, Candidate, Goal, Margin, Millis, Network, Setting }

pub type Name = Text where is_name(it), "can't be blank or have control characters"

fn is_name(text: Str) -> Bool {
  not text.is_blank() and not text.char_list().any(char => char.is_unsafe_to_print())
}

pub data NetworkFile is Json {
  margin_ms: Margin,
  fault_currents_amps: List<Amps>,
  breakers: List<Entry>,
}

pub data Entry is Json {
  id: Name,
  fed_by: Name? = none,
  old_ms: List<Millis>,
  new_ms: List<Millis>,
  temporary_ms: Map<Text, List<Millis>> = Map(),
  may_propose: List<Candidate> = [:slower, :faster],
}

pub data Invalid { message: Text }

pub fn parse(source: [u8]) -> Network { decode(source).to_network() }

// This only checks the file's form. `to_network` checks the rest.
pub fn decode(source: [u8]) -> NetworkFile {
  json.decode_strict<NetworkFile>(source) catch e { fail Invalid { message: "{e}" } }
}

pub fn NetworkFile.to_network(self) -> Network {
  currents = @fault_currents_amps
  if currents.is_empty() { fail Invalid { message: "no fault currents are listed" } }
  if Set.of(currents).size < currents.size {
    fail Invalid { message: "a fault current is listed twice" }
  }

  var net = Network.new(@margin_ms, currents), positions = Map<Text, Size>()
  for entry in from_the_source(@breakers) {
    invariant every breaker in net.breakers { positions.has(breaker.id) }

    if positions.has(entry.id) { panic("an id that's listed twice has been refused") }
    feeder = entry.fed_by.map(id => positions.get(id) else panic("a feeder comes first"))
    positions[entry.id] = net.breakers.size

    // allow(slow-guard): it only goes over this breaker's own tables.
    net.add(entry.to_breaker(feeder, currents.size))
  }

  check_margins(net, :rollback, "old")
  check_margins(net, :retune, "new")
  net
}

// Puts each breaker before those that it feeds, and otherwise keeps the file's order.
pub fn from_the_source(entries: [Entry]) -> List<Entry> {
  claim if succeeds {
    every entry in result { entries.has(entry) }
  }

  var ids = Set<Text>()
  for entry in entries {
    if not ids.add(entry.id) { fail Invalid { message: "{entry.id} is listed twice" } }
  }

  var waiting = List<Size>(), below = Map<Text, List<Size>>()
  for at, entry in reverse entries {
    match entry.fed_by {
      none => waiting.push(at)
      some(feeder) if ids.has(feeder) => below.get_or_insert(feeder, []).push(at)
      some(feeder) => fail Invalid { message: "{entry.id} is fed by {feeder}, which isn't listed" }
    }
  }

  var ordered = List<Entry>()
  while waiting.pop() is some(at) {
    ordered.push(entries[at])
    if below.swap_remove(entries[at].id) is some(fed) { waiting.append(fed) }
  }

  if entries.first_where(entry => below.has(entry.id)) is some(entry) {
    fail Invalid { message: "the breakers that feed {entry.id} form a loop" }
  }

  ordered
}

fn Entry.to_breaker(self, feeder: Size?, current_count: Size) -> Breaker {
  var listed: List<Setting> = [
    Setting { name: "old", times: @old_ms },
    Setting { name: "new", times: @new_ms },
  ]
  for name, times in @temporary_ms {
    if not is_name(name) {
      fail Invalid { message: "{@id} has a temporary table with a blank or unprintable name" }
    }

    listed.push(Setting { name: "temporary {name}", times })
  }

  var settings = List<Setting>()
  for setting in listed {
    if setting.times.size != current_count {
      fail Invalid {
        message: "the {setting.name} table of {@id} needs one time for each fault current",
      }
    }

    if not settings.any(known => known.times == setting.times) { settings.push(setting) }
  }

  Breaker { id: @id, feeder, settings, new_setting: if @new_ms == @old_ms { 0 } else { 1 } }
}

fn check_margins(net: Network, goal: Goal, tables: Str) {
  for breaker in net.breakers {
    feeder = net.breakers[breaker.feeder else continue]
    upper = feeder.settings[feeder.target(goal)].times
    lower = breaker.settings[breaker.target(goal)].times
    at = net.find_clash(upper, lower) else continue
    fail Invalid {
      message: "the {tables} tables break the {net.margin} ms margin at {net.currents[at]} A: "
        + "{feeder.id} opens in {upper[at]} ms, and feeds {breaker.id}, which opens in {lower[at]} ms",
    }
  }
}
