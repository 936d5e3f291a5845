// The temporary tables that may be proposed for a breaker.
import json
import ./network { Candidate, Millis }
import ./network_file { Entry, Invalid, NetworkFile, from_the_source }

// One of the candidates of the breaker `id`, and the name that it would be approved under.
pub data Table { id: Text, candidate: Candidate, name: Text, times: List<Millis> }

// The table is a candidate that this breaker allows, and wouldn't replace one that's approved.
spec fn is_allowed(entry: Entry, offer: Table) -> Bool {
  offer.id == entry.id
    and entry.may_propose.has(offer.candidate)
    and not entry.temporary_ms.has(offer.name)
    and offer.times.size == entry.old_ms.size
    and offer.times.size == entry.new_ms.size
    and every at, time in offer.times {
      (was, next) = (entry.old_ms[at], entry.new_ms[at])
      (time == was or time == next) and match offer.candidate {
        :slower => time >= was and time >= next
        :faster => time <= was and time <= next
      }
    }
}

pub spec fn is_offered(file: NetworkFile, offer: Table) -> Bool {
  any entry in file.breakers { is_allowed(entry, offer) }
}

// Lists a valid file's allowed tables in the network's order, with a breaker's slower first.
pub fn allowed(file: NetworkFile) -> List<Table> {
  claim if succeeds {
    every offer in result { is_offered(file, offer) }
  }

  var offers = List<Table>()
  for entry in from_the_source(file.breakers) {
    for candidate in Candidate.all {
      if entry.may_propose.has(candidate) { offers.push(Table.new(entry, candidate)) }
    }
  }

  offers
}

fn Table.new(entry: Entry, candidate: Candidate) -> Table {
  require entry.old_ms.size == entry.new_ms.size
  claim if entry.may_propose.has(candidate) { is_allowed(entry, result) }

  times: List<Millis> = List.filled_by(entry.old_ms.size, at => match candidate {
    :slower => max(entry.old_ms[at], entry.new_ms[at])
    :faster => min(entry.old_ms[at], entry.new_ms[at])
  })

  Table { id: entry.id, candidate, name: free_name(entry, candidate), times }
}

fn free_name(entry: Entry, candidate: Candidate) -> Text {
  claim not entry.temporary_ms.has(result)

  var name: Text = candidate.name, number = 1
  while entry.temporary_ms.has(name) {
    number += 1
    name = "{candidate.name}-{number}"
  }

  name
}

// Copies a valid network file, with these tables after each breaker's own temporary ones. It edits
// the JSON itself, so that no other field is added, dropped or moved.
pub fn add_to_copy(source: [u8], offers: [Table]) -> Text {
  var document = json.parse(source).tree() catch e { fail Invalid { message: "{e}" } }
  var indexes = Map<Text, Size>()
  for index, entry in document.list_at("breakers") else panic("a valid file lists its breakers") {
    indexes[entry.get("id")?.as_text() else panic("each breaker in a valid file has an id")] = index
  }

  for offer in offers {
    index = indexes.get(offer.id) else panic("a table is for one of the file's breakers")
    times: json.Tree = :list(offer.times.map(time => json.from_int(time)))
    if not document.put_at(["breakers", "{index}", "temporary_ms", offer.name], times) {
      panic("a valid file has its temporary tables in an object")
    }
  }

  json.pretty(document.json()) + "\n"
}
