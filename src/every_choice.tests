// A slow model of proposing, which tries every order with each choice of candidates. It follows
// NOTES.md, and works out the candidates for itself.
import ./every_order { allowed_orders }
import ./grid { State }
import ./network { Candidate, Millis }
import ./network_file { NetworkFile }
import ./samples { network_of }

pub data Pick { id: Text, candidate: Candidate, times: List<Millis> }
pub data Merit { unfinished: Int, tables: Int, slower: Int }

pub fn allowed_picks(file: NetworkFile) -> List<Pick> {
  file.breakers.flat_map(entry => entry.may_propose.map(candidate => Pick {
    id: entry.id,
    candidate,
    times: List.filled_by(entry.old_ms.size, at => {
      [entry.old_ms[at], entry.new_ms[at]].sorted()[if candidate is :slower { 1 } else { 0 }]
    }),
  }))
}

// What the best order can do, once these tables are approved.
pub fn merit(file: NetworkFile, picks: [Pick], max_writes: Int) -> Merit {
  var entries = copy file.breakers
  for edit entry in entries {
    for index, pick in picks {
      if pick.id == entry.id { entry.temporary_ms["pick {index}"] = pick.times }
    }
  }

  net = network_of(entries)
  start = List.filled(entries.size, State { confirmed: 0 })
  orders = allowed_orders(net, start, :retune, Set(), max_writes)
  Merit {
    unfinished: orders.map(order => order.score(net, :retune).unfinished).min()
      else panic("doing nothing is allowed"),
    tables: picks.size,
    slower: picks.count(pick => pick.candidate is :slower),
  }
}

// No choice finishes more than all of them together, so the best is the first to match that.
pub fn best_merit(file: NetworkFile, max_writes: Int) -> Merit {
  all = allowed_picks(file)
  var choices: List<List<Pick>> = [[]]
  for pick in all { choices += choices.map(choice => choice + [pick]) }
  choices.sort_by(choice => (choice.size, choice.count(pick => pick.candidate is :slower)))

  fewest = merit(file, all, max_writes).unfinished
  for choice in choices {
    found = merit(file, choice, max_writes)
    if found.unfinished == fewest { return found }
  }

  panic("the last choice has them all")
}
