// Networks that several of the commands' tests use, and what's known of their sites.
import ../network { Goal, Millis }
import ../samples { example, times_of }
import ./site_files { BreakerFile, JournalEntry, SavedBreaker, SentWrite, held_by, write_site }

pub const example_waves = """
  wave 1: north -> temporary slow
  wave 1: school -> new
  wave 1: docks -> new
  wave 2: mill -> new
  wave 2: south -> new
  wave 3: intake -> new
  wave 3: north -> new

  """

// The tables that the breakers of the example's site really hold.
pub fn held() -> List<List<Millis>> { example().breakers.map(breaker => held_by(breaker.id)) }

pub fn is_at(goal: Goal) -> Bool {
  held() == times_of(example(), example().breakers.map(breaker => breaker.target(goal)))
}

// South on new breaks the margin with docks on old.
pub const pair_json = """
  \{"margin_ms": 200, "fault_currents_amps": [1000, 4000], "breakers": [
    \{"id": "south", "old_ms": [1800, 1100], "new_ms": [1500, 900]},
    \{"id": "docks", "fed_by": "south", "old_ms": [1500, 800], "new_ms": [1200, 600]}]}
  """

pub const south_old: List<Millis> = [1800, 1100]
pub const south_new: List<Millis> = [1500, 900]

// South has taken no write, either because it's new or because none has arrived.
pub const unwritten_south = BreakerFile { revision: 0, times_ms: south_old }

// Writes a site for the pair, at which south has an unconfirmed write and docks is confirmed on
// new.
pub fn leave_south_in_doubt(from: [Millis], to: [Millis], revision: Int, south: BreakerFile) {
  unconfirmed = SentWrite { times_ms: to, revision }
  write_site(
    [1000, 4000],
    [
      SavedBreaker {
        id: "south",
        entry: JournalEntry { confirmed_ms: from, unconfirmed },
        file: south,
      },
      SavedBreaker {
        id: "docks",
        entry: JournalEntry { confirmed_ms: [1200, 600] },
        file: BreakerFile { revision: 1, times_ms: [1200, 600] },
      },
    ],
  )
}

// North and mill cross, and get past each other by way of north's temporary table.
pub const fork_json = """
  \{"margin_ms": 200, "fault_currents_amps": [1000, 12000], "breakers": [
    \{"id": "mill", "fed_by": "north", "old_ms": [1200, 100], "new_ms": [800, 300]},
    \{"id": "north", "old_ms": [1400, 300], "new_ms": [1000, 500],
      "temporary_ms": \{"slow": [1400, 500]}},
    \{"id": "school", "fed_by": "north", "old_ms": [600, 80], "new_ms": [500, 60]}]}
  """
