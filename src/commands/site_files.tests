// Reads and writes the simulated machine's files, as a crew or an earlier run might have. The site
// is the one in the folder `site`. Its formats are written out again here, so that a change to the
// program's own types can't go unnoticed.
import json { Json }
import server/scenarios { read_file, write_file }
import ../network { Millis }

pub data BreakerFile {
  revision: Int,
  times_ms: List<Millis>,
  fault: Text? = none,
  delayed_ms: List<Millis>? = none,
}

pub data Journal { fault_currents_amps: List<Int>, breakers: Map<Text, JournalEntry> }

pub data JournalEntry {
  confirmed_ms: List<Millis>,
  unconfirmed: SentWrite? = none,
  stray_ms: List<Millis>? = none,
}

pub data SentWrite { times_ms: List<Millis>, revision: Int }

BreakerFile is Json
Journal is Json

pub fn breaker_path(id: Str) -> Text { "site/breakers/{id}.json" }

pub fn read_breaker(id: Str) -> BreakerFile {
  json.decode<BreakerFile>(read_file(breaker_path(id)) else panic("a breaker's file is missing"))
}

pub fn write_breaker(id: Str, file: BreakerFile) { write_file(breaker_path(id), json.encode(file)) }

// The table that a simulated breaker really holds.
pub fn held_by(id: Str) -> List<Millis> { read_breaker(id).times_ms }

pub fn revision_of(id: Str) -> Int { read_breaker(id).revision }

// A crew mends a breaker's link, and sets a table at its panel.
pub fn set_by_hand(id: Str, times: [Millis]) {
  write_breaker(id, BreakerFile { revision: revision_of(id) + 1, times_ms: times })
}

pub fn read_journal() -> Journal {
  json.decode<Journal>(read_file("site/journal.json") else panic("the journal is missing"))
}

// A breaker as a site has it on disk.
pub data SavedBreaker { id: Text, entry: JournalEntry, file: BreakerFile }

// Writes a whole site, without `setup`.
pub fn write_site(fault_currents_amps: [Int], saved: [SavedBreaker]) {
  breakers = Map.of(saved, breaker => (copy breaker.id, copy breaker.entry))
  write_file("site/journal.json", json.encode(Journal { fault_currents_amps, breakers }))
  for breaker in saved { write_breaker(breaker.id, breaker.file) }
}

pub fn all_files() -> Map<Text, List<u8>> {
  var files = Map<Text, List<u8>>()
  scenarios.main_host().edit_disk(disk => files = disk.files)
  files
}

// The files below a folder, by their paths from it.
pub fn files_in(folder: Str) -> Map<Text, List<u8>> {
  var files = Map<Text, List<u8>>()
  for path, contents in all_files() {
    if path.strip_prefix("{folder}/") is some(name) { files[name] = contents }
  }

  files
}
