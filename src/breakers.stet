// The link to the breakers, and how it's used when calls get lost.
import backoff
import ./grid { Reading, Revision }
import ./network { Millis }

pub port Breakers {
  read(id: Str) within 2s -> reading(Reading) | no_answer

  // The breaker takes the table, and adds one to its revision, only if that's still `revision`.
  write(id: Str, revision: Revision, times: [Millis]) within 2s -> sent | no_answer
}

const max_attempts = 3

pub spec fn has_read_back(id: Str, reading: Reading) -> Bool {
  any Breakers.read(asked) returned :reading(answer) { asked == id and answer == reading }
}

pub spec fn has_shown(id: Str, times: [Millis]) -> Bool {
  any Breakers.read(asked) returned :reading(answer) { asked == id and answer.times == times }
}

// A write that was aimed at this revision can no longer arrive.
pub spec fn has_moved_past(id: Str, revision: Revision) -> Bool {
  any Breakers.read(asked) returned :reading(answer) { asked == id and answer.revision > revision }
}

// Returns none if the breaker doesn't answer.
pub fn read(id: Str) -> Reading? {
  claim if result is some(reading) { has_read_back(id, reading) }
  claim every Breakers.read(_) returned answer {
    if answer is :reading(reading) { result == reading }
  }

  var retries = backoff.Backoff.new(max_attempts)
  loop {
    if Breakers.read(id) is :reading(reading) { return reading }
    if not retries.wait() { return none }
  }
}

// Shared by the writes that are sent together, so that a stray table stops all of them.
pub shared port Alarm = Flag { raise, is_raised }

pub type Flag { is_set: Bool }

pub fn Flag.new() -> Flag { Flag { is_set: false } }
fn Flag.raise(edit self) { @is_set = true }
fn Flag.is_raised(self) -> Bool { @is_set }

// Sends a table until the breaker reads back a later revision. Returns the last thing that it read
// back, if anything. A table that isn't `expected` raises the alarm, and after that it only reads.
//
// A breaker that's behind `revision` is a replacement, and an earlier write could still reach it
// once it gets there. So it's stepped past, from the revision that it has `shown`, by sending it
// the table that it already has. If it starts out behind, that table has to be `times`.
pub fn write_and_read_back(
  id: Str,
  revision: Revision,
  times: [Millis],
  expected: [List<Millis>],
  shown: Revision,
  edit resends_left: Size,
) -> Reading? {
  claim if result is some(reading) { has_read_back(id, reading) }
  claim before Breakers.write(_, _, _) { last Alarm.is_raised returned false }
  claim every Breakers.write(to, aimed_at, given) returned _ {
    to == id and aimed_at <= revision and (given == times or expected.has(given))
  }

  // A stray table is the last thing that's read, and the caller and the other tasks hear of it.
  claim every Breakers.read(_) returned answer {
    if answer is :reading(reading) and not expected.has(reading.times) { result == reading }
  }

  claim if result is some(reading) and not expected.has(reading.times) { Alarm.raise called }

  var retries = backoff.Backoff.new(max_attempts), latest: Reading? = none
  var aim = min(shown, revision), sent = copy times, is_resend = shown < revision
  loop {
    invariant aim <= revision and (sent == times or expected.has(sent))
    invariant every Breakers.read(_) returned answer {
      if answer is :reading(reading) { expected.has(reading.times) }
    }

    // Only a reading counts: a write with no answer may have arrived, and one that was sent may
    // have been lost. Sending it again is harmless, since the breaker takes it at most once.
    is_spent = is_resend and resends_left == 0
    if not is_spent and not Alarm.is_raised() {
      if is_resend { resends_left -= 1 }
      _ = Breakers.write(id, aim, sent)
    }

    if Breakers.read(id) is :reading(reading) {
      if not expected.has(reading.times) {
        Alarm.raise()
        return reading
      }

      if reading.revision > revision or is_spent or Alarm.is_raised() { return reading }
      if reading.revision != aim {
        aim = reading.revision
        sent = if aim < revision { reading.times } else { times }
        is_resend = sent == reading.times
        (retries, latest) = (backoff.Backoff.new(max_attempts), none)
        continue
      }

      latest = reading
    }

    if not retries.wait() { return latest }
  }
}
