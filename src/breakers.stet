// The link to the breakers, and how it's used when calls get lost.
import backoff
import ./grid { Reading, Revision }
import ./network { Millis }

pub port Breakers {
  read(id: Str) within 2s -> reading(Reading) | no_answer

  // The breaker takes the table, and adds one to its revision, only if that's still `revision`.
  write(id: Str, revision: Revision, times: [Millis]) within 2s -> sent | no_answer
}

const max_attempts = 3

// The most times in a run that a replaced breaker is sent the table that it already has.
const max_resends = 100

pub spec fn has_read_back(id: Str, reading: Reading) -> Bool {
  any Breakers.read(asked) returned :reading(answer) { asked == id and answer == reading }
}

pub spec fn has_shown(id: Str, times: [Millis]) -> Bool {
  any Breakers.read(asked) returned :reading(answer) { asked == id and answer.times == times }
}

// A write that was aimed at this revision can no longer arrive.
pub spec fn has_moved_past(id: Str, revision: Revision) -> Bool {
  any Breakers.read(asked) returned :reading(answer) { asked == id and answer.revision > revision }
}

// Returns none if the breaker doesn't answer.
pub fn read(id: Str) -> Reading? {
  claim if result is some(reading) { has_read_back(id, reading) }
  claim every Breakers.read(_) returned answer {
    if answer is :reading(reading) { result == reading }
  }

  var retries = backoff.Backoff.new(max_attempts)
  loop {
    if Breakers.read(id) is :reading(reading) { return reading }
    if not retries.wait() { return none }
  }
}

// Shared by the writes that are sent together, so that a stray table stops all of them.
pub shared port Alarm = Flag { raise, is_raised }

pub type Flag { is_set: Bool }

pub fn Flag.new() -> Flag { Flag { is_set: false } }
fn Flag.raise(edit self) { @is_set = true }
fn Flag.is_raised(self) -> Bool { @is_set }

// Shared by all the writes of a run, so that the limit holds however often a breaker is replaced.
pub port Resends {
  // Returns false if the breaker has had all of its resends.
  take_one(id: Str) -> Bool
}

pub shared type ResendCounts { by_id: Map<Text, Size> }

pub fn ResendCounts.new() -> ResendCounts { ResendCounts { by_id: Map() } }

pub ResendCounts is Resends {
  fn take_one(edit self, id: Str) -> Bool {
    edit count = @by_id.get_or_insert(id, 0)
    if count >= max_resends { return false }
    count += 1
    true
  }
}

// A table that's to be sent to the revision of a breaker's unconfirmed write.
pub data Delivery {
  id: Text,
  revision: Revision,
  times: List<Millis>,
  expected: List<List<Millis>>,  // The tables that the journal allows for. Any other is stray.
}

// The write can't arrive once the delivery's revision has passed, and has one of its tables.
pub spec fn Delivery.permits(self, id: Str, revision: Revision, times: [Millis]) -> Bool {
  id == @id and revision <= @revision and (times == @times or @expected.has(times))
}

// One call of `Breakers.write`.
data Message { revision: Revision, times: List<Millis> }

// Decides which table goes to which revision. A breaker that's behind the delivery is a
// replacement, and an earlier write could still reach it once it gets there. So it's stepped
// forward with the table that it already has, which can't break a margin.
fn Delivery.next_message(self, latest: Reading) -> Message {
  if latest.revision < @revision {
    Message { revision: latest.revision, times: latest.times }
  } else {
    Message { revision: @revision, times: @times }
  }
}

// Writes to a breaker until it reads back a later revision than the delivery's, starting from what
// it has `shown`. Returns what it read back after the last message, if anything.
pub fn write_and_read_back(delivery: Delivery, shown: Reading) -> Reading? {
  require delivery.expected.has(shown.times)
  claim if result is some(reading) { has_read_back(delivery.id, reading) }
  claim before Breakers.write(_, _, _) { last Alarm.is_raised returned false }
  claim before Breakers.write(id, revision, times) { delivery.permits(id, revision, times) }
  claim every Breakers.write(id, revision, times) returned _ {
    delivery.permits(id, revision, times)
  }

  // A stray table is the last thing that's read, and the caller and the other tasks hear of it.
  claim every Breakers.read(_) returned answer {
    if answer is :reading(reading) and not delivery.expected.has(reading.times) {
      result == reading
    }
  }

  claim if result is some(reading) and not delivery.expected.has(reading.times) {
    Alarm.raise called
  }

  var latest = copy shown, is_replacement = false
  loop {
    if latest.revision < delivery.revision { is_replacement = true }
    message = delivery.next_message(latest)
    is_resend = is_replacement and message.times == latest.times
    match send_with_retries(delivery, message, is_resend) {
      :moved(reading) => latest = reading
      :ended(answer) => return answer
    }
  }
}

type Outcome =
  | moved(Reading)   // The breaker is at another revision, and isn't yet past the delivery's.
  | ended(Reading?)  // It's past the delivery's revision, or is to be sent nothing more.

// Only a reading counts: a write with no answer may have arrived, and one that was sent may have
// been lost. Sending it again is harmless, since the breaker takes it at most once.
fn send_with_retries(delivery: Delivery, message: Message, is_resend: Bool) -> Outcome {
  var retries = backoff.Backoff.new(max_attempts), unmoved: Reading? = none
  loop {
    was_sent = send_if_allowed(delivery.id, message, is_resend)
    if Breakers.read(delivery.id) is :reading(reading) {
      if not delivery.expected.has(reading.times) {
        Alarm.raise()
        return :ended(reading)
      }

      is_past = reading.revision > delivery.revision
      if is_past or not was_sent or Alarm.is_raised() { return :ended(reading) }
      if reading.revision != message.revision { return :moved(reading) }
      unmoved = reading
    }

    if not retries.wait() { return :ended(unmoved) }
  }
}

// Returns false, and sends nothing, if the resends have run out or a stray table has turned up.
fn send_if_allowed(id: Str, message: Message, is_resend: Bool) -> Bool {
  if is_resend and not Resends.take_one(id) { return false }
  if Alarm.is_raised() { return false }
  _ = Breakers.write(id, message.revision, message.times)
  true
}
