// Simulated breakers. Each is a file in the site's folder, so it keeps its table between commands.
import codec
import file_changes
import io
import json { Json }
import sha256
import system
import tasks
import ./breakers { Breakers }
import ./grid { Reading, Revision }
import ./network { Millis, Network, old_setting }

const round_trip = 10ms

pub type Fault =
  | healthy
  | unreachable
  | dies_after_write  // It takes the next write, and is unreachable from then on.
  | delays_writes     // It answers reads, but a write only arrives once the fault is changed.

data Device {
  revision: Revision = 0,
  times_ms: List<Millis>,
  fault: Fault = :healthy,
  delayed_ms: List<Millis>? = none,
}

Device is Json { is_saved = true }

fn Device.take_table(edit self, times: [Millis]) {
  @times_ms = times
  @revision += 1
}

fn Device.receive(edit self, revision: Revision, times: [Millis]) {
  if revision != @revision { return }
  match @fault {
    :healthy => @take_table(times)
    :unreachable => {}
    :dies_after_write => {
      @take_table(times)
      @fault = :unreachable
    }

    // A later write is aimed at the same revision, so it would arrive too late to count.
    :delays_writes => if @delayed_ms is none { @delayed_ms = times }
  }
}

pub data Unusable { message: Text }

const breakers_folder = "breakers"

fn file_path(name: Str) -> Text { "{breakers_folder}/{name}" }

const max_file_name_bytes = 255

// An id that's too long for a file's name goes by its hash. No encoded id has a plus sign.
fn device_path(id: Str) -> Text {
  var name = "{id.percent_encode()}.json"
  if name.size > max_file_name_bytes { name = "+{codec.hex(sha256.sha256(id))}.json" }
  file_path(name)
}

fn decode(id: Str, saved: [u8]) -> Device {
  json.decode_saved<Device>(saved) catch e {
    fail Unusable { message: "the simulated breaker {id} is damaged: {e}" }
  }
}

fn load(site: io.Folder, id: Str) -> Device {
  saved = site.read(device_path(id)) catch e { fail Unusable { message: "{e}" } }

  // A run that was killed may have left this unsynced, and a table that's been read back must last.
  site.sync(breakers_folder) catch e { fail Unusable { message: "{e}" } }
  decode(id, saved)
}

fn change(site: io.Folder, id: Str, apply: fn(edit Device)) {
  update(site, device_path(id), saved => {
    var device = decode(id, saved)
    apply(edit device)
    concat([json.encode(device), "\n"])
  }) catch io.Error(e) {
    fail Unusable {
      message: if e.reason is :missing { "there's no simulated breaker {id}" } else { "{e}" },
    }
  }
}

// Does what `io.update` does, for a file in an open folder. Updates take turns by the file's lock.
fn update<E>(site: io.Folder, path: Str, revise: fn([u8]) -> List<u8> fails E | io.Error) {
  loop {
    file = site.open_to_write(path, create: false)
    file.lock()

    // The update that had the lock may have put a new file at this name.
    if site.stat(path) != file.stat() { continue }

    saved = file.read_all()
    revised = revise(saved)
    if revised == saved { return site.sync_all([path, breakers_folder]) }
    if replace_if_unchanged(site, path, saved, revised) { return }
  }
}

// A crew takes no lock, so the file is read again at the last moment.
fn replace_if_unchanged(site: io.Folder, path: Str, saved: [u8], revised: [u8]) -> Bool {
  file_changes.with_uncommitted_file_in(site, path, file_changes.SaveOptions {}, draft => {
    draft.file.write_at(0, revised) catch reason { fail site.error(path, reason) }
    match Disk.sync_yielding(draft.file, whole: true) {
      :done => {}
      :failed(reason) => fail site.error(path, reason)
      :timed_out | :canceled | :malformed => fail site.error(path, :canceled)
    }

    if site.read(path) != saved { return false }
    draft.commit_unsynced()
    site.sync(breakers_folder)
    true
  })
}

// The file is a sound breaker's, which has never taken a write and isn't holding one back.
spec fn is_unused(saved: [u8]) -> Bool {
  device = json.decode_saved<Device>(saved) catch _ { return false }
  device.revision == 0 and device.delayed_ms is none
}

// The site's breakers have been listed, and each one has been read and found unused.
spec fn is_found_unused(site: io.Folder) -> Bool {
  last io.Folder.list_names(site, listed) returned names
    and listed == breakers_folder
    and every name in names {
      if name.ends_with(".json") {
        any io.Folder.read(folder, path, _) returned saved {
          folder == site and path == file_path(name) and is_unused(saved)
        }
      }
    }
}

// A breaker's file shows that the site is, or may be, more than an unfinished setup.
pub data Used { file: Text, sign: Text }

// Looks at every breaker that's there, whichever network it came from.
fn check_unused(site: io.Folder) {
  claim if succeeds { is_found_unused(site) }

  for name in site.list_names(breakers_folder) {
    // A save that was killed leaves a file with another ending.
    if not name.ends_with(".json") { continue }

    file = file_path(name)
    saved = site.read(file) catch _ { fail Used { file, sign: "can't be read" } }
    device = json.decode_saved<Device>(saved) catch _ { fail Used { file, sign: "is damaged" } }
    if device.revision > 0 { fail Used { file, sign: "has taken a write" } }
    if device.delayed_ms is not none { fail Used { file, sign: "is holding a write back" } }
  }
}

// Makes a breaker on its old table for each one in the network, unless the site has been used.
pub fn create(site: io.Folder, net: Network) {
  // A site at which any breaker has been used is never changed, and never counts as new.
  claim before io.Folder.save(_, _, _, _, _) { is_found_unused(site) }
  claim if succeeds { is_found_unused(site) }
  claim never uses files except [files.read, io.Folder.make_folders, io.Folder.save]

  site.make_folders(breakers_folder)
  check_unused(site)
  _ = tasks.map(net.breakers, max_tasks: 16, breaker => {
    device = Device { times_ms: breaker.settings[old_setting].times }
    site.save(device_path(breaker.id), json.encode(device) + "\n")
  })
}

pub fn set_fault(site: io.Folder, id: Str, fault: Fault) {
  change(site, id, (edit device) => {
    if device.fault == fault { return }
    device.fault = fault
    if device.delayed_ms.take() is some(times) { device.take_table(times) }
  })
}

// A call that ran out of time is just one that got no answer.
fn log_failure(failure: Unusable) {
  if not tasks.is_canceled() { Log.line("retune: {system.unquoted_line(failure.message)}") }
}

pub type Simulator { site: read io.Folder }

pub fn Simulator.new(site: io.Folder) -> Simulator { Simulator { site } }

pub Simulator is Breakers {
  fn read(self, id: Str) -> Breakers.read {
    if tasks.sleep(round_trip) is not :woke { return :no_answer }
    device = load(@site, id) catch e {
      log_failure(e)
      return :no_answer
    }

    if device.fault is :unreachable { return :no_answer }
    :reading(Reading { revision: device.revision, times: device.times_ms })
  }

  fn write(self, id: Str, revision: Revision, times: [Millis]) -> Breakers.write {
    if tasks.sleep(round_trip) is not :woke { return :no_answer }
    change(@site, id, (edit device) => device.receive(revision, times)) catch e {
      log_failure(e)
      return :no_answer
    }

    :sent
  }
}
