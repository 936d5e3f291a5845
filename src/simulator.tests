import system { FakeDisk }
import ./breakers { Alarm, Delivery, Resends }
import ./network_file { Entry }
import ./samples { example, network_of }

with Fs, Disk, FileInfo, FileControl = FakeDisk.new()
with Alarm = breakers.Flag.new(), Resends = breakers.ResendCounts.new()

const untouched = Reading { revision: 0, times: [600, 300, 80] }
const written = Reading { revision: 1, times: [1, 2, 3] }

fn write_to_school(times: [Millis]) -> Reading? {
  expected: List<List<Millis>> = [untouched.times, written.times, [4, 5, 6], [0, 0, 0], [1, 1, 1]]
  breakers.write_and_read_back(Delivery { id: "school", revision: 0, times, expected }, untouched)
}

test "a breaker takes a write only at the revision that it's aimed at" {
  site = io.Folder.open_or_create("site")
  create(site, example())
  with Breakers = Simulator { site } {
    expect breakers.read("school") == untouched
    expect write_to_school([1, 2, 3]) == written
    expect write_to_school([4, 5, 6]) == written
  }
}

test "each fault shows as it should, and leaves what it should once it's cleared" {
  (fault, during, after) = each<(Fault, Reading?, Reading)>(
    (Fault.unreachable, none, untouched),
    (Fault.dies_after_write, none, written),
    (Fault.delays_writes, some(untouched), written),
  )
  site = io.Folder.open_or_create("site")
  create(site, example())
  with Breakers = Simulator { site } {
    set_fault(site, "school", fault)
    expect write_to_school([1, 2, 3]) == during
    set_fault(site, "school", :healthy)
    expect breakers.read("school") == after
  }
}

test "a delayed write arrives once, at the first change of fault" (faults: List<Fault>) {
  site = io.Folder.open_or_create("site")
  create(site, example())
  set_fault(site, "school", :delays_writes)
  with Breakers = Simulator { site } { _ = write_to_school(written.times) }

  for at, fault in faults {
    set_fault(site, "school", fault)
    has_changed = faults[..at + 1].any(given => given is not :delays_writes)
    device = load(site, "school")
    expect Reading { revision: device.revision, times: device.times_ms }
      == if has_changed { written } else { untouched }
  }
}

test "of two writes at once to one revision, the breaker takes one" {
  site = io.Folder.open_or_create("site")
  create(site, example())
  with Breakers = Simulator { site } {
    readings = simulate(only: [], () => { tasks.map_index(2, at => write_to_school([at, at, at])) })

    expect readings[0] == readings[1] and readings[0]?.revision == 1
  }
}

test "each id has a breaker of its own, whatever its length and characters" {
  stem =
    each("x", ".", "/", "%", "+", "я", "変").repeat(each(1, 2, 28, 42, 83, 249, 250, 251, 2000))
  ids = ["", "1", "2"].map(ending => stem + ending)
  site = io.Folder.open_or_create("site")
  create(site, network_of(ids.map(id => Entry { id, old_ms: [9], new_ms: [9] })))
  with Breakers = Simulator { site } {
    for at, id in ids { expect Breakers.write(id, 0, [at]) == :sent }
    for at, id in ids {
      expect breakers.read(id) == Reading { revision: 1, times: [at] }
    }
  }
}

test "a breaker that wasn't set up can't be given a fault" {
  site = io.Folder.open_or_create("site")
  create(site, example())
  expect set_fault(site, "../x", :unreachable) fails Unusable {
    message: "there's no simulated breaker ../x",
  }
}
