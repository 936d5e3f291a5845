// Tests of `setup` and `fault`, which make simulated breakers and make them fail.
import json
import tasks
import server/scenarios { CommandResult, read_file, remove_file, run_command, write_file }
import ../main { give_fault, refused, with_network, with_site }
import ../network { Millis }
import ../network_file { Entry }
import ../samples { example_json }
import ./networks { example_waves, held, is_at, pair_json }
import ./site_files { BreakerFile, all_files, breaker_path, set_by_hand, write_breaker }

test "a site is set up once, and its breakers can be given faults" with scenarios {
  with_site(example_json, () => {
    expect run_command("setup net.json site") == refused("site is already set up")
    expect run_command("fault site mill dies-after-write") == CommandResult {}
    expect run_command("fault site dam healthy") == refused("there's no simulated breaker dam")
    expect run_command("fault site mill tired").exit_code == 2
  })
}

test "a breaker can have a long name in another alphabet" with scenarios {
  id = "Подстанция Северная, ячейка 12, выключатель ввода"
  with_site(example_json.replace("school", id), () => {
    expect run_command("apply net.json site").stdout.contains("changed: {id}: old -> new\n")
  })
}

test "setup doesn't reset a retuned site that has lost its journal" with scenarios {
  with_site(example_json, () => {
    expect run_command("apply net.json site").exit_code == 0
    remove_file("site/journal.json")
    expect run_command("setup net.json site") == refused(
      "the journal of site is missing, and breakers/docks.json has taken a write. "
        + "Set up a new site in a fresh folder."
    )

    expect is_at(:retune) and read_file("site/journal.json") is none
    expect run_command("{each("apply", "rollback")} net.json site").exit_code == 2
  })
}

fn expect_setup_to_be_refused() {
  before = all_files()
  result = run_command("setup net.json site")
  expect result.exit_code == 2 and result.stdout == ""
  expect result.stderr.starts_with("retune: the journal of site is missing, and breakers/")
  expect all_files() == before
}

// None of these breakers feeds another.
fn flat_network(ids: [Text], old_ms: Millis, new_ms: Millis) -> Text {
  json.encode(samples.file_of(ids.map(id => Entry { id, old_ms: [old_ms], new_ms: [new_ms] })))
}

test "without a journal, setup leaves a site as it is if any breaker has been used" with scenarios {
  // Their files have a plain name, a hidden one, one like an unfinished save's, and a hashed one.
  ids: List<Text> = ["a", ".b", ".a.json.0123456789abcdef.saving~", "я".repeat(99)]
  used = each(0..4)
  entries = List.filled_by(ids.size, at => {
    Entry { id: ids[at], old_ms: [5], new_ms: [if at == used { 6 } else { 5 }] }
  })

  with_site(json.encode(samples.file_of(entries)), () => {
    give_fault(ids[used], each("healthy", "dies-after-write", "delays-writes"))
    _ = run_command("apply net.json site")
    if each(true, false) { _ = run_command("rollback net.json site") }

    remove_file("site/journal.json")
    write_file("net.json", flat_network(if each(true, false) { ids } else { ["other"] }, 5, 6))
    expect_setup_to_be_refused()
  })
}

test "without a journal, setup doesn't replace a breaker that's damaged or can't be read"
    with scenarios {
  with_site(example_json, () => {
    remove_file("site/journal.json")
    id = each("school", "unlisted")
    path = breaker_path(id)
    match each<Text?>("", `{"revision":0}`, `{"revision":-1,"times_ms":[1]}`, "[]", none) {
      some(contents) => write_file(path, contents)
      none => {
        write_breaker(id, BreakerFile { revision: 0, times_ms: [1] })
        scenarios.main_host().edit_disk(disk => disk.denied = [path])
      }
    }

    expect_setup_to_be_refused()
  })
}

test "a site that was never written can be set up again, whatever else is there" with scenarios {
  with_site(example_json, () => {
    give_fault("docks", each("unreachable", "dies-after-write", "delays-writes"))
    write_breaker("school", BreakerFile { revision: 0, times_ms: [450, 450] })
    write_file("site/breakers/.mill.json.0123456789abcdef.saving~", `{"revis`)
    write_file("site/breakers/notes.txt", "Ask about the docks.")
    remove_file("site/journal.json")
    expect run_command("setup net.json site") == CommandResult {} and is_at(:rollback)
    expect run_command("apply net.json site").stdout.starts_with(example_waves) and is_at(:retune)
  })
}

test "a setup that's cut short can be run again, with the same network or another" with scenarios {
  with_network(flat_network(["a", "b", "c"], 5, 6), () => {
    write_file("edited.json", flat_network(["b", "c", "d"], 7, 8))
    first = simulate(() => run_command("setup net.json site"))

    next = each("net.json", "edited.json")
    if read_file("site/journal.json") is none {
      expect first.exit_code != 0 and run_command("setup {next} site") == CommandResult {}
      expect run_command("apply {next} site").stdout.ends_with("3 changed, 0 remaining\n")
    } else {
      expect run_command("setup {next} site") == refused("site is already set up")
    }
  })
}

test "giving a breaker delays-writes again doesn't deliver its write" with scenarios {
  with_site(example_json, () => {
    give_fault("docks", "delays-writes")
    expect run_command("apply net.json site").exit_code == 1
    before = held()
    give_fault("docks", "delays-writes")
    expect held() == before
  })
}

test "a table that's set by hand while a slow disk saves its breaker isn't lost" with scenarios {
  with_site(pair_json, () => {
    scenarios.set_disk_fault(:slow(1s))
    _ = tasks.all(
      () => give_fault("docks", "unreachable"),
      () => {
        _ = tasks.sleep(500ms)
        set_by_hand("docks", [1200, 600])
      },
    )

    expect read_file(breaker_path("docks"))
      == `{"revision":1,"times_ms":[1200,600],"fault":"unreachable"}` + "\n"
  })
}
