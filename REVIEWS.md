# Reviews

## 2027-01-09, at b332dc2

**No bug found.** Five cases that could hurt a user are listed below, for the owner to decide.

### What was tried
All of it was on the built program.
- 12,632 runs of `apply` and `rollback` on 2,000 random networks, mixed with faults and tables set by
  hand, against a separate model. Of those, 829 adopted and 2,919 stopped on a stray table. It checked
  the real margins, the journal, the exit codes, the adopted, changed and remaining lines, and the
  "held up by" names.
- `propose` on 6,000 random networks, against `plan` on its copy, and on 514 of them against every
  choice of candidates.
- 400 runs with a kill at a random moment, between hand edits. Two runs at once, one through a link.
  A journal and a breaker's file cut short. A network edited between runs.
- Odd files and names: a byte order mark, repeated keys, fractions, the largest whole number, no
  breakers, and ids with dots, slashes, other alphabets or 900 bytes.
- Stars, chains and random trees of up to 20,000 breakers, and runs on up to 5,000 with one in twenty
  faulty. The slowest was `propose` on 10,000 breakers with ten temporary tables each, at 14 s.

### For the owner to decide
Each is a gap that README.md or NOTES.md names, or follows from one. The worst is first. All use this
network, in which south on new with docks on old breaks the margin:

    {"margin_ms":200,"fault_currents_amps":[1000,4000],"breakers":[
      {"id":"south","old_ms":[1800,1100],"new_ms":[1500,900]},
      {"id":"docks","fed_by":"south","old_ms":[1500,800],"new_ms":[1200,600]}]}

"The crew sets" a table means editing the breaker's file, as README.md describes.

1. **A table that's set by hand while the link is down can end in a broken margin, with exit code 0.**
   Run `apply` with south unreachable, which puts docks on new. Make south healthy and docks
   unreachable, and have the crew set docks back to old. `apply` prints `unreachable: docks, taken to
   be on new`, writes south, and exits with 0. Both now open in 1500 ms at 1000 A. The program assumes
   that nobody changes an unreachable breaker, but the `--adopt` ticket says that crews often set
   tables at the panel. Should a run rely on a breaker that it can't read, or exit with 0 if it has?
2. **A crew's table that breaks a margin is reported like a harmless one.** After `setup`, the crew
   sets south to new. `apply --adopt` and `rollback --adopt` print only `stray table: south read back
   [1500, 900], and should be on old`, and exit with 3. The program has worked out that the margin is
   broken, and doesn't say so. The ticket asks for the same stop as without the option. Should there
   be a line that says why nothing was adopted?
3. **After a kill, a neighbor's unsent write can block an adoption for good.** Kill `apply` once the
   journal has south's write, but before south takes it. The crew sets docks back to old. Both
   breakers are now healthy and on old, yet every `rollback --adopt` and `apply --adopt` exits with 3,
   naming only docks. The table isn't adopted while south's write is unconfirmed, and that write isn't
   settled while there's a stray table. So the crew has to go back, which the ticket set out to avoid.
   May a run with `--adopt` settle such a write first?
4. **A breaker that's replaced while it has an unconfirmed write is never written again.** Run `apply`,
   give south `dies-after-write`, and run `rollback`. Replace south with a healthy breaker on old, at
   revision 0. Every later run, with or without `--adopt`, says `not taking writes: south, taken to be
   on new or old`, and docks stays held up. No command gets past it. Should a revision that has gone
   back be reported as that, with a way to carry on?
5. **The simulator can land a held-back write on top of a crew's table.** Give south `delays-writes`
   and run `apply`. The crew sets south to old and adds one to its revision, but leaves `delayed_ms`
   in. `rollback` puts docks on old and exits with 0. `fault SITE south healthy` then puts south on
   new, which breaks the margin. README.md says to remove that field, but a breaker is meant to refuse
   a write that was aimed at an earlier revision. Should the simulator do so too?

## 2027-01-09, second review, at 3810d59

**One bug found,** and two more cases for the owner. The five above are still open.

The steps below use chain.json, in which each of 100 breakers has to change before its feeder:

    python3 -c 'import json; print(json.dumps({"margin_ms":200,"fault_currents_amps":[1000],
      "breakers":[{"id":f"b{i}","fed_by":f"b{i-1}" if i else None,
      "old_ms":[30300-300*i],"new_ms":[30000-300*i]} for i in range(100)]}))' > chain.json

### Bug: if a site is replaced while in use, the command carries on at the other site
It can break a margin and exit with 0, or destroy the other site's journal. Nobody but the program
writes to a breaker or a journal here. The run takes about 2 s, and the link has to change during it.

    tmp/main setup chain.json a
    tmp/main setup chain.json b
    ln -s a current
    tmp/main apply chain.json current & sleep 1; ln -sfn b current; wait $!

**The right answer** is to finish at a, or to stop with an error, and either way to leave b alone.
SPEC.md says that the margins always hold, and README.md says that each save goes "to the journal that
the run loaded, at the site that it locked".

**What it did,** in 10 tries out of 10, was to print `100 changed, 0 remaining` and exit with 0. In
the first try, 45 writes went to a and the other 55 to b. At b, b54 and b55 then both opened in
13800 ms, so the margin was broken. Later runs at b exit with 3, even with `--adopt`.

It shows in three other ways:
- **With no link.** During `apply chain.json a`, run `mv a b` and then `setup chain.json a`. The setup
  isn't refused, and the run breaks a margin at the new site and exits with 0 (5 tries out of 5).
- **A journal is lost.** Do the steps above, but with b set up and retuned from example/network.json.
  The run exits with 1, having written a's journal over b's. `rollback` of the example at b is then
  refused with `the site was set up with other fault currents`, and `setup` is refused too.
- **`setup` resets a used site,** against rule 6 in NOTES.md. Take a margin of 1 ms and a feeder that
  goes from 20 ms to 10, with 2,000 breakers below it that go from 15 ms to 5. Set up b and retune it.
  Start `setup` through a link to an empty folder, and point the link at b once files appear. It put
  1,889 of b's breakers back on 15 ms at revision 0, under a feeder on 10 ms, and exited with 0.

### For the owner to decide
Both are gaps that README.md names.

6. **A table that's set by hand during a run can go unseen.** A second into `apply chain.json a`, the
   crew sets b99 back to old. It's healthy, but has had its write and isn't read again. The run prints
   `100 changed, 0 remaining` and exits with 0, with b98 and b99 both on 600 ms. The program assumes
   that this doesn't happen, but the `--adopt` ticket says that a stray table that turns up later in
   the run stops it. Should a run read every breaker again before it exits with 0?
7. **A retune in many small steps takes over a minute to plan, even for two breakers.** Take a margin
   of 200 ms, and give a feeder the tables `[2000 - 10i, 500 + 10i]` and the breaker below it
   `[1790 - 10i, 290 + 10i]`. Old is i = 0, new is i = k, and those between are approved. With
   `--lookahead` k/2 + 1, `plan` took 9 s for k = 22 and 65 s for 24, and was stopped after 100 s for
   26, which has only 729 pairs of tables. With k = 12, adding one unconnected breaker with ten
   temporary tables made it use 3 GB. The report advises raising `--lookahead`, with no warning. Do
   such retunes matter?

### What else was tried
All of it was on the built program, and none of it found anything.
- 12,000 networks of up to seven breakers, with up to seven tables each and a lookahead of 1 to 4.
  Half had random clashes between tables, and half were built around a known order. Every wave was
  safe, the known order was never missed within the lookahead, a longer lookahead never did worse,
  and `propose` on its own copy proposed nothing.
- On the 7,706 of those that had a write, `apply` with up to two faults, and then repairs. A resumed
  retune finished as much as the plan, and every rollback got all the way back.
- SIGINT, SIGTERM, SIGHUP and a 7 s pause during a run. A limit of 64 open files, a limit on file
  size, and an output that's full or closed.
- A journal, a breaker's file or breakers/ that's a link out of the site, none of which is followed.
  A site inside another, and an old journal put back.
- Between runs, swapping old with new, moving an unreachable breaker to another feeder, and approving
  a crew's table so that it can be adopted.
- Nulls, escapes and lists in `temporary_ms`, odd `--out` paths, the largest `--lookahead`, ids at the
  limit for a file's name, and 2,000 breakers with 1,000 fault currents.
