# Reviews

## 2027-01-09, at b332dc2

**No bug found.** Five cases that could hurt a user are listed below, for the owner to decide.

### What was tried
All of it was on the built program.
- 12,632 runs of `apply` and `rollback` on 2,000 random networks, mixed with faults and tables set by
  hand, against a separate model. Of those, 829 adopted and 2,919 stopped on a stray table. It checked
  the real margins, the journal, the exit codes, the adopted, changed and remaining lines, and the
  "held up by" names.
- `propose` on 6,000 random networks, against `plan` on its copy, and on 514 of them against every
  choice of candidates.
- 400 runs with a kill at a random moment, between hand edits. Two runs at once, one through a link.
  A journal and a breaker's file cut short. A network edited between runs.
- Odd files and names: a byte order mark, repeated keys, fractions, the largest whole number, no
  breakers, and ids with dots, slashes, other alphabets or 900 bytes.
- Stars, chains and random trees of up to 20,000 breakers, and runs on up to 5,000 with one in twenty
  faulty. The slowest was `propose` on 10,000 breakers with ten temporary tables each, at 14 s.

### For the owner to decide
Each is a gap that README.md or NOTES.md names, or follows from one. The worst is first. All use this
network, in which south on new with docks on old breaks the margin:

    {"margin_ms":200,"fault_currents_amps":[1000,4000],"breakers":[
      {"id":"south","old_ms":[1800,1100],"new_ms":[1500,900]},
      {"id":"docks","fed_by":"south","old_ms":[1500,800],"new_ms":[1200,600]}]}

"The crew sets" a table means editing the breaker's file, as README.md describes.

1. **A table that's set by hand while the link is down can end in a broken margin, with exit code 0.**
   Run `apply` with south unreachable, which puts docks on new. Make south healthy and docks
   unreachable, and have the crew set docks back to old. `apply` prints `unreachable: docks, taken to
   be on new`, writes south, and exits with 0. Both now open in 1500 ms at 1000 A. The program assumes
   that nobody changes an unreachable breaker, but the `--adopt` ticket says that crews often set
   tables at the panel. Should a run rely on a breaker that it can't read, or exit with 0 if it has?
2. **A crew's table that breaks a margin is reported like a harmless one.** After `setup`, the crew
   sets south to new. `apply --adopt` and `rollback --adopt` print only `stray table: south read back
   [1500, 900], and should be on old`, and exit with 3. The program has worked out that the margin is
   broken, and doesn't say so. The ticket asks for the same stop as without the option. Should there
   be a line that says why nothing was adopted?
3. **After a kill, a neighbor's unsent write can block an adoption for good.** Kill `apply` once the
   journal has south's write, but before south takes it. The crew sets docks back to old. Both
   breakers are now healthy and on old, yet every `rollback --adopt` and `apply --adopt` exits with 3,
   naming only docks. The table isn't adopted while south's write is unconfirmed, and that write isn't
   settled while there's a stray table. So the crew has to go back, which the ticket set out to avoid.
   May a run with `--adopt` settle such a write first?
4. **A breaker that's replaced while it has an unconfirmed write is never written again.** Run `apply`,
   give south `dies-after-write`, and run `rollback`. Replace south with a healthy breaker on old, at
   revision 0. Every later run, with or without `--adopt`, says `not taking writes: south, taken to be
   on new or old`, and docks stays held up. No command gets past it. Should a revision that has gone
   back be reported as that, with a way to carry on?
5. **The simulator can land a held-back write on top of a crew's table.** Give south `delays-writes`
   and run `apply`. The crew sets south to old and adds one to its revision, but leaves `delayed_ms`
   in. `rollback` puts docks on old and exits with 0. `fault SITE south healthy` then puts south on
   new, which breaks the margin. README.md says to remove that field, but a breaker is meant to refuse
   a write that was aimed at an earlier revision. Should the simulator do so too?
