# retune

In a power network, the breaker nearest a fault should open first, so that only a small area goes
dark. Changing the breakers' settings in the wrong order can spoil that. This program installs new
settings in an order that never does, and can put the old ones back in the same way. It works on
simulated breakers.

A breaker's setting is a **table**, which gives the time that it takes to open at each fault
current. You supply an old table and a new one for each breaker, and say which breaker feeds it. A
feeder has to stay slower than the breakers that it feeds by at least the **margin**. Sometimes two
breakers **cross**, which means that neither can change first. They then need a **temporary table**
that you have approved, to get past each other.

## Running a retune

Build the program with `stet build`, which writes tmp/main. The examples below run in order, from
the project's folder. `plan` shows what a retune would do, and changes nothing. Each **wave** is a
group of breakers that can safely be written at the same time.

```console
$ tmp/main plan example/network.json
wave 1: north -> temporary slow
wave 1: school -> new
wave 1: docks -> new
wave 2: mill -> new
wave 2: south -> new
wave 3: intake -> new
wave 3: north -> new
```

`setup` makes a **site**, which is a folder with a file for each simulated breaker, and a
**journal** of the tables that each one may be holding. `apply` then installs the new tables. Here
one breaker is made unreachable first, so the run makes the changes that are still safe, and says
what holds up the others.

```console
$ tmp/main setup example/network.json tmp/site
$ tmp/main fault tmp/site docks unreachable
$ tmp/main apply example/network.json tmp/site
wave 1: north -> temporary slow
wave 1: school -> new
wave 2: mill -> new
wave 3: north -> new
changed: north: old -> new
changed: mill: old -> new
changed: school: old -> new
unreachable: docks, taken to be on old
remaining: intake, on old: held up by docks
remaining: south, on old: held up by docks
remaining: docks, on old: held up by docks
3 changed, 3 remaining
```

Run `apply` again to carry on, even after a kill or a power cut. To go back to the old tables
instead, use `rollback` in its place.

```console
$ tmp/main fault tmp/site docks healthy
$ tmp/main apply example/network.json tmp/site
wave 1: docks -> new
wave 2: south -> new
wave 3: intake -> new
changed: intake: old -> new
changed: south: old -> new
changed: docks: old -> new
3 changed, 0 remaining
```

A run reads back each table that it writes. Until then the write is **unconfirmed**, and the margins
allow for the breaker holding either table. To see that, try the fault `dies-after-write`, or
`delays-writes`, which holds a write back until the fault is changed.

| Exit code | Meaning |
|-|-|
| 0 | No change remains. |
| 1 | Some changes remain, and each has its cause. |
| 2 | The command line, the network, the site or the `--out` file can't be used. No breaker's table was changed. |
| 3 | The run stopped, because a breaker has a table that it wasn't given, or the journal can't be saved. |
| 101, 141 | The run's output couldn't be written, or it hit a bug. As after a kill, run it again. |

## Limits to know about

- **A table that's set by hand can leave a margin broken, with exit code 0.** That can happen if
  it's set while its breaker is unreachable, or after the breaker's last reading, even with
  `--adopt`. A run reads the breakers as it begins, after each one's write, and once more after its
  last write. It can't allow for a table until it has read it.
- **The simulator lands a held-back write on a crew's table if `delayed_ms` is left in** the
  breaker's file. Remove that field when you set a table by hand.
- **A long lookahead can take minutes and gigabytes,** even for two breakers with many small steps.
  The lookahead is the most writes to one breaker that a search considers. It's 4 unless you give
  `--lookahead N`, so raise it a step at a time. Ordinary networks of 20,000 breakers are planned in
  seconds, but one breaker that needs many writes makes the whole search go that deep. On rare
  networks a search goes all the way to the lookahead, as it can't tell that nothing is better.
- **A site that has lost its journal can't be recovered,** and a new one needs a fresh folder.
  `apply` and `rollback` refuse it. So does `setup`, if any breaker there has taken a write, is
  holding one back or is damaged. A setup that was killed can be run again, even with an edited
  network.

## Writing a network file

A network is a JSON file, like [example/network.json](example/network.json).

| Field | Meaning |
|-|-|
| `margin_ms` | How much slower every breaker has to be than those it feeds. At least 1. |
| `fault_currents_amps` | The currents at which that has to hold. |
| `breakers[].id` | The breaker's name. |
| `breakers[].fed_by` | The breaker's feeder. Leave it out at a source. |
| `breakers[].old_ms`, `new_ms` | Whole milliseconds to open, one for each fault current, in order. |
| `breakers[].temporary_ms` | Approved temporary tables, by name, if there are any. |
| `breakers[].may_propose` | Which of `"slower"` and `"faster"` may be proposed, as a list. Left out, it allows both. It never limits approved tables. |

## Finding temporary tables

Where `plan` finds no safe order, `propose` finds the fewest temporary tables that finish the most
changes.

```console
$ tmp/main propose example/crossed.json --out tmp/approved.json
crossing: north feeds mill: north first is 400 ms short at 1000 A, mill first is 200 ms short at 12000 A
propose: mill: faster [800, 400, 100]
1 proposed, 0 remaining
```

Each breaker has two candidates. `slower` has the longer of its old and new times at each current,
and `faster` has the shorter. Of two choices that do as well, `propose` takes the one with fewer
slower tables. If a name is taken, the table is called `slower-2`, `slower-3` and so on. If any
changes would still remain, it lists them and exits with 1.

It approves nothing by itself. `--out` writes a copy of the network with those tables added, to a
new file that appears whole or not at all. You approve them by using that copy, which a site accepts
even part-way through a retune. Give `apply` the same `--lookahead` as you gave `propose`.

## Adopting a table that was set by hand

A table that a breaker wasn't given is a **stray table**, and it stops the run. To play a crew that
sets one, change `times_ms` in the breaker's file, and add one to its **revision**, which counts the
writes that it has taken. Here the crew puts south on its new table too early.

```console
$ tmp/main setup example/network.json tmp/crew
$ echo '{"revision": 1, "times_ms": [1500, 900, 600]}' > tmp/crew/breakers/south.json
$ tmp/main apply example/network.json tmp/crew
stray table: south read back [1500, 900, 600], and should be on old
margin at risk: south feeds docks: 200 ms short at 1000 A
retune: stopped, as a breaker has a table that it wasn't given
```

Each pair that may miss the margin gets a line with its greatest shortfall. That takes a breaker to
be on its stray table if it has one, and otherwise on either table that it may hold. A table with
the wrong number of times can't be compared, and gets no line.

If the stray tables are safe, and each is its breaker's own old, new or approved temporary table,
`apply` and `rollback` can carry on from them with `--adopt`. That works here once the crew has
changed docks too.

```console
$ echo '{"revision": 1, "times_ms": [1200, 600, 350]}' > tmp/crew/breakers/docks.json
$ tmp/main rollback example/network.json tmp/crew --adopt
adopted: south: old -> new
adopted: docks: old -> new
wave 1: south -> old
wave 2: docks -> old
changed: south: new -> old
changed: docks: new -> old
2 changed, 0 remaining
```

Later runs remember an adoption, and don't need the option. It covers the stray tables that a run
starts with, and one that turns up later still stops the run. It adopts all of them or none. It
adopts none if together they put a margin at risk, or if it prints `not adopted` with one of these
reasons.

| Reason | Meaning |
|-|-|
| `not one of its own tables` | The network file doesn't list the table. Approving it there gets past that. |
| `no answer` | The breaker no longer answers. |
| `a write could still arrive` | The breaker has an unconfirmed write, and its revision hasn't moved past it. |

Sometimes all that's in the way is other breakers' unconfirmed writes. If those breakers read back
their last confirmed tables, `--adopt` **settles** the writes, and then decides. To settle a write
is to send the breaker the table that it already has, which moves its revision on so that the old
write can't arrive. Otherwise a refused adoption writes nothing.

## Replacing a breaker

A breaker whose revision is behind that of its unconfirmed write is taken to be a replacement. If
it's on either table that the journal expects, the run carries on from there. The old write could
still reach it, so the run first resends the table that it already has, until its revision is past
the write's. The margins allow for both tables until then. If 100 resends in a run aren't enough,
it's reported as `not taking writes`, and the next run goes on.

## What's proved, and what's only tested

The proofs say what a run never does, and not that it makes progress. These things are **proved**:

- On the tables that the journal expects, each breaker is slower by the margin than all those below
  it, whichever unconfirmed writes have arrived. That covers adopted tables, but not stray ones.
- A breaker is only sent one of its listed tables, and only once the journal has been saved to allow
  for it. The journal keeps that write until the breaker has read back a later revision.
- A saved journal is either refused or read back as it was, however the network has been edited.
- No breaker is written if a run begins with a stray table, unless `--adopt` is given and each such
  breaker has read back one of its own tables. No wave starts after a write reads back a stray
  table.
- A change or an adoption is only reported if the breaker has read that table back in this run.
- Exit code 0 from `apply` means that the journal has every breaker confirmed on its new table, and
  from `rollback`, on its old one. An unreachable breaker may not have been read in this run.
- `setup` doesn't reset a site that has a journal, or one where it finds a used or damaged breaker.
- `propose` only offers candidates that their breakers allow, calls no breaker and replaces no file.

The planner isn't proved, but each write that it chooses is **checked as the program runs**, by the
proved check on the margins. An unsafe one would end the program before it was sent.

`stet prove --list-claims` lists the smaller claims too. What no claim covers is **only tested**,
and these parts matter most:

- The journal matches what the simulated breakers really hold, through lost and late calls, kills,
  power cuts, replaced breakers and two runs at once. A command stays at the site where it began.
- A stray table stops the rest of its own wave and later runs, and the last reading finds late ones.
- Plans, proposals and the names after "held up by" are as good as trying every order on small
  random networks. `--adopt` adopts whenever it should.
- The network file and the command line are read rightly, and the report is complete.

All of that **assumes** that nobody else changes the journal, and that a breaker only takes a write
that's aimed at its present revision. A revision only goes back if the breaker is replaced, and a
write that was already settled doesn't turn up at a later replacement.

## Working on it

`stet prove` checks the proofs, and `stet test --scripts` runs the tests, including the examples
above. [NOTES.md](NOTES.md) has the finer rules. src/grid.stet is the small core that keeps the
margins, src/routes.stet plans, and src/rollout.stet carries a plan out. The claims about a whole
run are in src/main.stet, in terms that src/evidence.stet defines. The tests of whole commands are
in src/commands/, with a file for each subject.
