# retune

Installs new trip settings on simulated breakers, in an order that always lets the breaker nearest a
fault open before the ones behind it. Breakers that can change together are written together, and
each write is read back. Where old and new tables cross, it goes by way of an approved temporary one,
and it can work out which ones to approve.

## Try it

Build it with `stet build`, which writes tmp/main.

    tmp/main plan example/network.json              # print the waves, and write nothing
    tmp/main setup example/network.json tmp/site    # make simulated breakers, on their old tables
    tmp/main fault tmp/site docks unreachable
    tmp/main apply example/network.json tmp/site

The last command prints:

    wave 1: north -> temporary slow
    wave 1: school -> new
    wave 2: mill -> new
    wave 3: north -> new
    changed: north: old -> new
    changed: mill: old -> new
    changed: school: old -> new
    unreachable: docks, taken to be on old
    remaining: intake, on old: held up by docks
    remaining: south, on old: held up by docks
    remaining: docks, on old: held up by docks
    3 changed, 3 remaining

The breakers after "held up by" are enough for that change, and no order within the lookahead can do
without any of them. If one has an unconfirmed write, an order has to work whether or not it arrived.

After its last write, a run reads again every breaker that it hasn't lost. A table that the breaker
wasn't given then stops the run, even with `--adopt`, and no answer means that it's unreachable. **A
table that's set after a breaker's last reading goes unseen** until a later run reads it.

Run it again to carry on, even after a kill or a power cut, or go back:

    tmp/main fault tmp/site docks healthy
    tmp/main apply example/network.json tmp/site
    tmp/main rollback example/network.json tmp/site

The other faults are `dies-after-write`, and `delays-writes`, which holds a write back until the
fault is changed. A site is a folder with a file for each simulated breaker, and a journal of what
each one may be holding.

**A site that has lost its journal can't be recovered, and a new one needs a fresh folder.** `apply`
and `rollback` refuse it. So does `setup`, if any breaker there has taken a write, is holding one
back or is damaged, even one that the network doesn't list. A setup that was killed can be run again,
with the same network or an edited one.

| Exit code | Meaning |
|-|-|
| 0 | No change remains. |
| 1 | Some changes remain, and each has its cause. |
| 2 | The command line, the network, the site or the `--out` file can't be used. No breaker's table was changed. |
| 3 | The run stopped: a breaker has a table that it wasn't given, or the journal can't be saved. |
| 101, 141 | The run's output couldn't be written, or it hit a bug. As after a kill, run it again. |

## Replacing a breaker

A breaker whose revision is behind that of its unconfirmed write is taken to be a replacement. If it's
on either table that the journal expects, the run carries on from there, as if the original had come
back on it. The old write could still reach it, so the run first sends it that same table until its
revision is past the write's, and the margins allow for both tables until then. It's sent up to 100
times a run. If that isn't enough, it's reported as `not taking writes`, and the next run goes on.

## Adopting a table that was set by hand

A breaker that reads back a table that it wasn't given stops the run. The report then has a line for
each feeder and fed breaker that may miss the margin:

    stray table: south read back [1500, 900], and should be on old
    margin at risk: south feeds docks: 200 ms short at 1000 A

That's the greatest shortfall, taking a breaker with a stray table to be on it, and any other to be on
either table that it may hold. A table with the wrong number of times is skipped, so it gets no line.

If a crew has set one of a breaker's own tables at the panel, whether old, new or approved temporary,
give `apply` or `rollback` the option `--adopt`. The run takes the breaker to be on that table, and
carries on:

    adopted: docks: old -> new
    wave 1: south -> new
    changed: south: old -> new
    1 changed, 0 remaining

Later runs remember it, and don't need the option. Adopting isn't a change, so the breaker only gets
a changed line if the run then moves it.

It covers the stray tables that a run starts with, and adopts all of them or none. It adopts none,
and stops, if a margin is at risk, or if it prints `not adopted: ID: REASON` with one of these:

| Reason | Meaning |
|-|-|
| `not one of its own tables` | The network file doesn't list it. Approving it there gets past that. |
| `no answer` | The breaker no longer answers. |
| `a write could still arrive` | It has an unconfirmed write, and its revision hasn't moved past it. |

If all that's in the way is other breakers' unconfirmed writes, and those breakers read back their
last confirmed tables, `--adopt` sends them those tables again to settle the writes, and then decides.
Otherwise a refused adoption writes nothing.

To play the crew, edit the breaker's file in the site's breakers/ folder. Change `times_ms`, add one
to `revision`, and remove any `delayed_ms`, since the simulator takes that to be aimed at whichever
revision the file has.

## Finding temporary tables

Where `plan` finds no safe order, `propose` finds the fewest tables that finish the most changes. If
you take north's temporary table out of the example, `tmp/main propose NETWORK` prints:

    crossing: north feeds mill: north first is 400 ms short at 1000 A, mill first is 200 ms short at 12000 A
    propose: mill: faster [800, 400, 100]
    1 proposed, 0 remaining

Each breaker has two candidates. `slower` has the longer of its old and new times at each current,
and `faster` has the shorter. Of two choices that do as well, it takes the one with fewer slower. If
a name is taken, the table is called `slower-2`, `slower-3` and so on. Any changes that would still
remain are listed, and it then exits with 1.

It approves nothing by itself. `--out FILE` writes a copy of the network with those tables added, and
using that copy approves them, even part-way through a retune. FILE has to be new, and appears whole
or not at all. Give `apply` the same `--lookahead` as you gave `propose`.

## The network file

It's JSON, like [example/network.json](example/network.json).

| Field | Meaning |
|-|-|
| `margin_ms` | How much slower each breaker has to be than those it feeds. At least 1. |
| `fault_currents_amps` | The currents at which that has to hold. |
| `breakers[].id` | The breaker's name. |
| `breakers[].fed_by` | The breaker directly behind it. Leave it out at a source. |
| `breakers[].old_ms`, `new_ms` | Whole milliseconds to open, one for each fault current, in order. |
| `breakers[].temporary_ms` | Approved temporary tables, by name, if there are any. |
| `breakers[].may_propose` | Which of `"slower"` and `"faster"` may be proposed, as a list. Left out, it allows both. It never limits approved tables. |

The search considers every order that writes each breaker up to four times, which `--lookahead N`
changes. It tries short orders first, and stops once it can tell that no order would finish more.
Planning 10,000 breakers with two temporary tables each takes well under a second. So does working
out what holds up each change, for 20,000 of which 1,000 are unreachable.

Time and memory grow steeply if any breaker really needs many writes, since the whole network is
then searched that far. With 1,000 breakers that have ten temporary tables each, needing four writes
takes seconds, and needing five takes minutes. On rare networks, the search can't tell that a change
is impossible, or that it can't do with fewer of the unreachable breakers, and goes all the way to
the lookahead. So raise that a step at a time.

`propose` takes under a second for 20,000 breakers with no table approved, whatever the lookahead.
With two approved tables each it takes up to 2 s, and with four, up to 6 s. Where tables have been
approved, it sometimes can't tell that no choice is better, and searches that part of the network all
the way to the lookahead. That happened in 2 of 12,000 networks of eight breakers, so it's likely
somewhere in a large one, and a lookahead of 6 can then take a minute.

## How far to trust it

The proofs say what a run never does, and not that it makes progress. The claims about a whole run
are in src/main.stet and src/rollout.stet, and src/evidence.stet defines their terms.

**Proved**, for a retune and for a rollback
- On the tables that the journal expects, each breaker is slower by the margin than all those below
  it, at every listed current, whichever unconfirmed writes have arrived. That includes adopted
  tables, but not stray ones, which are those that a breaker wasn't given. A stray table may be
  breaking a margin.
- The safety check only refuses a write if it could break a margin, or if its breaker already has an
  unconfirmed one.
- A breaker is only sent one of its listed tables, and only once the journal has been saved to allow
  for it. Each save goes, durably, to the journal that the run loaded, in the folder that it
  locked. A command only opens a site's folder once.
- The journal keeps each unconfirmed write until that breaker has read back a later revision, even
  if it has been replaced.
- However the network file has been edited, a saved journal is either refused, or read back with the
  same tables, unconfirmed writes and stray tables.
- `setup` doesn't reset a site that has a journal. At any other, it saves nothing until it has read
  each .json file in breakers/, and found that none is damaged, has taken a write or is holding one
  back.
- Without `--adopt`, nothing is written if the run begins by reading a stray table, or if the journal
  has one that hasn't been put right.
- With it, nothing is written unless each breaker that began with a stray table has read back one of
  its own tables in this run.
- Either way, no further wave starts once a breaker has answered a write with a stray table.
- A table is only reported as adopted if its breaker has read it back in this run, and the journal
  has been saved with the breaker on it and no stray table left.
- A write is only reported as confirmed, and a breaker as changed, if the breaker has read that table
  back at some time in the run.
- Exit code 0 means that the journal has every breaker confirmed on its goal. An unreachable breaker
  may have last been read in an earlier run.

**Proved**, for `propose`
- Each table that it lists, or passes on to be put in the copy, is a candidate that its breaker
  allows, with the right times, and a name that none of that breaker's temporary tables has.
- It calls no breaker. The only file that it saves is the one named by `--out`, and never over an
  existing one. If it ends with an error, it has printed no results.
- Given two tables, it finds the most by which they miss the margin, and the first listed current at
  which they do so.

**Checked as it runs**
- The planner isn't proved. Each write that it proposes goes through the proved check, and an unsafe
  one would end the program before it was sent.
- The journal's proof needs each breaker to have its own id. Reading the network checks that.

**Only tested**
- That the journal matches the real breakers. That covers reading the network file, how simulated
  breakers take writes, holding the lock for the whole run, and going by a breaker's latest reading.
  The tests lose and delay calls, kill runs, cut the power and start two runs at once, and look at
  the tables that the breakers really hold.
- That a command stays at its site, and leaves the other alone, when a link is repointed or the folder
  is renamed. That's tried at each of its file operations.
- That a run reads the breakers again after its last write, and acts on what they show.
- That a run carries on from a replacement's table, and keeps to the 100 resends. The tests let the
  old write arrive at the replacement, and look at the real margins.
- That a stray table stops the rest of its own wave. It's proved that each write first checks for a
  signal to stop, but not that the signal reaches it.
- That a stray table is saved in the journal, and stops later runs until it's put right or adopted.
  It's proved that the step that adopts needs `--adopt`, but not that no other step drops the table.
- That a plan is as good as the best of every order, in changes finished, breakers left on temporary
  tables and writes. That's tried on small random networks, from any safe state, toward either goal.
- That the breakers named as holding up a change are enough for it, and that it can do without none
  of them, against trying every order in the same way.
- That a proposal is as good as the best of every choice of candidates, by every order, on small
  random networks, and that a retune with the copy finishes all that isn't listed as remaining.
- That the copy adds just the proposed tables, that a site accepts it, and that it's whole or missing
  after a kill, a power cut or a disk error. Also that a bad network or a failed copy is an error.
- Which pairs `propose` lists as crossing, which tables it compares for each, and the wording.
- That `--adopt` does adopt unless a margin is at risk or one of the three reasons applies, and that
  it settles just the writes in its way, with the tables that those breakers already have. Also that
  an adoption isn't counted as a change, and is whole after a kill or a power cut.
- That the report lists every adoption, change, stray table, lost breaker, margin at risk and reason
  not to adopt, and words them rightly.
- That every breaker's file is among those that `setup` checks, and that a setup can be run again
  after a kill, a power cut or a disk error.
- The command line, including which goal each command heads for, and the retries and time limits.

**Assumed**
- A breaker's revision counts the writes that it has taken, and only goes back if it's replaced. It
  only takes a write that's aimed at its present revision. A write that was already settled doesn't
  turn up at a later replacement.
- Nobody else changes a breaker after its last reading, or while it's unreachable. If a crew sets a
  table and the link stays down, a run can break a margin and still exit with 0, even with `--adopt`.
- A table that's set during a run is only seen when its breaker is next read. Until then the run's
  writes don't allow for it, so they can break a margin, which the run then reports.
- Nobody else changes the journal.
