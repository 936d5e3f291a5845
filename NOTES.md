# Notes

README.md explains the terms.

## What must always hold
1. At every listed fault current, each breaker is slower than every breaker that it feeds, by at
   least the margin. That holds during a retune, during a rollback, and wherever either one stops.
2. Until a write is confirmed, the margins hold whether or not it arrived, and even if it arrives
   late, or at a replacement. A crash doesn't make the program forget such a write.
3. A breaker is only ever given its old table, its new table or one of its approved temporary ones.
4. A change is only reported as done once the breaker has read it back.
5. An unreachable breaker only holds up the changes that need it. The breakers named as holding up a
   change are enough for it: with them back and the other lost ones away, some order that a run may
   take finishes it. With any one of them away too, no such order within the lookahead does.
6. `setup` never changes a site at which any breaker has been written.
7. With the proposed tables approved, a retune of healthy breakers from their old tables, with the
   same lookahead, finishes every change that `propose` doesn't list as remaining.
8. A proposed table is always one that its breaker allows.
9. `propose` approves nothing by itself, and never changes an existing file.
10. A table is only adopted if it's one of that breaker's own, and the breaker has read it back in
    this run.
11. Without `--adopt`, a table that a breaker wasn't given stops all writes, even if it's one of the
    breaker's own. That includes a rollback's writes, and the rest of a wave that's under way.
12. A command never changes any site but the one where it began.

## Other rules

### Networks
- A network is refused if its old tables, or its new ones, break the margin among themselves.
- Times aren't interpolated between the listed currents, and needn't fall as the current rises.
- `may_propose` may repeat a word, but can't be null.
- The network file can be edited between runs. It has to keep the same breakers and fault currents,
  list every table that a breaker may be holding, and have a margin that those tables keep.

### Plans
- A plan finishes as many changes as it can, then leaves as few breakers as it can on temporary
  tables, and then uses the fewest writes of the orders that it searched. It may move a breaker
  that's already at its goal, but always brings it back.
- A temporary table is only written if the plan also takes the breaker off it again. After a
  failure, a breaker stays on one if both ways off it are blocked, or if staying finishes more
  changes. That's reported as a remaining change. A failure never starts a rollback by itself.
- When two changes compete, the better order wins, even over one that was only waiting for a
  breaker. So a change can be held up again once the breakers that it named are back, and the report
  then gives its new cause.
- Of the sets of names that could follow "held up by", the report gives the same one every time, and
  no order within the lookahead needs fewer. An order only counts if it works whether or not an
  unconfirmed write arrived, so once that breaker is back, a name may turn out not to have been
  needed.

### Runs
- A call is tried three times, for up to 2 s each, with up to 64 breakers called at once. A breaker
  that fails is left alone until the next run, even by the last reading.
- An unreachable breaker is taken to be as the journal has it. If that's its goal, it's reported but
  doesn't count as remaining.
- A run first settles an earlier run's unconfirmed write, by writing the last confirmed table again.
- A breaker is reported as changed if the run leaves it on another table than it found it on, or if
  the run is the first to confirm an earlier run's write. A replacement counts as found on the table
  that it read back, and an adopted breaker on the adopted table.
- A run makes no last reading if it has written nothing, or if it can't save the journal before a
  write. A breaker that doesn't answer that reading is reported as unreachable.
- A breaker that's replaced during a run is caught up once a write to it shows that it's behind. The
  100 resends include retries, and three in a row that aren't taken end them. A replacement that's
  at just its write's revision can't be told from the original, and is treated as that.

### Stray tables and adoption
- The writes of a wave that a stray table stops count as unconfirmed, even if they weren't sent. The
  run stays stopped even if its last reading finds the table put right. Later runs are stopped too,
  until that breaker reads back a table that the journal expects, or its table is adopted.
- A run that stops with exit code 3 reports its changes, stray tables, lost breakers and margins at
  risk, but not the changes that remain. It only has "not adopted" lines if it refused an adoption.
- If a run is killed, or can't save the journal, the next only knows of a stray table by reading
  that breaker again.
- `--adopt` only settles the writes that are in its way. If one isn't taken, its breaker is reported
  as not taking writes, and if one is answered with a stray table, nothing is adopted.
- It settles such a write at a replacement too, if that reads back the last confirmed table.
  Catching it up can let the old write arrive, and the run then stops and reports the margin at
  risk. If the replacement is on the write's own table, nothing is written, and the adoption is
  refused.
- A breaker's own unconfirmed write is never settled for the sake of adopting its table, since a
  panel may leave the revision unmoved. Adopting the table drops that write, and doesn't confirm it.
- An adoption is saved before it's printed, and stays even if the run stops later. If that save
  fails, the run reports the tables as stray, and stops. After that, or a kill, the journal may have
  an adoption that was never printed.

### Proposals
- `propose` weighs each choice of candidates by its best single order within the lookahead, though a
  plan can take one order after another. So with a short lookahead, a table can be proposed that a
  run could do without, or none proposed though one would help.
- Of equal choices it gives the same one every time. If none finishes more than `plan` does, it
  proposes nothing.
- A candidate with the same times as one of its breaker's tables is never proposed. A temporary
  table's name counts as taken even if it only repeats another table's times.
- The copy that `--out` writes keeps each field and its order, but not the spacing. If it can't be
  written, `propose` prints no results.

### Sites
- At a site with no journal, `setup` takes each .json file in breakers/ for a breaker, even one that
  the network doesn't list, and one that it can't read for a damaged one. If none has been used, it
  remakes the network's breakers, which clears their faults, and leaves the other files alone.
- A command opens its site before it reads the network, and finishes in that folder even if it's
  renamed or its path comes to lead elsewhere. The path may have links in it, but no link inside a
  site is followed.
- Only one run can use a site at a time, and a second is refused at once.
