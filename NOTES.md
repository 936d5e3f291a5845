# Notes

## Open questions
- **Should `--adopt` settle a write that's in its way at a replaced breaker?** We do, if it reads back
  its last confirmed table, since nothing else would get past it. But stepping its revision up is
  what lets the old write arrive, and that write would break a margin with the crew's table. The
  original had the same risk all along. If the write does arrive, the run stops and reports it.
- **And if that replacement is on the write's own table?** The original would have had its write
  confirmed there, but `--adopt` may only write a breaker that reads back its last confirmed table. So
  it writes nothing, and refuses if either of the two tables clashes with the crew's.

## What must always hold
1. At every listed fault current, each breaker is slower than every breaker that it feeds, by at
   least the margin. That holds during a retune, during a rollback, and wherever either one stops.
2. Until a write is confirmed, the margins hold whether or not it arrived, and even if it arrives
   late, or at a replacement. A crash doesn't make the program forget such a write.
3. A breaker is only ever given its old table, its new table or one of its approved temporary ones.
4. A change is only reported as done once the breaker has read it back.
5. An unreachable breaker only holds up the changes that need it. The breakers named as holding up a
   change are enough for it, and it can do without none of them.
6. `setup` never changes a site at which any breaker has been written.
7. With the proposed tables approved, a retune of healthy breakers from their old tables, with the
   same lookahead, finishes every change that `propose` doesn't list as remaining.
8. A proposed table is always one that its breaker allows.
9. `propose` approves nothing by itself, and never changes an existing file.
10. A table is only adopted if it's one of that breaker's own, and the breaker has read it back in
    this run.
11. Without `--adopt`, a table that a breaker wasn't given stops all writes.
12. A command never changes any site but the one where it began.

## Other rules
- No other choice of allowed candidates, by any order within the lookahead, finishes more changes
  than the one that `propose` gives, or as many with fewer tables, or as many with as few and fewer
  of them slower. Of equal choices it gives the same one every time. If none finishes more than
  `plan` does, it proposes nothing.
- `propose` weighs each choice by its best single order, though a plan can take one order after
  another. So with a short lookahead, a table can be proposed that a run could do without, or none
  proposed though one would help.
- A candidate with the same times as one of its breaker's tables is never proposed. A temporary
  table's name counts as taken even if it only repeats another table's times.
- `may_propose` may repeat a word, but can't be null.
- A site that accepts a network accepts the copy that `--out` writes, even part-way through a retune.
  The copy keeps each field and its order, but not the spacing.
- The names on a "held up by" line are enough if, with those breakers back and the other lost ones
  away, some order that a run may take finishes the change. They're all needed if, with any one of
  them away too, no such order within the lookahead does. Of several such sets, the report gives the
  same one every time, and no order within the lookahead needs fewer breakers.
- For those names, an order only counts if it works whether or not an unconfirmed write arrived. So
  once that breaker is back, one of the names may turn out not to have been needed.
- There's one margin for the whole network.
- A network is refused if its old tables, or its new ones, break the margin among themselves.
- Times aren't interpolated between the listed currents, and needn't fall as the current rises.
- A retune that can't finish still makes its safe changes, and reports the others.
- A plan finishes as many changes as it can, then leaves as few breakers as it can on temporary
  tables, and then uses the fewest writes of the orders that it searched. It may move a breaker
  that's already at its goal, but always brings it back.
- When two changes compete, the better order wins, even over one that was only waiting for a
  breaker. So a change can be held up again once the breakers that it named are back, and the report
  then gives its new cause.
- A temporary table is only written if the plan also takes the breaker off it again. But after a
  failure, finishing changes comes before leaving a temporary table. So a breaker stays on one if
  both ways off it are blocked, or if staying finishes more changes. That's reported as a remaining
  change. A failure never starts a rollback by itself.
- A call is tried three times, for up to 2 s each, with up to 64 breakers called at once. A breaker
  that fails is left alone until the next run.
- An unreachable breaker is taken to be as the journal has it. If that's its goal, it's reported but
  doesn't count as remaining.
- A breaker is reported as changed if the run leaves it on another table than it found it on, or if
  the run is the first to confirm an earlier run's write. An adopted table counts as the one that the
  run found, and adopting it confirms no write.
- The reading after a run's last write leaves out breakers that are unreachable or not taking
  writes. A run that writes nothing reads each breaker just once. One that has stopped on a stray
  table stays stopped, even if that reading finds it put right. One that can't save the journal
  before a write stops without that reading.
- A run first settles an earlier run's unconfirmed write, by writing the last confirmed table again.
  A replaced breaker gets the table that it read back, and counts as found on that.
- A breaker that's replaced during a run is caught up in the same way, once a write to it shows that
  it's behind. The 100 resends include retries, and three in a row that aren't taken end them. One
  that's at just its write's revision can't be told from the original, and is treated as that.
- A table that a breaker wasn't given, even one of its approved ones, stops all writes, including a
  rollback's and the rest of a wave that's under way. That wave's unsent writes count as
  unconfirmed. Writes resume once that breaker reads back a table that the journal expects, or its
  table is adopted. The only exception is `--adopt` settling the writes in its way.
- `--adopt` adopts all of the stray tables that a run starts with, or none. It adopts none if they'd
  break a margin, taken together, with any table that another breaker may be holding. That includes
  an unconfirmed write's, until that's settled. It only settles the writes that are in its way. If
  one isn't taken, its breaker is reported as not taking writes, and if one is answered with a stray
  table, nothing is adopted.
- A panel may leave the revision unmoved, so a breaker's own unconfirmed write is never settled for
  the sake of adopting its table.
- Adopting a table drops that breaker's unconfirmed write, which can no longer arrive.
- An adoption is saved before it's printed, and stays even if the run stops later. If that save
  fails, the run reports the tables as stray, and stops. After that, or a kill, the journal may have
  an adoption that was never printed.
- A run that stops with exit code 3 reports its changes, stray tables and lost breakers, but not the
  changes that remain. If a run is killed, or can't save the journal, the next only knows of a stray
  table by reading that breaker again.
- The "margin at risk" lines are also printed if the journal can't be saved. The "not adopted" lines
  are only for an adoption that was refused, and not for a stray table that turns up later in a run
  that had nothing to refuse.
- At a site with no journal, `setup` takes each .json file in breakers/ for a breaker, and one that
  it can't read for a damaged one. If none has been used, it remakes the network's breakers, which
  clears their faults, and leaves the other files alone.
- A command opens its site before it reads the network, and finishes in that folder even if it's
  renamed or its path comes to lead elsewhere. The path may have links in it, but no link inside a
  site is followed.
- Only one run can use a site at a time, and a second is refused at once.
- The network file can be edited between runs. It has to keep the same breakers and fault currents,
  list every table that a breaker may be holding, and have a margin that those tables keep.
