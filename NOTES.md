# Notes

## Open questions
- **Should a retune start if it's known that it can't finish?** The spec reports remaining changes,
  so it does: it makes the changes that are safe, and reports the others.
- **Is it worth leaving a breaker on a temporary setting so that others can change?** We say no. A
  temporary setting is only written if the plan also takes the breaker off it again.
- **Is there one margin, or one for each breaker?** There's one for the whole network.

## What must always hold
1. At every listed fault current, each breaker is slower than every breaker that it feeds, by at
   least the margin. That holds during a retune, during a rollback, and wherever either one stops.
2. Until a write is confirmed, the margins hold whether or not it arrived, and even if it arrives
   late. A crash doesn't make the program forget such a write.
3. A breaker is only ever given its old table, its new table or one of its approved temporary ones.
4. A change is only reported as done once the breaker has read it back.
5. An unreachable breaker only holds up the changes that need it, and each of those names it.

## Other rules
- The breakers that hold up a change are the unreachable ones that the best order needs for it. The
  change goes through once they're back. When several are named, on rare occasions another order
  could do without one of them.
