# Notes

## Rules that must always hold
- **Numbers don't matter.** Renumbering threads, objects or messages never changes the findings of logs
  that are accepted, even when freed addresses are reused. README.md gives the limit for an address
  that has had a `new`.
- **What's forced is no race.** Events that a run forces into order, by thread creation, a join or a
  message, directly or through a chain, are never offered as evidence of a race. So a forced pair or
  triple never counts in a finding's favor, and is never a timeline's A and B, or its A, B and C.
- **A cause comes before the failure.** Nothing that happened after a run's first failure is offered as
  its cause, even if `--failure` picks a later one. In a timeline, "by then" always means the line just
  above it, where the run's events end.
- **The counts are true.** Each run is counted once, as failing, passing or left out, and a run that
  failed is never counted as passing. Every counterexample is owned up to.
- **No finding is missed.** For each object name, each two actions and places are ranked by their best
  ordering, and every interruption that qualifies is ranked. Nothing that could alter a report is
  sampled, capped or skipped for speed.
- **No verdict is made up.** A damaged or unfinished log is never given a verdict that its run didn't
  have, apart from the damage that README.md says a log can't show.
- **A missing event is really missing.** No run is counted as lacking an event just because it met its
  objects in another order.
- **Any threads can play an interruption's parts.** It's counted the same whichever do, on whichever
  turn of a loop.
- **A run that's left out leaves no trace.** Apart from the `Left out` line, a report is the same as if
  the logs that `--failure` left out had never been given. That includes the order of ties.

## Other rules
### Files and logs
- A file that's named twice counts once. A folder's subfolders aren't searched.
- Every bad log is named, with its first bad line.
- A log is bad if it has no verdict, if a thread acts before its spawn or after its join, if a lock is
  taken while another thread holds it or released by one that doesn't, or if a message is received that
  wasn't sent.
- Locks may nest. Semaphores can be logged as messages.
- A `spawn` or a `new` may reuse a number, which then stands for the new thread or object.
- If a thread's number begins with `pass` or `fail`, that word needs a line end when it's the whole last
  line, or it may be a cut event.
- A log that begins with a line such as `fail lock timeout @ a.c:3` is refused, since that's both a
  failure and an event of a thread called `fail`.
- If the spawn of a log's only thread whose number begins with `#` is lost, that thread's lines pass for
  comments.

### Counts and ranking
- Separation is rounded down, so 100.0% means that there's no exception. A tie is an exact one, and not
  just the same rounded percentage.
- Runs are taken in order of name. In a tie, the ordering with fewer repeats comes first, then one that
  isn't about taking a lock, and then the one whose events appear first in the logs. The same goes for
  choosing the ordering that stands for an object name and two places.
- With `--between`, orderings come first in a tie, and interruptions go in byte order of their A line,
  then B's, then C's.
- A run that forces A and B is in the number of forced runs even if they touch different objects there,
  where it gives no evidence either way.
- Only events that both happened are forced. So a passing run with B and no A favors the ordering, even
  if A's thread had waited for B.

### Timelines and names
- An ordering's timeline comes from the run where A and B are closest, and shows them, their threads'
  events on either side, and the verdict. If B hadn't happened, it shows how far B's thread or its
  creator got.
- An interruption's timeline has the unforced triple that spans the fewest of its run's events, then the
  first run by name, the earliest A and the earliest B. It shows their threads' events on either side.
  If C hadn't happened, it shows just that for A and B, however far A's thread got.
- A report never shows a log's own numbers, except inside a failure's message. Line numbers lead back to
  them. Undeclared objects are numbered afresh in each timeline, the contested one first.
- An interruption on objects whose `new` has no NAME shows their place in parentheses: `(main.c:2)`.

### `--failure`
- The message that it searches is as a timeline gives it: without the word `fail` or the spaces at
  either end, and with U+FFFD for bytes that aren't UTF-8.
- A log that spawns a thread called `fail` after its first failure is refused if its first matching line
  may be an event of that thread. Otherwise renumbering a thread could decide whether a run is kept.
