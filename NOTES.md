# Notes

## Rules that must always hold
1. Renumbering my threads, objects or messages never changes the findings of logs that are accepted,
   even when freed addresses are reused. README.md gives the limit for an address that has had a `new`.
2. Events that a run forces into order, by thread creation, a join or a message, directly or through
   a chain, are never offered to me as evidence of a race.
3. Nothing that happened after a run's first failure is offered as its cause, even if `--failure`
   picks a later one.
4. The counts are true: each run is counted once, and every counterexample is owned up to.
5. For each object name, each two actions and places are ranked by their best ordering, and no better
   one is missed.
6. A damaged or unfinished log is never given a verdict that its run didn't have, apart from the
   damage that README.md says a log can't show.
7. No run is counted as lacking an event just because it met its objects in another order.
8. An interruption is counted the same whichever threads play its parts, on whichever turn of a loop.
9. A forced triple never counts in an interruption's favor, and is never a timeline's A, B and C.
10. Every interruption that qualifies is ranked, with true counts.
11. Apart from the `Left out` line, a report is the same as if I had never given the logs that
    `--failure` left out. That includes the order of ties.
12. Each run is counted once, as failing, passing or left out, and a run that failed is never counted
    as passing.
13. In a timeline, "by then" always means the line just above it, where the run's events end.
14. Being faster changes no report: nothing is sampled, capped or skipped that could alter one.

## Other rules
- One bad log stops the report, and every bad log is named, with its first bad line.
- A log is bad if it has no verdict, if a thread acts before its spawn or after its join, if a lock
  is taken while another thread holds it or released by one that doesn't, or if a message is
  received that wasn't sent.
- If a thread's number begins with `pass` or `fail`, that word needs a line end when it's the whole
  last line, or it may be a cut event. A log that's just one of those words is a run with no events.
- Locks are exclusive, and may nest. Semaphores and condition variables can be logged as messages.
- A message orders its send before its receive, and nothing else.
- A log that begins with a line such as `fail lock timeout @ a.c:3` is refused, since that's both a
  failure and an event of a thread called `fail`.
- A heading such as `# new run @ noon` reads as an event, and gets its log refused. If the spawn of a
  log's only thread whose number begins with `#` is lost, that thread's lines pass for comments.
- A `spawn` or a `new` may reuse a number, which then stands for the new thread or object.
- A file that's named twice counts once. A folder's subfolders aren't searched, and a link that
  leads out of the folder is refused.
- Runs are taken in order of name. In a tie, the ordering with fewer repeats comes first, then one
  that isn't about taking a lock, and then the one whose events appear first in the logs. The same
  goes for choosing the ordering that stands for an object name and two places.
- A timeline comes from the run where A and B are closest, and shows them, their threads' events on
  either side, and the verdict. If B hadn't happened, it shows how far B's thread or its creator got.
- A report never shows a log's own numbers, except inside a failure's message. Line numbers lead
  back to them. Undeclared objects are numbered afresh in each timeline, the contested one first.
- A run that forces A and B is in the number of forced runs even if they touch different objects
  there, where it gives no evidence either way.
- Only events that both happened are forced. So a passing run with B and no A favors the ordering,
  even if A's thread had waited for B.
- With `--between`, orderings come first in a tie, and interruptions go in byte order of their A
  line, then B's, then C's. A tie is an exact one, and not just the same rounded percentage.
- An interruption's timeline has the unforced triple that spans the fewest of its run's events, then
  the first run by name, the earliest A and the earliest B. It shows their threads' events on either
  side. If C hadn't happened, it shows just that for A and B, however far A's thread got.
- An interruption on objects whose `new` has no NAME shows their place in parentheses: `(main.c:2)`.
- Separation is rounded down, so 100.0% means that there's no exception.
- The message that `--failure` searches is as a timeline gives it: without the word `fail` or the
  spaces at either end, and with U+FFFD for bytes that aren't UTF-8.
- With `--failure`, a log that spawns a thread called `fail` after its first failure is refused if its
  first matching line may be an event of that thread. Otherwise a thread's number could decide whether
  a run is kept (rule 1).
