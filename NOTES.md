# Notes

## Open questions
- **Can an event that hadn't happened yet be half of an ordering?** A reader that runs too early
  often fails at once, so the write that it needed comes after the failure, or never. We count that
  run as "the read, with no earlier write", since that was already true when the run failed. The
  write is known only from the passing runs. If the owner wants both events to precede the failure,
  this commonest kind of order bug can't be found.
- **Can a use race with its `new`?** We take a lock that's used before its `new` for another object,
  since its address may have been reused. So that bug is missed, unless the setup is a `write`.
- **Should a log mark where it begins and ends?** Events may follow `pass`, and a PLACE is any text,
  so some damage can't be seen, against rule 6:
  - Two runs that were appended to one file are read as one, if their first threads share a number.
  - A lost line end makes `2 read x @ a.c:3fail` an event, and the failure is lost.
  - A log that's cut after `pass` loses any later `fail`.
  - A first line that's cut down to the word `pass` or `fail` is a run with no events.
- **Should a misused lock be a finding?** An unlock by the wrong thread may be the very bug, and Go
  allows it. We refuse the log, which stops the whole report.
- **Does an unbuffered send wait for its receiver?** A log doesn't say which channels are unbuffered,
  so what the receiver did before may be shown racing with what the sender does after. Logging a
  reply message avoids that.
- **May a thread be called `fail`?** `fail lock timeout @ a.c:3` is both a failure and an event of
  that thread, and a wrong guess would flip a verdict. So we refuse the log, and also one that begins
  with such a line. To allow it, the format would need a verdict that no event can look like.
- **Is `#2 read x @ p` a comment?** Not if the log has a thread whose number begins with `#`, or has
  had no event yet. So a heading such as `# new run @ noon` gets its log refused. And if the spawn of
  a log's only such thread is lost, its lines do pass for comments.
- SPEC.md gives no format for the logs, so README.md defines one.

## Rules that must always hold
1. Renumbering my threads, objects or messages never changes the findings of logs that are accepted,
   even when freed addresses are reused. README.md gives the limit for an address that has had a `new`.
2. Events that a run forces into order, by thread creation, a join or a message, directly or through
   a chain, are never offered to me as evidence of a race.
3. Nothing that happened after a run's first failure is offered as its cause.
4. The counts are true: each run is counted once, and every counterexample is owned up to.
5. Each two places in my code are ranked by their best ordering, and no better one is missed.
6. A damaged or unfinished log is never given a verdict that its run didn't have.
7. No run is counted as lacking an event just because it met its objects in another order.

## Other rules
- One bad log stops the report, and every bad log is named, with its first bad line.
- A log is bad if it has no verdict, if a thread acts before its spawn or after its join, if a lock
  is taken while another thread holds it or released by one that doesn't, or if a message is
  received that wasn't sent.
- If a thread's number begins with `pass` or `fail`, that word needs a line end when it's the whole
  last line, or it may be a cut event. A log that's just one of those words is a run with no events.
- Locks are exclusive, and may nest. Semaphores and condition variables can be logged as messages.
- A message orders its send before its receive, and nothing else, even on an unbuffered channel.
- A `spawn` or a `new` may reuse a number, which then stands for the new thread or object.
- A file that's named twice counts once. A folder's subfolders aren't searched, and a link that
  leads out of the folder is refused.
- Runs are taken in order of name. In a tie, the ordering with fewer repeats comes first, then one
  that isn't about taking a lock, and then the one whose events appear first in the logs. The same
  goes for choosing the ordering that stands for two places.
- A timeline comes from the run where A and B are closest, and shows them, their threads' events on
  either side, and the verdict. If B hadn't happened, it shows how far B's thread or its creator got.
- A report never shows a log's own numbers, except inside a failure's message. Line numbers lead
  back to them. Undeclared objects are numbered afresh in each timeline, the contested one first.
- A run that forces A and B is in the number of forced runs even if they touch different objects
  there, where it gives no evidence either way.
- Separation is rounded down, so 100.0% means that there's no exception.
