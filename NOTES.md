# Notes

## Open questions
- **Can an event that hadn't happened yet be half of an ordering?** A reader that runs too early
  often fails at once, so the write that it needed comes after the failure, or never. We count that
  run as "the read, with no earlier write", since that was already true when the run failed. The
  write is known only from the passing runs. If the owner wants both events to precede the failure,
  this commonest kind of order bug can't be found.
- **What if two events are forced into order in some runs, and free in others?** We take "never"
  strictly, and drop the pair. If the cause is which message came first, the sends are still ranked.
- SPEC.md gives no format for the logs, so README.md defines one.

## Rules that must always hold
1. Renumbering my threads, objects or messages never changes the findings.
2. Two events that thread creation, a join or a message forces into order, directly or through a
   chain, are never shown to me as a race.
3. Nothing that happened after a run's first failure is offered as its cause.
4. The counts are true: each run is counted once, and every counterexample is owned up to.
5. No ordering that separates my runs better is left out in favor of a worse one.
6. A damaged or unfinished log is never taken for a passing run.
