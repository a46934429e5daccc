# Reviews

## 2027-01-09, of 2a65a51
I found no wrong count, wrong ranking or panic. I found three kinds of input that take minutes where
seconds would do, and one false warning.

**Tried**
- 4,000 made-up programs, against a model written afresh from README.md, with `--between` and
  `--failure`. All 26,775 findings and their separations agreed. Each report was also the same after
  renumbering with odd words, CRLF and a byte order mark, and without the logs that were left out.
- Pipes, links, hard links, a log named twice, odd file names, 3,000 operands, a full or closed
  output, odd option values, and control characters and bad UTF-8 in messages.
- Most of the gaps that README.md and NOTES.md name, and large logs of several shapes.

### Bugs, worst first
In 1 to 3, thread 0 spawns the workers as `0 spawn W w @ m.c:3`, and every tenth run fails. Each was
timed alone, on 4 cores. For scale, README.md gives 5 s for 33 million events.

1. **Objects with no `new`, used in varying order, take minutes.**
   - Input: 500 runs of 8 workers that share a table of 2,000 slots. 15,000 times in each run, a
     random worker does `W read oK @ w.c:2` and `W write oK @ w.c:3` to a random slot. That's 15
     million events.
   - Right: seconds. `new` is optional, and README.md warns only that such objects may be mismatched.
     With a `0 new oK slot @ m.c:1` for each slot, the same logs take 16 s.
   - Seen: 192 s. With 300 runs it's 88 s, against 8 s.
2. **One long run among short ones takes minutes,** as when a test spins until its timeout.
   - Input: 500 runs of 32 workers. In random order, each takes 20 turns of `lock m`, `read x`,
     `write x` and `unlock m`, at four places, on declared objects. In one failing run, each takes
     100,000 turns. That's 14 million events.
   - Right: seconds. README.md says that time stays in proportion to the logs with long loops. With
     220 turns in every run, as many events take 11 s, and the 499 short runs alone take 1 s.
   - Seen: 108 s.
3. **`--between` takes nine times as long on an object that's used at dozens of places.**
   - Input: 300 runs of 2 workers and one declared object. 30,000 times in each run, a random worker
     accesses it at a random one of 72 places, of which half read and half write. That's 9 million
     events.
   - Right: about 26 s. README.md says of just this case that it "can double the time", and it takes
     13 s without the option.
   - Seen: 121 s. With 48 places it's 56 s, against 9 s.
4. **A comment sets off the warning about ignored events** (minor, since the report is right).
   - Input: `--failure two`, any passing log, and a log with the lines `0 spawn 1 @ m:1`, `fail one`,
     `#1 write x @ w:9` and `fail two`.
   - Right: no warning. No thread's number begins with `#`, so that line is a comment, and no event
     comes between the failures.
   - Seen: `in 1 run, the events between the first failure and the matching one count as not having
     happened`.

### For the owner to decide
Each of these follows the written rules, or breaks none, but could mislead a user. I saw them all.
Only the first comes with a warning.

- **`--failure` can blame the other bug** (NOTES.md's open question). A run reads cfg, has `fail no cfg`
  on line 4, writes cfg on line 5, reads db, and has `fail no db` on line 7. `--failure 'no db'` ranks
  the read of cfg at 100%, and says `It failed on line 7: no db` and `B had not happened by then.`
  But B is on line 5. The warning is on standard error, so a saved report never mentions the earlier
  failure. Should the timeline name it?
- **An `@` in an object's number is misread, and not refused.** Java prints objects that way. In
  `2 read Cfg@1b6d @ A.java:2`, the place becomes `1b6d @ A.java:2`, which differs in each run. So a
  100% race gives `No order of two racing events goes with the failures.`, with exit 0.
- **An object that's made by whichever thread comes first isn't matched.** If `a` logs the `new` of
  `cache` in the passing run and `b` does in the failing one, a 100% race on it gives no finding.
  README.md's Limits don't mention this.
- **Two objects of one NAME are mixed up if their `new` lines swap.** Two logs that differ only in that,
  and in their verdicts, give a read with no earlier write at 100%.
- **Objects with no `new` can hide a race.** A writer does y and then x in the passing run, and x and
  then y in the failing one, where x is read too early. There's no finding.
- **A passing run with B and no A favors an ordering even if A's thread had waited for B.** It isn't in
  the number of forced runs, and the finding can still be 100%.
- **A finding at 100% may be no race,** if an unbuffered channel is logged with no reply, or an address
  that has had a `new` is handed out again without one. The same goes if a thread's number is reused
  before it's joined, since both joins then go to the later thread.
- **Damage can change a run's verdict or drop it.** `2 read x @ r:1fail` and then `pass` counts as
  passing. A passing and a failing run in one file count as one failing run, which hid a race. A log
  that's cut to `fail no d` is left out by `--failure 'no db'`.
- **`--failure A --failure B` uses just B,** though a user may well expect both.
- **Identical logs that are hard links to one file count as one run,** as they would after a tool has
  merged duplicate files.
