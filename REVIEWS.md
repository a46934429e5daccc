# Reviews

## 2027-01-09, of 2a65a51
I found no wrong count, wrong ranking or panic. I found three kinds of input that take minutes where
seconds would do, and one false warning.

**Tried**
- 4,000 made-up programs, against a model written afresh from README.md, with `--between` and
  `--failure`. All 26,775 findings and their separations agreed. Each report was also the same after
  renumbering with odd words, CRLF and a byte order mark, and without the logs that were left out.
- Pipes, links, hard links, a log named twice, odd file names, 3,000 operands, a full or closed
  output, odd option values, and control characters and bad UTF-8 in messages.
- Most of the gaps that README.md and NOTES.md name, and large logs of several shapes.

### Bugs, worst first
In 1 to 3, thread 0 spawns the workers as `0 spawn W w @ m.c:3`, and every tenth run fails. Each was
timed alone, on 4 cores. For scale, README.md gives 5 s for 33 million events.

1. **Objects with no `new`, used in varying order, take minutes.**
   - Input: 500 runs of 8 workers that share a table of 2,000 slots. 15,000 times in each run, a
     random worker does `W read oK @ w.c:2` and `W write oK @ w.c:3` to a random slot. That's 15
     million events.
   - Right: seconds. `new` is optional, and README.md warns only that such objects may be mismatched.
     With a `0 new oK slot @ m.c:1` for each slot, the same logs take 16 s.
   - Seen: 192 s. With 300 runs it's 88 s, against 8 s.
2. **One long run among short ones takes minutes,** as when a test spins until its timeout.
   - Input: 500 runs of 32 workers. In random order, each takes 20 turns of `lock m`, `read x`,
     `write x` and `unlock m`, at four places, on declared objects. In one failing run, each takes
     100,000 turns. That's 14 million events.
   - Right: seconds. README.md says that time stays in proportion to the logs with long loops. With
     220 turns in every run, as many events take 11 s, and the 499 short runs alone take 1 s.
   - Seen: 108 s.
3. **`--between` takes nine times as long on an object that's used at dozens of places.**
   - Input: 300 runs of 2 workers and one declared object. 30,000 times in each run, a random worker
     accesses it at a random one of 72 places, of which half read and half write. That's 9 million
     events.
   - Right: about 26 s. README.md says of just this case that it "can double the time", and it takes
     13 s without the option.
   - Seen: 121 s. With 48 places it's 56 s, against 9 s.
4. **A comment sets off the warning about ignored events** (minor, since the report is right).
   - Input: `--failure two`, any passing log, and a log with the lines `0 spawn 1 @ m:1`, `fail one`,
     `#1 write x @ w:9` and `fail two`.
   - Right: no warning. No thread's number begins with `#`, so that line is a comment, and no event
     comes between the failures.
   - Seen: `in 1 run, the events between the first failure and the matching one count as not having
     happened`.

### For the owner to decide
Each of these follows the written rules, or breaks none, but could mislead a user. I saw them all.
Only the first comes with a warning.

- **`--failure` can blame the other bug** (NOTES.md's open question). A run reads cfg, has `fail no cfg`
  on line 4, writes cfg on line 5, reads db, and has `fail no db` on line 7. `--failure 'no db'` ranks
  the read of cfg at 100%, and says `It failed on line 7: no db` and `B had not happened by then.`
  But B is on line 5. The warning is on standard error, so a saved report never mentions the earlier
  failure. Should the timeline name it?
- **An `@` in an object's number is misread, and not refused.** Java prints objects that way. In
  `2 read Cfg@1b6d @ A.java:2`, the place becomes `1b6d @ A.java:2`, which differs in each run. So a
  100% race gives `No order of two racing events goes with the failures.`, with exit 0.
- **An object that's made by whichever thread comes first isn't matched.** If `a` logs the `new` of
  `cache` in the passing run and `b` does in the failing one, a 100% race on it gives no finding.
  README.md's Limits don't mention this.
- **Two objects of one NAME are mixed up if their `new` lines swap.** Two logs that differ only in that,
  and in their verdicts, give a read with no earlier write at 100%.
- **Objects with no `new` can hide a race.** A writer does y and then x in the passing run, and x and
  then y in the failing one, where x is read too early. There's no finding.
- **A passing run with B and no A favors an ordering even if A's thread had waited for B.** It isn't in
  the number of forced runs, and the finding can still be 100%.
- **A finding at 100% may be no race,** if an unbuffered channel is logged with no reply, or an address
  that has had a `new` is handed out again without one. The same goes if a thread's number is reused
  before it's joined, since both joins then go to the later thread.
- **Damage can change a run's verdict or drop it.** `2 read x @ r:1fail` and then `pass` counts as
  passing. A passing and a failing run in one file count as one failing run, which hid a race. A log
  that's cut to `fail no d` is left out by `--failure 'no db'`.
- **`--failure A --failure B` uses just B,** though a user may well expect both.
- **Identical logs that are hard links to one file count as one run,** as they would after a tool has
  merged duplicate files.

## 2027-01-09, second review, of 85dacdb
I looked where the review above didn't. The code is the same, so its bugs are still open. I found no
wrong count or panic, and one more kind of input that takes minutes. The first gap below matters at
least as much as that bug.

**Tried**
- Logs from a real pthreads program, with tasks pinned to workers and with a pool.
- 140,000 sets of small random logs, with `--between`, and half with `--failure`. They reuse the numbers
  of live threads and held locks, and have clashing NAMEs, verdicts in mid-log and damaged bytes. None
  panicked, and all 74,000 findings had rows that add up, the separation that their rows give, and
  their place in order. I didn't compare these with a model.
- Large logs: 50,000 runs, a fork-join tree of 8,000 threads, producers and consumers, a backlog of
  500,000 messages, long time slices, and 50,000 locks held at once. Each took under 10 s. Up to 5,000
  threads on one object took under a minute.
- 20,000 bad logs with a slow reader of standard error, a slow pipe, a long path, dangling links, and a
  report that's saved among the logs or piped back in.

### Bug
1. **A lock that's taken at many places takes minutes, with no option given.** A logger's or an
   interpreter's global lock is like that.
   - Input: 300 runs, of which every tenth fails. Each begins with `0 new m big @ m.c:1`, and
     `0 spawn W w @ m.c:3` for 16 workers. Then 5,000 times, a random worker does `W lock m @ w.c:2K` and
     `W unlock m @ w.c:2K+1`, for a random one of 100 values of K. That's 3 million events.
   - Right: seconds. With one value of K, as many events take 1 s, and README.md gives 5 s for
     33 million. It warns of hundreds of threads on one object, but of many places only with `--between`.
   - Seen: 102 s, alone on 4 cores. With 50 places it's 42 s, and with 200 it's 266 s. If each worker
     goes through the 100 places in order, three times, it's 48 s.

### For the owner to decide
I saw each of these. They follow the written rules, but could mislead a user.

- **A thread pool buries the real race.** 8 workers take 40 tasks from a queue. One task writes cfg, one
  reads it, and the rest bump a counter. A run fails exactly when the read comes first. In two batches of
  300 real runs, that race came last of four, at 2.7% and 4.6%, behind the counter at 21% and 33%. With
  each task pinned to a worker, it's first, at 100%. `--between` doesn't help. Events only correspond on
  the same thread, but README.md's Limits don't mention pools, and there's no warning.
- **A thread that's started by whichever thread comes first gives a false finding.** `a` spawns `loader`
  in the passing run, and `b` does in the failing one. In both, it writes cfg and then main reads it. The
  report blames the read at 100%, says `B had not happened by then.`, and doesn't show the write.
- **A shared getter and setter hide one object's race behind another's.** `stats` and `cfg` are both
  written at `set:1` and read at `get:1`, and both reads come too early in the run with `fail no cfg`.
  The only finding is on `stats`, whatever `--top` is. Should objects of different NAMEs be ranked apart?
- **Condition variables don't quite fit as messages,** though NOTES.md says that they can be logged so.
  A signal that nobody waited for stays in the queue. In `0 send cv`, `1 write x`, `1 send cv`,
  `2 recv cv`, `2 read x`, the receive is shown as `sent by main`, so the write and the read count as
  unforced. Against a failing run with no write, they're a 100% race. A broadcast that's logged as one
  `send` is refused. README.md doesn't say how to log either.
- **"B had not happened by then" is also said when B never could have.** If B's thread skipped B and was
  joined before A, the finding is still 100%, and the timeline leaves out the join.
- **Two events on one line are accepted,** as when two threads print at once. In
  `1 write x @ w:12 read y @ r:0`, all after the first `@` is the place. The write no longer matches the
  other runs', which gave a false finding at 100%. README.md names only a `fail` that's lost this way.
- **A timer that spawns its successor makes timelines unreadable.** After 1,000 turns, a thread's name
  has 1,000 parts, and the rows are padded to 6,000 columns.
- **A link in a folder is refused even if it leads back in,** as `f/latest.log` to `../f/1.log` does. The
  message tells the user to edit package.stet.
