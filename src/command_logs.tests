// The whole command, on logs that are damaged or oddly written.
import server/scenarios
import ./main { Files, cfg_start, refused, reported, run_on }

const a_and_b = "0 spawn 1 a @ m:1; 0 spawn 2 b @ m:2"

const second_at =
  "the line has a second @, so it may be two events, or a number may have an @ in it"

test "an object's number with an @ in it is refused" with scenarios {
  logs: Files = [
    ("f1.log", "{a_and_b}; 2 read Cfg@77aa @ A.java:2; 1 write Cfg@77aa @ A.java:1; fail no cfg"),
    ("p1.log", "{a_and_b}; 1 write Cfg@1b6d @ A.java:1; 2 read Cfg@1b6d @ A.java:2; pass"),
  ]

  expect run_on(logs) == refused(1, "f1.log:3: {second_at}\nbreaks-it: p1.log:3: {second_at}")
}

test "two events on one line are refused" with scenarios {
  logs: Files = [
    ("f1.log", "{a_and_b}; 1 write x @ w:12 read y @ r:0; 2 read x @ r:1; fail"),
    ("p1.log", "{a_and_b}; 1 write x @ w:1; 2 read y @ r:0; 2 read x @ r:1; pass"),
  ]

  expect run_on(logs) == refused(1, "f1.log:3: {second_at}")
}

test "a second @ is fine inside a word, in a comment, in a failure and after one" with scenarios {
  logs: Files = [
    (
      "f1.log",
      """
        0 spawn 1 a @ m:1
        0 spawn 2 b @ m:2
        # built @ noon @ home
        2 read x @ @pkg/a.js:3
        fail x @ 0 @ start
        1 write x @ w:12 read y @ r:0
        """,
    ),
    (
      "p1.log",
      """
        0 spawn 1 a @ m:1
        0 spawn 2 b @ m:2
        1 write x @ w.c:1 in f@plt
        2 read x @ @pkg/a.js:3
        pass
        """,
    ),
  ]

  expect run_on(logs) == reported("""
    2 runs: 1 failing, 1 passing.
    1 suspect ordering.

    1. A with no earlier B: separation 100.0%
       A: main/b reads an object at @pkg/a.js:3
       B: main/a writes an object at w.c:1 in f@plt

                    failing  passing
       A, and no B        1        0
       B, then A          0        1

       No counterexamples.

       Failing run f1.log:
            line  thread  event           place
               1  main    starts main/a   m:1
         A     4  main/b  reads object 1  @pkg/a.js:3
         It failed on line 5: x @ 0 @ start
         B had not happened by then.

       Passing run p1.log:
            line  thread  event            place
         B     3  main/a  writes object 1  w.c:1 in f@plt
         A     4  main/b  reads object 1   @pkg/a.js:3
         It passed on line 5.
    """)
}

test "a freed address that's used again without a new is refused" with scenarios {
  start = "1 spawn 2 filler @ main.c:1; 1 spawn 3 user @ main.c:2"
  logs: Files = [
    ("f1.log", "{start}; 3 write 0xb @ b.c:1; fail slow"),
    ("p1.log", "{start}; 2 free 0xa @ a.c:2; 3 write 0xa @ b.c:1; pass"),
  ]

  advice = "this object was freed and had no new, so its number may have been reused. Log a new for each object that gets this number"
  expect run_on(logs) == refused(1, "p1.log:4: {advice}")
}

test "a log may have a byte-order mark, CR LF, comments and a thread called #2" with scenarios {
  failing = "# run 1; 0 new c cfg @ m.c:1; 0 spawn 1 loader @ m.c:2; 0 spawn #2 client @ m.c:3; #2 read c @ use.c:9; fail no cfg"
  logs: Files = [
    ("f1.log", "\u{feff}{failing.replace("; ", "\r\n")}\r"),
    ("p1.log", "# run 2; {cfg_start}; 1 write c @ load.c:5; 2 read c @ use.c:9; pass"),
  ]

  expect run_on(logs) == reported("""
    2 runs: 1 failing, 1 passing.
    1 suspect ordering.

    1. A with no earlier B: separation 100.0%
       A: main/client reads cfg at use.c:9
       B: main/loader writes cfg at load.c:5

                    failing  passing
       A, and no B        1        0
       B, then A          0        1

       No counterexamples.

       Failing run f1.log:
            line  thread       event               place
               3  main         starts main/loader  m.c:2
         A     5  main/client  reads cfg           use.c:9
         It failed on line 6: no cfg
         B had not happened by then.

       Passing run p1.log:
            line  thread       event       place
         B     5  main/loader  writes cfg  load.c:5
         A     6  main/client  reads cfg   use.c:9
         It passed on line 7.
    """)
}

test "a lock that two threads hold is refused at its line" with scenarios {
  logs: Files = [
    ("f1.log", "{cfg_start}; 1 lock m @ a.c:1; 2 lock m @ b.c:1; fail"),
    ("p1.log", "{cfg_start}; pass"),
  ]

  expect run_on(logs) == refused(1, "f1.log:5: another thread still holds this lock")
}

test "a log with no verdict stops the report on the others" with scenarios {
  logs: Files = [
    ("cut.log", "{cfg_start}; 1 write c @ load.c:5"),
    ("f1.log", "{cfg_start}; 2 read c @ use.c:9; fail"),
    ("p1.log", "{cfg_start}; 1 write c @ load.c:5; 2 read c @ use.c:9; pass"),
  ]

  expect run_on(logs)
    == refused(1, "cut.log: there's no pass or fail line, so the log may be cut short")
}
