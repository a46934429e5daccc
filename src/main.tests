// These tests run the real main on a simulated machine.
import server/scenarios { CommandResult, run_command, start_command }
import ./helpers { log }

// Each file's path and its text.
pub type Files = List<(Text, Text)>

// Plays a scene on a machine that has the command and these files.
fn with_files(files: Files, scene: fn()) {
  scenarios.run(main, autostart: false, files: files.map(file => (file.0[..], file.1.bytes)), scene)
}

// Runs the command on these logs, whose lines may be joined by "; ".
pub fn run_on(logs: Files, options: Str = "") -> CommandResult {
  var result: CommandResult? = none
  with_files(logs.map(((name, lines)) => (copy name, lines.replace("; ", "\n") + "\n")), () => {
    result = run_command("{options} {logs.map(file => file.0).join(" ")}")
  })

  result else panic("the scene was played")
}

pub fn reported(report: Str, warning: Str? = none) -> CommandResult {
  stderr: Text = if warning is some(message) { "breaks-it: {message}\n" } else { "" }
  CommandResult { exit_code: 0, stdout: "{report}\n", stderr }
}

pub fn refused(exit_code: u8, message: Str) -> CommandResult {
  CommandResult { exit_code, stderr: "breaks-it: {message}\n" }
}

const folders: Files = [
  ("runs/good.log", log("1 spawn 2 w; 1 write x; 2 read x; pass")),
  ("runs/bad.log", log("7 spawn 4 w; 4 read y; fail")),
  ("runs/notes.txt", "not a log"),
  ("damaged/cut.log", log("1 read x")),
  ("damaged/orphan.log", log("1 read x; 2 read x; pass")),
  ("other/notes.txt", "not a log"),
]

test "a folder stands for its logs, and a log that's named twice counts once" with scenarios {
  with_files(folders, () => {
    result = run_command("runs")
    expect result.exit_code == 0 and result.stderr == ""
    expect result.stdout.starts_with("2 runs: 1 failing, 1 passing.\n1 suspect ordering.\n")
    expect run_command("runs/") == result
    expect run_command("runs -n {Int.max_value()} --counterexamples {Int.max_value()}") == result
    expect run_command("runs/good.log runs/bad.log") == result
    expect run_command("runs runs/bad.log runs/good.log") == result
    expect run_command("runs ./runs").stdout.starts_with("2 runs:")
  })
}

test "every damaged log is named, and there's no report" with scenarios {
  with_files(folders, () => {
    expect run_command("runs damaged") == CommandResult {
      exit_code: 1,
      stderr: """
        breaks-it: damaged/cut.log: there's no pass or fail line, so the log may be cut short
        breaks-it: damaged/orphan.log:2: no earlier line spawns this thread, so it can't be matched with other runs

        """,
    }
  })
}

test "it takes both kinds of run" with scenarios {
  with_files(folders, () => {
    expect run_command("runs/good.log")
      == refused(1, "every run passed, so there's nothing to compare")
    expect run_command("runs/bad.log")
      == refused(1, "every run failed, so there's nothing to compare")
    expect run_command("runs other") == refused(1, "other: the folder has no *.log files")
  })
}

test "a wrong command line" with scenarios {
  with_files(folders, () => {
    expect run_command("x") == refused(2, `"x": no such file or folder`)
    expect run_command("").exit_code == 2
    expect run_command("runs --top 0").exit_code == 2
    expect run_command("--help").stdout.contains("usage")
  })
}

test "a reader that goes away ends the tool with 141" with scenarios {
  with_files(folders, () => {
    process = start_command("runs")
    process.close_output()
    expect process.wait_for_exit(1m) == 141
  })
}

const filler_and_user = "1 spawn 2 filler @ main.c:1; 1 spawn 3 user @ main.c:2"

test "a write isn't missing because its object was the first that its thread met" with scenarios {
  logs: Files = [
    ("f1.log", "{filler_and_user}; 2 write x @ fill.c:8; 3 read x @ use.c:3; fail too few"),
    (
      "p1.log",
      """
        {filler_and_user}
        2 write y @ fill.c:8
        2 write x @ fill.c:8
        3 read x @ use.c:3
        pass
        """,
    ),
  ]

  expect run_on(logs) == reported("""
    2 runs: 1 failing, 1 passing.
    No order of two racing events goes with the failures.
    """)
}

test "a run that wrote another object still lacks the write" with scenarios {
  logs: Files = [
    ("f1.log", "{filler_and_user}; 2 write x @ fill.c:8; 3 read x @ use.c:3; fail too few"),
    ("f2.log", "{filler_and_user}; 2 write y @ fill.c:8; 3 read x @ use.c:3; fail empty"),
    (
      "p1.log",
      """
        {filler_and_user}
        2 write y @ fill.c:8
        2 write x @ fill.c:8
        3 read x @ use.c:3
        pass
        """,
    ),
  ]

  expect run_on(logs) == reported("""
    3 runs: 2 failing, 1 passing.
    1 suspect ordering.

    1. A with no earlier B: separation 50.0%
       A: main/user reads an object at use.c:3
       B: main/filler writes its 2nd object at fill.c:8

                    failing  passing
       A, and no B        1        0
       B, then A          0        1
       no evidence        1        0

       Counterexamples:
         1 failed without this order: f1.log

       Failing run f2.log:
            line  thread       event            place
               3  main/filler  writes object 2  fill.c:8
         A     4  main/user    reads object 1   use.c:3
         It failed on line 5: empty
         B had not happened by then.

       Passing run p1.log:
            line  thread       event            place
               3  main/filler  writes object 2  fill.c:8
         B     4  main/filler  writes object 1  fill.c:8
         A     5  main/user    reads object 1   use.c:3
         It passed on line 6.
    """)
}

test "a read isn't missing because its object was the first that its thread met" with scenarios {
  logs: Files = [
    ("f1.log", "{filler_and_user}; 3 read y @ use.c:3; 3 read x @ use.c:3; fail empty"),
    ("f2.log", "{filler_and_user}; 2 write x @ fill.c:8; 3 read x @ use.c:3; fail too few"),
    (
      "p1.log",
      """
        {filler_and_user}
        3 read y @ use.c:3
        2 write x @ fill.c:8
        3 read x @ use.c:3
        pass
        """,
    ),
  ]

  expect run_on(logs) == reported("""
    3 runs: 2 failing, 1 passing.
    1 suspect ordering.

    1. A with no earlier B: separation 50.0%
       A: main/user reads its 2nd object at use.c:3
       B: main/filler writes an object at fill.c:8

                    failing  passing
       A, and no B        1        0
       B, then A          0        1
       no evidence        1        0

       Counterexamples:
         1 failed without this order: f2.log

       Failing run f1.log:
            line  thread     event               place
               1  main       starts main/filler  main.c:1
               3  main/user  reads object 2      use.c:3
         A     4  main/user  reads object 1      use.c:3
         It failed on line 5: empty
         B had not happened by then.

       Passing run p1.log:
            line  thread       event            place
               3  main/user    reads object 2   use.c:3
         B     4  main/filler  writes object 1  fill.c:8
         A     5  main/user    reads object 1   use.c:3
         It passed on line 6.
    """)
}

test "a freed address that's used again without a new is refused" with scenarios {
  logs: Files = [
    ("f1.log", "{filler_and_user}; 3 write 0xb @ b.c:1; fail slow"),
    ("p1.log", "{filler_and_user}; 2 free 0xa @ a.c:2; 3 write 0xa @ b.c:1; pass"),
  ]

  advice = "this object was freed and had no new, so its number may have been reused. Log a new for each object that gets this number"
  expect run_on(logs) == refused(1, "p1.log:4: {advice}")
}

test "a use after free is found if the object has a new" with scenarios {
  logs: Files = [
    (
      "f1.log",
      """
        1 new 0xa buf @ main.c:0
        {filler_and_user}
        2 free 0xa @ a.c:2
        3 write 0xa @ b.c:1
        1 free 0xc @ main.c:3
        fail crash
        1 read 0xc @ main.c:4
        """,
    ),
    (
      "p1.log",
      """
        1 new 0xa buf @ main.c:0
        {filler_and_user}
        3 write 0xa @ b.c:1
        2 free 0xa @ a.c:2
        1 free 0xc @ main.c:3
        1 new 0xc tmp @ main.c:5
        1 read 0xc @ main.c:6
        pass
        """,
    ),
  ]

  expect run_on(logs) == reported("""
    2 runs: 1 failing, 1 passing.
    1 suspect ordering.

    1. A with no earlier B: separation 100.0%
       A: main/filler frees buf at a.c:2
       B: main/user writes buf at b.c:1

                  failing  passing
       A, then B        1        0
       B, then A        0        1

       No counterexamples.

       Failing run f1.log:
            line  thread       event       place
         A     4  main/filler  frees buf   a.c:2
         B     5  main/user    writes buf  b.c:1
         It failed on line 7: crash

       Passing run p1.log:
            line  thread       event       place
         B     4  main/user    writes buf  b.c:1
         A     5  main/filler  frees buf   a.c:2
         It passed on line 9.
    """)
}

const loader_and_client = """
  1 new c config @ main.c:1
  1 new q slots @ main.c:2
  1 spawn 2 loader @ main.c:3
  1 spawn 3 client @ main.c:4
  """

test "a chance message in one run doesn't hide a race" with scenarios {
  logs: Files = [
    ("f1.log", "{loader_and_client}; 3 read c @ client.c:40; fail no config"),
    (
      "p1.log",
      """
        {loader_and_client}
        2 write c @ loader.c:20
        2 send q @ db.c:5
        3 recv q @ db.c:3
        3 read c @ client.c:40
        pass
        """,
    ),
    (
      "p2.log",
      """
        {loader_and_client}
        2 write c @ loader.c:20
        2 send q @ db.c:5
        3 read c @ client.c:40
        pass
        """,
    ),
  ]

  expect run_on(logs) == reported("""
    3 runs: 1 failing, 2 passing.
    1 suspect ordering.

    1. A with no earlier B: separation 50.0%
       A: main/client reads config at client.c:40
       B: main/loader writes config at loader.c:20

                    failing  passing
       A, and no B        1        0
       B, then A          0        1
       no evidence        0        1

       A and B are forced into order in 1 run.
       No counterexamples.

       Failing run f1.log:
            line  thread       event               place
               3  main         starts main/loader  main.c:3
         A     5  main/client  reads config        client.c:40
         It failed on line 6: no config
         B had not happened by then.

       Passing run p2.log:
            line  thread       event           place
         B     5  main/loader  writes config   loader.c:20
               6  main/loader  sends to slots  db.c:5
         A     7  main/client  reads config    client.c:40
         It passed on line 8.
    """)
}

test "a forced run may count against an ordering, but never for it" with scenarios {
  logs: Files = [
    (
      "f1.log",
      """
        {loader_and_client}
        3 read c @ client.c:40
        3 send q @ db.c:5
        2 recv q @ db.c:3
        2 write c @ loader.c:20
        fail no config
        """,
    ),
    ("f2.log", "{loader_and_client}; 3 read c @ client.c:40; fail no config"),
    (
      "p1.log",
      """
        {loader_and_client}
        3 read c @ client.c:40
        3 send q @ db.c:5
        2 recv q @ db.c:3
        2 write c @ loader.c:20
        pass
        """,
    ),
    ("p2.log", "{loader_and_client}; 2 write c @ loader.c:20; 3 read c @ client.c:40; pass"),
  ]

  expect run_on(logs) == reported("""
    4 runs: 2 failing, 2 passing.
    1 suspect ordering.

    1. A with no earlier B: separation 25.0%
       A: main/client reads config at client.c:40
       B: main/loader writes config at loader.c:20

                    failing  passing
       A, then B          0        1
       A, and no B        1        0
       B, then A          0        1
       no evidence        1        0

       A and B are forced into order in 2 runs.
       Counterexamples:
         1 passed with this order: p1.log
         1 failed without this order: f1.log

       Failing run f2.log:
            line  thread       event               place
               3  main         starts main/loader  main.c:3
         A     5  main/client  reads config        client.c:40
         It failed on line 6: no config
         B had not happened by then.

       Passing run p2.log:
            line  thread       event          place
         B     5  main/loader  writes config  loader.c:20
         A     6  main/client  reads config   client.c:40
         It passed on line 7.
    """)
}

test "a pair that's forced wherever both happen isn't shown" with scenarios {
  logs: Files = [
    ("f1.log", "{loader_and_client}; 3 read c @ client.c:40; fail no config"),
    (
      "p1.log",
      """
        {loader_and_client}
        2 write c @ loader.c:20
        2 send q @ db.c:5
        3 recv q @ db.c:3
        3 read c @ client.c:40
        pass
        """,
    ),
    ("p2.log", "{loader_and_client}; 2 write c @ loader.c:20; pass"),
  ]

  expect run_on(logs) == reported("""
    3 runs: 1 failing, 2 passing.
    No order of two racing events goes with the failures.
    """)
}

test "a lost update is one interruption, whichever worker loses it on whichever turn"
    with scenarios {
  start = "1 new 7 balance @ main.c:2; 1 spawn 2 worker @ main.c:3; 1 spawn 3 worker @ main.c:3"

  logs: Files = [
    (
      "f1.log",
      """
        {start}
        2 read 7 @ bank.c:14; 2 write 7 @ bank.c:15
        3 read 7 @ bank.c:14
        2 read 7 @ bank.c:14; 2 write 7 @ bank.c:15
        3 write 7 @ bank.c:15; 3 read 7 @ bank.c:14; 3 write 7 @ bank.c:15
        fail total is 3
        """,
    ),
    (
      "f2.log",
      """
        {start}
        2 read 7 @ bank.c:14
        3 read 7 @ bank.c:14; 3 write 7 @ bank.c:15
        2 write 7 @ bank.c:15; 2 read 7 @ bank.c:14; 2 write 7 @ bank.c:15
        3 read 7 @ bank.c:14; 3 write 7 @ bank.c:15
        fail total is 3
        """,
    ),
    (
      "p1.log",
      """
        {start}
        2 read 7 @ bank.c:14; 2 write 7 @ bank.c:15; 2 read 7 @ bank.c:14; 2 write 7 @ bank.c:15
        3 read 7 @ bank.c:14; 3 write 7 @ bank.c:15; 3 read 7 @ bank.c:14; 3 write 7 @ bank.c:15
        pass
        """,
    ),
    (
      "p2.log",
      """
        {start}
        3 read 7 @ bank.c:14; 3 write 7 @ bank.c:15; 3 read 7 @ bank.c:14; 3 write 7 @ bank.c:15
        2 read 7 @ bank.c:14; 2 write 7 @ bank.c:15; 2 read 7 @ bank.c:14; 2 write 7 @ bank.c:15
        pass
        """,
    ),
  ]

  expect run_on(logs, "--between --top 1") == reported("""
    4 runs: 2 failing, 2 passing.
    5 suspect orderings, of which this shows 1.

    1. B between A and C: separation 100.0%
       A: a thread reads balance at bank.c:14
       B: another thread writes it at bank.c:15
       C: A's thread writes it at bank.c:15

                     failing  passing
       A, B, then C        2        0
       no B between        0        2

       No counterexamples.

       Failing run f1.log:
            line  thread         event           place
         A     6  main/worker#2  reads balance   bank.c:14
               7  main/worker    reads balance   bank.c:14
         B     8  main/worker    writes balance  bank.c:15
         C     9  main/worker#2  writes balance  bank.c:15
              10  main/worker#2  reads balance   bank.c:14
         It failed on line 12: total is 3

       Passing run p1.log:
            line  thread         event           place
               6  main/worker    reads balance   bank.c:14
         B     7  main/worker    writes balance  bank.c:15
         A     8  main/worker#2  reads balance   bank.c:14
         C     9  main/worker#2  writes balance  bank.c:15
              10  main/worker#2  reads balance   bank.c:14
         It passed on line 12.
    """)
}

test "a run that failed before C has the interruption" with scenarios {
  start = "1 spawn 2 writer @ main.c:4; 1 spawn 3 reader @ main.c:5"

  logs: Files = [
    (
      "f1.log",
      "{start}; 2 write r @ w.c:4; 3 read r @ r.c:7; fail bad checksum; 2 write r @ w.c:5",
    ),
    ("p1.log", "{start}; 3 read r @ r.c:7; 2 write r @ w.c:4; 2 write r @ w.c:5; pass"),
    ("p2.log", "{start}; 2 write r @ w.c:4; 2 write r @ w.c:5; 3 read r @ r.c:7; pass"),
  ]

  expect run_on(logs, "--between --top 1") == reported("""
    3 runs: 1 failing, 2 passing.
    3 suspect orderings, of which this shows 1.

    1. B between A and C: separation 100.0%
       A: a thread writes an object at w.c:4
       B: another thread reads it at r.c:7
       C: A's thread writes it at w.c:5

                       failing  passing
       A, B, and no C        1        0
       no B between          0        2

       No counterexamples.

       Failing run f1.log:
            line  thread       event            place
         A     3  main/writer  writes object 1  w.c:4
         B     4  main/reader  reads object 1   r.c:7
         It failed on line 5: bad checksum
         C had not happened by then.

       Passing run p1.log:
            line  thread       event            place
         B     3  main/reader  reads object 1   r.c:7
         A     4  main/writer  writes object 1  w.c:4
         C     5  main/writer  writes object 1  w.c:5
         It passed on line 6.
    """)
}

test "an ordering comes before an interruption that it ties with" with scenarios {
  start = "1 new x count @ main.c:2; 1 spawn 2 left @ main.c:4; 1 spawn 3 right @ main.c:5"

  logs: Files = [
    ("f1.log", "{start}; 2 read x @ l.c:1; 3 write x @ r.c:1; 2 read x @ l.c:2; fail"),
    ("p1.log", "{start}; 3 write x @ r.c:1; 2 read x @ l.c:1; 2 read x @ l.c:2; pass"),
  ]

  expect run_on(logs, "--between") == reported("""
    2 runs: 1 failing, 1 passing.
    2 suspect orderings.

    1. A with no earlier B: separation 100.0%
       A: main/left reads count at l.c:1
       B: main/right writes count at r.c:1

                  failing  passing
       A, then B        1        0
       B, then A        0        1

       No counterexamples.

       Failing run f1.log:
            line  thread      event         place
         A     4  main/left   reads count   l.c:1
         B     5  main/right  writes count  r.c:1
               6  main/left   reads count   l.c:2
         It failed on line 7.

       Passing run p1.log:
            line  thread      event         place
         B     4  main/right  writes count  r.c:1
         A     5  main/left   reads count   l.c:1
               6  main/left   reads count   l.c:2
         It passed on line 7.

    2. B between A and C: separation 100.0%
       A: a thread reads count at l.c:1
       B: another thread writes it at r.c:1
       C: A's thread reads it at l.c:2

                     failing  passing
       A, B, then C        1        0
       no B between        0        1

       No counterexamples.

       Failing run f1.log:
            line  thread      event         place
         A     4  main/left   reads count   l.c:1
         B     5  main/right  writes count  r.c:1
         C     6  main/left   reads count   l.c:2
         It failed on line 7.

       Passing run p1.log:
            line  thread      event         place
         B     4  main/right  writes count  r.c:1
         A     5  main/left   reads count   l.c:1
         C     6  main/left   reads count   l.c:2
         It passed on line 7.
    """)
}

test "a free between two uses counts for all the objects of one name" with scenarios {
  start = """
    1 new a conn @ main.c:2; 1 new b conn @ main.c:2; 1 new m pool_lock @ main.c:3
    1 spawn 2 user @ main.c:4; 1 spawn 3 closer @ main.c:5
    """

  logs: Files = [
    (
      "f1.log",
      """
        {start}
        2 read b @ use.c:10
        3 lock m @ close.c:29; 3 free b @ close.c:30; 3 unlock m @ close.c:31
        2 read b @ use.c:11
        fail bad pointer
        """,
    ),
    (
      "f2.log",
      """
        {start}
        2 read a @ use.c:10
        3 lock m @ close.c:29; 3 free a @ close.c:30; 3 unlock m @ close.c:31
        2 read a @ use.c:11
        fail bad pointer
        """,
    ),
    (
      "f3.log",
      """
        {start}
        2 read a @ use.c:10
        3 lock m @ close.c:29; 3 free b @ close.c:30; 3 unlock m @ close.c:31
        2 read a @ use.c:11
        fail timeout
        """,
    ),
    (
      "p1.log",
      """
        {start}
        3 lock m @ close.c:29; 3 free a @ close.c:30; 3 unlock m @ close.c:31
        2 read a @ use.c:10
        pass
        """,
    ),
    (
      "p2.log",
      """
        {start}
        2 read b @ use.c:10; 2 read b @ use.c:11
        3 lock m @ close.c:29; 3 free b @ close.c:30; 3 unlock m @ close.c:31
        pass
        """,
    ),
    (
      "p3.log",
      """
        {start}
        2 read a @ use.c:10; 2 read a @ use.c:11
        3 lock m @ close.c:29; 3 free a @ close.c:30; 3 unlock m @ close.c:31
        pass
        """,
    ),
    (
      "p4.log",
      """
        {start}
        3 lock m @ close.c:29; 3 free b @ close.c:30; 3 unlock m @ close.c:31
        2 read b @ use.c:10
        pass
        """,
    ),
    (
      "p5.log",
      """
        {start}
        2 read a @ use.c:10
        3 lock m @ close.c:29; 3 free a @ close.c:30; 3 unlock m @ close.c:31
        2 read a @ use.c:11
        pass
        """,
    ),
  ]

  expect run_on(logs, "--between --top 1") == reported("""
    8 runs: 3 failing, 5 passing.
    4 suspect orderings, of which this shows 1.

    1. B between A and C: separation 46.6%
       A: a thread reads conn at use.c:10
       B: another thread frees it at close.c:30
       C: A's thread reads it at use.c:11

                     failing  passing
       A, B, then C        2        1
       no B between        1        4

       Counterexamples:
         1 passed with this order: p5.log
         1 failed without this order: f3.log

       Failing run f1.log:
            line  thread       event                            place
         A     6  main/user    reads conn#2                     use.c:10
               7  main/closer  locks pool_lock                  close.c:29
         B     8  main/closer  frees conn#2, holding pool_lock  close.c:30
               9  main/closer  unlocks pool_lock                close.c:31
         C    10  main/user    reads conn#2                     use.c:11
         It failed on line 11: bad pointer

       Passing run p2.log:
            line  thread       event                            place
         A     6  main/user    reads conn#2                     use.c:10
         C     7  main/user    reads conn#2                     use.c:11
               8  main/closer  locks pool_lock                  close.c:29
         B     9  main/closer  frees conn#2, holding pool_lock  close.c:30
              10  main/closer  unlocks pool_lock                close.c:31
         It passed on line 11.
    """)
}

test "a forced triple only counts against an interruption" with scenarios {
  start = """
    1 new x state @ main.c:2; 1 new q inbox @ main.c:3; 1 spawn 2 user @ main.c:4
    1 spawn 3 closer @ main.c:5
    """

  logs: Files = [
    ("f1.log", "{start}; 2 read x @ use.c:10; 3 write x @ close.c:30; 2 read x @ use.c:11; fail"),
    ("f2.log", "{start}; 2 read x @ use.c:10; 3 write x @ close.c:30; 2 read x @ use.c:11; fail"),
    ("f3.log", "{start}; 2 read x @ use.c:10; 3 write x @ close.c:30; 2 read x @ use.c:11; fail"),
    (
      "f4.log",
      """
        {start}
        2 read x @ use.c:10
        3 write x @ close.c:30; 3 send q @ close.c:41
        2 recv q @ use.c:21; 2 read x @ use.c:11
        fail
        """,
    ),
    (
      "p1.log",
      """
        {start}
        2 read x @ use.c:10; 2 read x @ use.c:11; 2 send q @ use.c:20
        3 recv q @ close.c:40; 3 write x @ close.c:30
        pass
        """,
    ),
    (
      "p2.log",
      """
        {start}
        2 read x @ use.c:10; 2 send q @ use.c:20
        3 recv q @ close.c:40; 3 write x @ close.c:30
        2 read x @ use.c:11
        pass
        """,
    ),
    ("p3.log", "{start}; 3 write x @ close.c:30; 2 read x @ use.c:10; 2 read x @ use.c:11; pass"),
    ("p4.log", "{start}; 2 read x @ use.c:10; 2 read x @ use.c:11; 3 write x @ close.c:30; pass"),
    ("p5.log", "{start}; 3 write x @ close.c:30; 2 read x @ use.c:10; 2 read x @ use.c:11; pass"),
  ]

  expect run_on(logs, "--between --top 1") == reported("""
    9 runs: 4 failing, 5 passing.
    3 suspect orderings, of which this shows 1.

    1. B between A and C: separation 45.0%
       A: a thread reads state at use.c:10
       B: another thread writes it at close.c:30
       C: A's thread reads it at use.c:11

                     failing  passing
       A, B, then C        3        1
       no B between        0        3
       no evidence         1        1

       Counterexamples:
         1 passed with this order: p2.log
         1 failed without this order: f4.log

       Failing run f1.log:
            line  thread       event         place
         A     5  main/user    reads state   use.c:10
         B     6  main/closer  writes state  close.c:30
         C     7  main/user    reads state   use.c:11
         It failed on line 8.

       Passing run p3.log:
            line  thread       event         place
         B     5  main/closer  writes state  close.c:30
         A     6  main/user    reads state   use.c:10
         C     7  main/user    reads state   use.c:11
         It passed on line 8.
    """)
}

test "a run doesn't lack C if a passing run does without it too" with scenarios {
  start = "1 spawn 2 writer @ main.c:4; 1 spawn 3 reader @ main.c:5"

  logs: Files = [
    (
      "f1.log",
      "{start}; 2 write r @ w.c:4; 3 read r @ r.c:7; fail bad checksum; 2 write r @ w.c:5",
    ),
    ("p1.log", "{start}; 3 read r @ r.c:7; 2 write r @ w.c:4; 2 write r @ w.c:5; pass"),
    ("p2.log", "{start}; 2 write r @ w.c:4; 2 write r @ w.c:5; 3 read r @ r.c:7; pass"),
    ("p3.log", "{start}; 3 read r @ r.c:7; 2 write r @ w.c:4; pass"),
  ]

  expect run_on(logs, "--between --top 1") == reported("""
    4 runs: 1 failing, 3 passing.
    2 suspect orderings, of which this shows 1.

    1. A with no earlier B: separation 66.6%
       A: main/writer writes an object at w.c:4
       B: main/reader reads an object at r.c:7

                  failing  passing
       A, then B        1        1
       B, then A        0        2

       Counterexamples:
         1 passed with this order: p2.log

       Failing run f1.log:
            line  thread       event            place
         A     3  main/writer  writes object 1  w.c:4
         B     4  main/reader  reads object 1   r.c:7
         It failed on line 5: bad checksum

       Passing run p1.log:
            line  thread       event            place
         B     3  main/reader  reads object 1   r.c:7
         A     4  main/writer  writes object 1  w.c:4
               5  main/writer  writes object 1  w.c:5
         It passed on line 6.
    """)
}

test "three writes aren't an interruption" with scenarios {
  start = "1 new x count @ main.c:2; 1 spawn 2 left @ main.c:4; 1 spawn 3 right @ main.c:5"

  logs: Files = [
    ("f1.log", "{start}; 2 write x @ l.c:1; 3 write x @ r.c:1; 2 write x @ l.c:2; fail"),
    ("p1.log", "{start}; 3 write x @ r.c:1; 2 write x @ l.c:1; 2 write x @ l.c:2; pass"),
    ("p2.log", "{start}; 2 write x @ l.c:1; 2 write x @ l.c:2; 3 write x @ r.c:1; pass"),
  ]

  expect run_on(logs, "--between --top 1") == reported("""
    3 runs: 1 failing, 2 passing.
    2 suspect orderings, of which this shows 1.

    1. A with no earlier B: separation 50.0%
       A: main/left writes count at l.c:1
       B: main/right writes count at r.c:1

                  failing  passing
       A, then B        1        1
       B, then A        0        1

       Counterexamples:
         1 passed with this order: p2.log

       Failing run f1.log:
            line  thread      event         place
         A     4  main/left   writes count  l.c:1
         B     5  main/right  writes count  r.c:1
               6  main/left   writes count  l.c:2
         It failed on line 7.

       Passing run p1.log:
            line  thread      event         place
         B     4  main/right  writes count  r.c:1
         A     5  main/left   writes count  l.c:1
               6  main/left   writes count  l.c:2
         It passed on line 7.
    """)
}

test "interruptions that tie go in byte order" with scenarios {
  start = "1 new x count @ main.c:2; 1 spawn 2 left @ main.c:4; 1 spawn 3 right @ main.c:5"

  logs: Files = [
    (
      "f1.log",
      """
        {start}
        2 read x @ l.c:1
        3 write x @ r.c:1
        2 read x @ l.c:2
        3 write x @ r.c:2
        2 write x @ l.c:10
        fail
        """,
    ),
    (
      "p1.log",
      """
        {start}
        3 write x @ r.c:1; 3 write x @ r.c:2
        2 read x @ l.c:1; 2 read x @ l.c:2; 2 write x @ l.c:10
        pass
        """,
    ),
    (
      "p2.log",
      """
        {start}
        2 read x @ l.c:1; 2 read x @ l.c:2; 2 write x @ l.c:10
        3 write x @ r.c:1; 3 write x @ r.c:2
        pass
        """,
    ),
    (
      "p3.log",
      """
        {start}
        2 read x @ l.c:1; 2 read x @ l.c:2; 2 write x @ l.c:10
        3 write x @ r.c:1; 3 write x @ r.c:2
        pass
        """,
    ),
  ]

  expect run_on(logs, "--between --top 3") == reported("""
    4 runs: 1 failing, 3 passing.
    9 suspect orderings, of which this shows 3.

    1. B between A and C: separation 100.0%
       A: a thread reads count at l.c:1
       B: another thread writes it at r.c:1
       C: A's thread reads it at l.c:2

                     failing  passing
       A, B, then C        1        0
       no B between        0        3

       No counterexamples.

       Failing run f1.log:
            line  thread      event         place
         A     4  main/left   reads count   l.c:1
         B     5  main/right  writes count  r.c:1
         C     6  main/left   reads count   l.c:2
               7  main/right  writes count  r.c:2
               8  main/left   writes count  l.c:10
         It failed on line 9.

       Passing run p1.log:
            line  thread      event         place
         B     4  main/right  writes count  r.c:1
               5  main/right  writes count  r.c:2
         A     6  main/left   reads count   l.c:1
         C     7  main/left   reads count   l.c:2
               8  main/left   writes count  l.c:10
         It passed on line 9.

    2. B between A and C: separation 100.0%
       A: a thread reads count at l.c:2
       B: another thread writes it at r.c:2
       C: A's thread writes it at l.c:10

                     failing  passing
       A, B, then C        1        0
       no B between        0        3

       No counterexamples.

       Failing run f1.log:
            line  thread      event         place
               4  main/left   reads count   l.c:1
               5  main/right  writes count  r.c:1
         A     6  main/left   reads count   l.c:2
         B     7  main/right  writes count  r.c:2
         C     8  main/left   writes count  l.c:10
         It failed on line 9.

       Passing run p1.log:
            line  thread      event         place
               4  main/right  writes count  r.c:1
         B     5  main/right  writes count  r.c:2
               6  main/left   reads count   l.c:1
         A     7  main/left   reads count   l.c:2
         C     8  main/left   writes count  l.c:10
         It passed on line 9.

    3. B between A and C: separation 100.0%
       A: a thread writes count at r.c:1
       B: another thread reads it at l.c:2
       C: A's thread writes it at r.c:2

                     failing  passing
       A, B, then C        1        0
       no B between        0        3

       No counterexamples.

       Failing run f1.log:
            line  thread      event         place
               4  main/left   reads count   l.c:1
         A     5  main/right  writes count  r.c:1
         B     6  main/left   reads count   l.c:2
         C     7  main/right  writes count  r.c:2
               8  main/left   writes count  l.c:10
         It failed on line 9.

       Passing run p1.log:
            line  thread      event         place
         A     4  main/right  writes count  r.c:1
         C     5  main/right  writes count  r.c:2
               6  main/left   reads count   l.c:1
         B     7  main/left   reads count   l.c:2
               8  main/left   writes count  l.c:10
         It passed on line 9.
    """)
}

const a_and_b = "0 spawn 1 a @ m:1; 0 spawn 2 b @ m:2"

const second_at =
  "the line has a second @, so it may be two events, or a number may have an @ in it"

test "an object's number with an @ in it is refused" with scenarios {
  logs: Files = [
    ("f1.log", "{a_and_b}; 2 read Cfg@77aa @ A.java:2; 1 write Cfg@77aa @ A.java:1; fail no cfg"),
    ("p1.log", "{a_and_b}; 1 write Cfg@1b6d @ A.java:1; 2 read Cfg@1b6d @ A.java:2; pass"),
  ]

  expect run_on(logs) == refused(1, "f1.log:3: {second_at}\nbreaks-it: p1.log:3: {second_at}")
}

test "two events on one line are refused" with scenarios {
  logs: Files = [
    ("f1.log", "{a_and_b}; 1 write x @ w:12 read y @ r:0; 2 read x @ r:1; fail"),
    ("p1.log", "{a_and_b}; 1 write x @ w:1; 2 read y @ r:0; 2 read x @ r:1; pass"),
  ]

  expect run_on(logs) == refused(1, "f1.log:3: {second_at}")
}

test "a second @ is fine inside a word, in a comment, in a failure and after one" with scenarios {
  logs: Files = [
    (
      "f1.log",
      """
        0 spawn 1 a @ m:1
        0 spawn 2 b @ m:2
        # built @ noon @ home
        2 read x @ @pkg/a.js:3
        fail x @ 0 @ start
        1 write x @ w:12 read y @ r:0
        """,
    ),
    (
      "p1.log",
      """
        0 spawn 1 a @ m:1
        0 spawn 2 b @ m:2
        1 write x @ w.c:1 in f@plt
        2 read x @ @pkg/a.js:3
        pass
        """,
    ),
  ]

  expect run_on(logs) == reported("""
    2 runs: 1 failing, 1 passing.
    1 suspect ordering.

    1. A with no earlier B: separation 100.0%
       A: main/b reads an object at @pkg/a.js:3
       B: main/a writes an object at w.c:1 in f@plt

                    failing  passing
       A, and no B        1        0
       B, then A          0        1

       No counterexamples.

       Failing run f1.log:
            line  thread  event           place
               1  main    starts main/a   m:1
         A     4  main/b  reads object 1  @pkg/a.js:3
         It failed on line 5: x @ 0 @ start
         B had not happened by then.

       Passing run p1.log:
            line  thread  event            place
         B     3  main/a  writes object 1  w.c:1 in f@plt
         A     4  main/b  reads object 1   @pkg/a.js:3
         It passed on line 5.
    """)
}

test "one object's race doesn't hide another's at the same places" with scenarios {
  logs: Files = [
    (
      "f1.log",
      """
        0 new s stats @ m:0
        0 new c cfg @ m:0
        0 spawn 1 a @ m:1
        0 spawn 2 b @ m:2
        2 read s @ get:1
        1 write s @ set:1
        2 read c @ get:1
        fail no cfg
        """,
    ),
    (
      "p1.log",
      """
        0 new s stats @ m:0
        0 new c cfg @ m:0
        0 spawn 1 a @ m:1
        0 spawn 2 b @ m:2
        1 write s @ set:1
        2 read s @ get:1
        1 write c @ set:1
        2 read c @ get:1
        pass
        """,
    ),
  ]

  expect run_on(logs) == reported("""
    2 runs: 1 failing, 1 passing.
    2 suspect orderings.

    1. A with no earlier B: separation 100.0%
       A: main/b reads stats at get:1
       B: main/a writes stats at set:1

                  failing  passing
       A, then B        1        0
       B, then A        0        1

       No counterexamples.

       Failing run f1.log:
            line  thread  event         place
         A     5  main/b  reads stats   get:1
         B     6  main/a  writes stats  set:1
               7  main/b  reads cfg     get:1
         It failed on line 8: no cfg

       Passing run p1.log:
            line  thread  event         place
         B     5  main/a  writes stats  set:1
         A     6  main/b  reads stats   get:1
               7  main/a  writes cfg    set:1
               8  main/b  reads cfg     get:1
         It passed on line 9.

    2. A with no earlier B: separation 100.0%
       A: main/b reads cfg at get:1
       B: main/a writes cfg at set:1

                    failing  passing
       A, and no B        1        0
       B, then A          0        1

       No counterexamples.

       Failing run f1.log:
            line  thread  event         place
               5  main/b  reads stats   get:1
               6  main/a  writes stats  set:1
         A     7  main/b  reads cfg     get:1
         It failed on line 8: no cfg
         B had not happened by then.

       Passing run p1.log:
            line  thread  event         place
               5  main/a  writes stats  set:1
               6  main/b  reads stats   get:1
         B     7  main/a  writes cfg    set:1
         A     8  main/b  reads cfg     get:1
         It passed on line 9.
    """)
}

test "objects of one name make one finding, and so do all that have no new" with scenarios {
  logs: Files = [
    (
      "f1.log",
      """
        0 new s slot @ m:0
        0 new t slot @ m:0
        0 new u @ m:8
        0 new v @ m:9
        0 spawn 1 a @ m:1
        0 spawn 2 b @ m:2
        2 read s @ get:1
        1 write s @ set:1
        2 read t @ get:1
        1 write t @ set:1
        2 read u @ get:1
        1 write u @ set:1
        2 read v @ get:1
        1 write v @ set:1
        2 read y @ get:1
        1 write y @ set:1
        2 read z @ get:1
        1 write z @ set:1
        fail
        """,
    ),
    (
      "p1.log",
      """
        0 new s slot @ m:0
        0 new t slot @ m:0
        0 new u @ m:8
        0 new v @ m:9
        0 spawn 1 a @ m:1
        0 spawn 2 b @ m:2
        1 write s @ set:1
        2 read s @ get:1
        1 write t @ set:1
        2 read t @ get:1
        1 write u @ set:1
        2 read u @ get:1
        1 write v @ set:1
        2 read v @ get:1
        1 write y @ set:1
        2 read y @ get:1
        1 write z @ set:1
        2 read z @ get:1
        pass
        """,
    ),
  ]

  expect run_on(logs) == reported("""
    2 runs: 1 failing, 1 passing.
    4 suspect orderings.

    1. A with no earlier B: separation 100.0%
       A: main/b reads slot at get:1
       B: main/a writes slot at set:1

                  failing  passing
       A, then B        1        0
       B, then A        0        1

       No counterexamples.

       Failing run f1.log:
            line  thread  event          place
         A     7  main/b  reads slot     get:1
         B     8  main/a  writes slot    set:1
               9  main/b  reads slot#2   get:1
              10  main/a  writes slot#2  set:1
         It failed on line 19.

       Passing run p1.log:
            line  thread  event          place
         B     7  main/a  writes slot    set:1
         A     8  main/b  reads slot     get:1
               9  main/a  writes slot#2  set:1
              10  main/b  reads slot#2   get:1
         It passed on line 19.

    2. A with no earlier B: separation 100.0%
       A: main/b reads (m:8) at get:1
       B: main/a writes (m:8) at set:1

                  failing  passing
       A, then B        1        0
       B, then A        0        1

       No counterexamples.

       Failing run f1.log:
            line  thread  event          place
               9  main/b  reads slot#2   get:1
              10  main/a  writes slot#2  set:1
         A    11  main/b  reads (m:8)    get:1
         B    12  main/a  writes (m:8)   set:1
              13  main/b  reads (m:9)    get:1
              14  main/a  writes (m:9)   set:1
         It failed on line 19.

       Passing run p1.log:
            line  thread  event          place
               9  main/a  writes slot#2  set:1
              10  main/b  reads slot#2   get:1
         B    11  main/a  writes (m:8)   set:1
         A    12  main/b  reads (m:8)    get:1
              13  main/a  writes (m:9)   set:1
              14  main/b  reads (m:9)    get:1
         It passed on line 19.

    3. A with no earlier B: separation 100.0%
       A: main/b reads (m:9) at get:1
       B: main/a writes (m:9) at set:1

                  failing  passing
       A, then B        1        0
       B, then A        0        1

       No counterexamples.

       Failing run f1.log:
            line  thread  event            place
              11  main/b  reads (m:8)      get:1
              12  main/a  writes (m:8)     set:1
         A    13  main/b  reads (m:9)      get:1
         B    14  main/a  writes (m:9)     set:1
              15  main/b  reads object 2   get:1
              16  main/a  writes object 2  set:1
         It failed on line 19.

       Passing run p1.log:
            line  thread  event            place
              11  main/a  writes (m:8)     set:1
              12  main/b  reads (m:8)      get:1
         B    13  main/a  writes (m:9)     set:1
         A    14  main/b  reads (m:9)      get:1
              15  main/a  writes object 2  set:1
              16  main/b  reads object 2   get:1
         It passed on line 19.

    4. A with no earlier B: separation 100.0%
       A: main/b reads an object at get:1
       B: main/a writes an object at set:1

                  failing  passing
       A, then B        1        0
       B, then A        0        1

       No counterexamples.

       Failing run f1.log:
            line  thread  event            place
              13  main/b  reads (m:9)      get:1
              14  main/a  writes (m:9)     set:1
         A    15  main/b  reads object 1   get:1
         B    16  main/a  writes object 1  set:1
              17  main/b  reads object 2   get:1
              18  main/a  writes object 2  set:1
         It failed on line 19.

       Passing run p1.log:
            line  thread  event            place
              13  main/a  writes (m:9)     set:1
              14  main/b  reads (m:9)      get:1
         B    15  main/a  writes object 1  set:1
         A    16  main/b  reads object 1   get:1
              17  main/a  writes object 2  set:1
              18  main/b  reads object 2   get:1
         It passed on line 19.
    """)
}
