// The whole command, with --failure.
import server/scenarios
import ./helpers { unpadded }
import ./main { Files, cfg_start, refused, reported, run_on }
import ./programs { Trace, line_number, log_of, traces_for }
import ./report_model { Request, expected_report }

const cfg_and_db = """
  1 new 7 cfg @ main.c:1
  1 new 8 db @ main.c:2
  1 spawn 2 loader @ main.c:3
  1 spawn 3 opener @ main.c:4
  """

const load_cfg = "2 write 7 @ load.c:5"
const open_db = "3 write 8 @ open.c:5"
const read_cfg = "1 read 7 @ main.c:6"
const read_db = "1 read 8 @ main.c:7"

const two_failures: Files = [
  ("a.log", "{cfg_and_db}; {open_db}; {read_cfg}; fail no cfg at start"),
  ("b.log", "{cfg_and_db}; {load_cfg}; {read_cfg}; {read_db}; fail no db"),
  ("c.log", "{cfg_and_db}; {load_cfg}; {read_cfg}; {read_db}; fail error: no db (x.y)"),
  ("d.log", "{cfg_and_db}; {load_cfg}; {open_db}; {read_cfg}; {read_db}; pass"),
]

const gap_warning =
  "in 1 run, the events between the first failure and the matching one count as not having happened"

table FirstFailure | message: Str {
  bare             | ""
  other            | "slow"
  matching         | "bad cfg"
}

test "--failure leaves out the runs that failed in another way" with scenarios {
  expect run_on(two_failures, "--failure cfg") == reported("""
    2 runs: 1 failing, 1 passing.
    Left out 2 runs that failed in another way.
    1 suspect ordering.

    1. A with no earlier B: separation 100.0%
       A: main reads cfg at main.c:6
       B: main/loader writes cfg at load.c:5

                    failing  passing
       A, and no B        1        0
       B, then A          0        1

       No counterexamples.

       Failing run a.log:
            line  thread  event               place
               3  main    starts main/loader  main.c:3
               4  main    starts main/opener  main.c:4
         A     6  main    reads cfg           main.c:6
         It failed on line 7: no cfg at start
         B had not happened by then.

       Passing run d.log:
            line  thread       event               place
               4  main         starts main/opener  main.c:4
         B     5  main/loader  writes cfg          load.c:5
         A     7  main         reads cfg           main.c:6
               8  main         reads db            main.c:7
         It passed on line 9.
    """)
}

test "--failure finds its text anywhere in a message" with scenarios {
  expect run_on(two_failures, "--failure 'no db'") == reported("""
    3 runs: 2 failing, 1 passing.
    Left out 1 run that failed in another way.
    1 suspect ordering.

    1. A with no earlier B: separation 100.0%
       A: main reads db at main.c:7
       B: main/opener writes db at open.c:5

                    failing  passing
       A, and no B        2        0
       B, then A          0        1

       No counterexamples.

       Failing run b.log:
            line  thread  event               place
               4  main    starts main/opener  main.c:4
               6  main    reads cfg           main.c:6
         A     7  main    reads db            main.c:7
         It failed on line 8: no db
         B had not happened by then.

       Passing run d.log:
            line  thread       event      place
         B     6  main/opener  writes db  open.c:5
               7  main         reads cfg  main.c:6
         A     8  main         reads db   main.c:7
         It passed on line 9.
    """)
}

test "--failure isn't a pattern, and works with the other options" with scenarios {
  start = "1 new 9 balance @ main.c:1; 1 spawn 2 worker @ main.c:2; 1 spawn 3 worker @ main.c:2"
  (read_2, write_2) = ("2 read 9 @ bank.c:14", "2 write 9 @ bank.c:15")
  (read_3, write_3) = ("3 read 9 @ bank.c:14", "3 write 9 @ bank.c:15")
  wrong = "fail total 1.5 is wrong"
  logs: Files = [
    ("a.log", "{start}; {read_2}; {read_3}; {write_3}; {write_2}; {wrong}"),
    ("b.log", "{start}; {read_3}; {read_2}; {write_2}; {write_3}; {wrong}"),
    ("c.log", "{start}; {read_2}; {write_2}; fail timeout after 125 s"),
    ("d.log", "{start}; {read_2}; {write_2}; {read_3}; {write_3}; pass; fail"),
    ("e.log", "{start}; {read_2}; {write_2}; {read_3}; {write_3}; pass"),
    ("f.log", "{start}; {read_3}; {write_3}; {read_2}; {write_2}; # {wrong}; pass"),
  ]

  expect run_on(logs, "--between --failure 1.5 --top 1") == reported("""
    4 runs: 2 failing, 2 passing.
    Left out 2 runs that failed in another way.
    2 suspect orderings, of which this shows 1.

    1. B between A and C: separation 100.0%
       A: a thread reads balance at bank.c:14
       B: another thread writes it at bank.c:15
       C: A's thread writes it at bank.c:15

                     failing  passing
       A, B, then C        2        0
       no B between        0        2

       No counterexamples.

       Failing run a.log:
            line  thread         event           place
         A     4  main/worker    reads balance   bank.c:14
               5  main/worker#2  reads balance   bank.c:14
         B     6  main/worker#2  writes balance  bank.c:15
         C     7  main/worker    writes balance  bank.c:15
         It failed on line 8: total 1.5 is wrong

       Passing run e.log:
            line  thread         event           place
               4  main/worker    reads balance   bank.c:14
         B     5  main/worker    writes balance  bank.c:15
         A     6  main/worker#2  reads balance   bank.c:14
         C     7  main/worker#2  writes balance  bank.c:15
         It passed on line 8.
    """)
}

test "a run that's left out doesn't settle a tie" with scenarios {
  logs: Files = [
    ("a.log", "{cfg_and_db}; {read_db}; {open_db}; fail disk full"),
    ("b.log", "{cfg_and_db}; {read_cfg}; {read_db}; {load_cfg}; {open_db}; fail not ready"),
    ("c.log", "{cfg_and_db}; {load_cfg}; {open_db}; {read_cfg}; {read_db}; pass"),
  ]

  expect run_on(logs, "--failure 'not ready' --top 1") == reported("""
    2 runs: 1 failing, 1 passing.
    Left out 1 run that failed in another way.
    2 suspect orderings, of which this shows 1.

    1. A with no earlier B: separation 100.0%
       A: main reads cfg at main.c:6
       B: main/loader writes cfg at load.c:5

                  failing  passing
       A, then B        1        0
       B, then A        0        1

       No counterexamples.

       Failing run b.log:
            line  thread       event               place
               4  main         starts main/opener  main.c:4
         A     5  main         reads cfg           main.c:6
               6  main         reads db            main.c:7
         B     7  main/loader  writes cfg          load.c:5
         It failed on line 9: not ready

       Passing run c.log:
            line  thread       event               place
               4  main         starts main/opener  main.c:4
         B     5  main/loader  writes cfg          load.c:5
         A     7  main         reads cfg           main.c:6
               8  main         reads db            main.c:7
         It passed on line 9.
    """)
}

test "there's no report if no failure matches" with scenarios {
  expect run_on(two_failures, "--failure 'No db'") == refused(1, "no failure matches")
}

test "an empty --failure is a wrong option" with scenarios {
  expect run_on(two_failures, "--failure ''")
    == refused(2, "--failure: can't be empty (see --help)")
}

test "a bad log stops the report, even if it would be left out" with scenarios {
  logs = two_failures + [("e.log", "{cfg_and_db}; 4 read 7 @ main.c:6; fail disk full")]
  problem = "no earlier line spawns this thread, so it can't be matched with other runs"
  expect run_on(logs, "--failure cfg") == refused(1, "e.log:5: {problem}")
}

test "it takes both kinds of run, whichever failures match" with scenarios {
  (logs, verdict) = each((copy two_failures[..3], "failed"), (copy two_failures[3..], "passed"))
  expect run_on(logs, "--failure {each("no", "cfg", "disk")}")
    == refused(1, "every run {verdict}, so there's nothing to compare")
}

test "nothing after the first failure is blamed for a later one, and it says so" with scenarios {
  start = "{cfg_and_db}; {load_cfg}; {read_cfg}"
  logs: Files = [("a.log", "{start}; fail port is 0; {read_db}; fail no db"), two_failures[3]]
  report = "2 runs: 1 failing, 1 passing.\nNo order of two racing events goes with the failures."
  expect run_on(logs, "--failure db") == reported(report, warning: gap_warning)
}

test "a timeline ends with the first failure that matches" with scenarios {
  checks = "fail port is 0; fail no cfg: host is empty; fail no cfg: user is empty"
  logs: Files = [("a.log", "{cfg_and_db}; {open_db}; {read_cfg}; {checks}"), two_failures[3]]
  expect run_on(logs, "--failure 'no cfg'") == reported("""
    2 runs: 1 failing, 1 passing.
    1 suspect ordering.

    1. A with no earlier B: separation 100.0%
       A: main reads cfg at main.c:6
       B: main/loader writes cfg at load.c:5

                    failing  passing
       A, and no B        1        0
       B, then A          0        1

       No counterexamples.

       Failing run a.log:
            line  thread  event               place
               3  main    starts main/loader  main.c:3
               4  main    starts main/opener  main.c:4
         A     6  main    reads cfg           main.c:6
         Its events end at its first failure, on line 7: port is 0
         B had not happened by then.
         It failed on line 8: no cfg: host is empty

       Passing run d.log:
            line  thread       event               place
               4  main         starts main/opener  main.c:4
         B     5  main/loader  writes cfg          load.c:5
         A     7  main         reads cfg           main.c:6
               8  main         reads db            main.c:7
         It passed on line 9.
    """)
}

test "a timeline doesn't say that B hadn't happened by a later failure" with scenarios {
  logs: Files = [
    (
      "f1.log",
      """
        0 new x cfg @ m:1
        0 new y db @ m:2
        0 spawn 1 a @ m:3
        0 spawn 2 b @ m:4
        1 write x @ a:1
        2 read x @ b:1
        2 read y @ b:2
        fail slow
        1 write y @ a:2
        fail no db
        """,
    ),
    (
      "p1.log",
      """
        0 new x cfg @ m:1
        0 new y db @ m:2
        0 spawn 1 a @ m:3
        0 spawn 2 b @ m:4
        1 write x @ a:1
        2 read x @ b:1
        1 write y @ a:2
        2 read y @ b:2
        pass
        """,
    ),
  ]

  report = """
    2 runs: 1 failing, 1 passing.
    1 suspect ordering.

    1. A with no earlier B: separation 100.0%
       A: main/b reads db at b:2
       B: main/a writes db at a:2

                    failing  passing
       A, and no B        1        0
       B, then A          0        1

       No counterexamples.

       Failing run f1.log:
            line  thread  event       place
               5  main/a  writes cfg  a:1
               6  main/b  reads cfg   b:1
         A     7  main/b  reads db    b:2
         Its events end at its first failure, on line 8: slow
         B had not happened by then.
         It failed on line 10: no db

       Passing run p1.log:
            line  thread  event       place
               5  main/a  writes cfg  a:1
               6  main/b  reads cfg   b:1
         B     7  main/a  writes db   a:2
         A     8  main/b  reads db    b:2
         It passed on line 9.
    """

  expect run_on(logs, "--failure 'no db'") == reported(report, warning: gap_warning)
}

test "a timeline doesn't say that C hadn't happened by a later failure" with scenarios {
  logs: Files = [
    (
      "f1.log",
      """
        0 new x total @ m:0
        0 spawn 1 a @ m:1
        0 spawn 2 b @ m:2
        1 read x @ a:1
        2 write x @ b:1
        fail
        1 write x @ a:2
        fail wrong total
        """,
    ),
    (
      "p1.log",
      """
        0 new x total @ m:0
        0 spawn 1 a @ m:1
        0 spawn 2 b @ m:2
        1 read x @ a:1
        1 write x @ a:2
        2 write x @ b:1
        pass
        """,
    ),
    (
      "p2.log",
      """
        0 new x total @ m:0
        0 spawn 1 a @ m:1
        0 spawn 2 b @ m:2
        2 write x @ b:1
        1 read x @ a:1
        1 write x @ a:2
        pass
        """,
    ),
  ]

  report = """
    3 runs: 1 failing, 2 passing.
    3 suspect orderings, of which this shows 1.

    1. B between A and C: separation 100.0%
       A: a thread reads total at a:1
       B: another thread writes it at b:1
       C: A's thread writes it at a:2

                       failing  passing
       A, B, and no C        1        0
       no B between          0        2

       No counterexamples.

       Failing run f1.log:
            line  thread  event         place
         A     4  main/a  reads total   a:1
         B     5  main/b  writes total  b:1
         Its events end at its first failure, on line 6.
         C had not happened by then.
         It failed on line 8: wrong total

       Passing run p1.log:
            line  thread  event         place
         A     4  main/a  reads total   a:1
         C     5  main/a  writes total  a:2
         B     6  main/b  writes total  b:1
         It passed on line 7.
    """

  expect run_on(logs, "--between --failure total --top 1") == reported(report, warning: gap_warning)
}

test "a timeline names the first failure even if it has both events" with scenarios {
  logs: Files = [
    (
      "f1.log",
      """
        0 new x total @ m:0
        0 spawn 1 a @ m:1
        0 spawn 2 b @ m:2
        2 read x @ b:1
        1 write x @ a:1
        fail slow
        fail late
        fail wrong total
        """,
    ),
    (
      "p1.log",
      """
        0 new x total @ m:0
        0 spawn 1 a @ m:1
        0 spawn 2 b @ m:2
        1 write x @ a:1
        2 read x @ b:1
        pass
        """,
    ),
  ]

  expect run_on(logs, "--failure total") == reported("""
    2 runs: 1 failing, 1 passing.
    1 suspect ordering.

    1. A with no earlier B: separation 100.0%
       A: main/b reads total at b:1
       B: main/a writes total at a:1

                  failing  passing
       A, then B        1        0
       B, then A        0        1

       No counterexamples.

       Failing run f1.log:
            line  thread  event         place
         A     4  main/b  reads total   b:1
         B     5  main/a  writes total  a:1
         Its events end at its first failure, on line 6: slow
         It failed on line 8: wrong total

       Passing run p1.log:
            line  thread  event         place
         B     4  main/a  writes total  a:1
         A     5  main/b  reads total   b:1
         It passed on line 6.
    """)
}

// The model doesn't see the runs that are left out, and takes no event from after a first failure.
test "the report on one failure agrees with the model's on just the runs that are kept" (
  seed: u64,
  between: Bool,
  first_failure: FirstFailure,
) with scenarios {
  plain = traces_for(seed, is_busy: between)
  aftermath = (log_of(plain[1], seed) + "fail no db\nfail no cfg yet\nfail no cfg").lines()
    .map(line => copy line)
  traces = plain.map(trace => {
    if trace.has_failed {
      Trace { ..trace, message: first_failure.message, aftermath }
    } else {
      trace
    }
  })

  var logs = Files()
  for index, trace in traces {
    logs.push(("{index}.log", log_of(trace, seed)))

    // This one is read first, and has the same program's events in another order.
    other = plain[plain.size - 1 - index]
    logs.push(("{index}-other.log", log_of(other, seed) + "fail no db\n# fail no cfg\n"))
  }

  options = "--top 1000 --counterexamples 2 {if between { "--between" } else { "" }}"
  result = run_on(logs, "--failure cfg {options}")
  expect result.exit_code == 0

  // "By then" means the line just above, which has to be the one where the run's events end.
  var events_end = 0
  lines = unpadded(result.stdout).lines()
  for at, line in lines {
    if line.strip_prefix("Failing run ")?.trim_suffix(".log:").to_int() is some(index) {
      events_end = line_number(traces[index].acts.size)
    }

    if line.ends_with("by then.") {
      expect lines[at - 1].cut_text("on line ").1?.split_in(ascii_set(".:")).first()
        == "{events_end}"
    }
  }

  request = Request { top: 1000, most_names: 2, between, failure: "cfg", left_out: plain.size }
  expect unpadded(result.stdout) == unpadded(expected_report(traces, request))
}

test "the last --failure is the one that counts" with scenarios {
  logs: Files = [
    ("f1.log", "{cfg_start}; 2 read c @ use.c:9; fail slow; 1 write c @ load.c:5; fail no cfg"),
    ("f2.log", "{cfg_start}; 1 write c @ load.c:5; fail no db"),
    ("p1.log", "{cfg_start}; 1 write c @ load.c:5; 2 read c @ use.c:9; pass"),
  ]

  expect run_on(logs, "--failure db --failure cfg") == reported(
    """
      2 runs: 1 failing, 1 passing.
      Left out 1 run that failed in another way.
      1 suspect ordering.

      1. A with no earlier B: separation 100.0%
         A: main/client reads cfg at use.c:9
         B: main/loader writes cfg at load.c:5

                      failing  passing
         A, and no B        1        0
         B, then A          0        1

         No counterexamples.

         Failing run f1.log:
              line  thread       event               place
                 2  main         starts main/loader  m.c:2
           A     4  main/client  reads cfg           use.c:9
           Its events end at its first failure, on line 5: slow
           B had not happened by then.
           It failed on line 7: no cfg

         Passing run p1.log:
              line  thread       event       place
           B     4  main/loader  writes cfg  load.c:5
           A     5  main/client  reads cfg   use.c:9
           It passed on line 6.
      """,
    warning: gap_warning,
  )
}
