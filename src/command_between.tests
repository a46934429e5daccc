// The whole command, with --between.
import server/scenarios
import ./main { Files, reported, run_on }

test "a lost update is one interruption, whichever worker loses it on whichever turn"
    with scenarios {
  start = "1 new 7 balance @ main.c:2; 1 spawn 2 worker @ main.c:3; 1 spawn 3 worker @ main.c:3"

  logs: Files = [
    (
      "f1.log",
      """
        {start}
        2 read 7 @ bank.c:14; 2 write 7 @ bank.c:15
        3 read 7 @ bank.c:14
        2 read 7 @ bank.c:14; 2 write 7 @ bank.c:15
        3 write 7 @ bank.c:15; 3 read 7 @ bank.c:14; 3 write 7 @ bank.c:15
        fail total is 3
        """,
    ),
    (
      "f2.log",
      """
        {start}
        2 read 7 @ bank.c:14
        3 read 7 @ bank.c:14; 3 write 7 @ bank.c:15
        2 write 7 @ bank.c:15; 2 read 7 @ bank.c:14; 2 write 7 @ bank.c:15
        3 read 7 @ bank.c:14; 3 write 7 @ bank.c:15
        fail total is 3
        """,
    ),
    (
      "p1.log",
      """
        {start}
        2 read 7 @ bank.c:14; 2 write 7 @ bank.c:15; 2 read 7 @ bank.c:14; 2 write 7 @ bank.c:15
        3 read 7 @ bank.c:14; 3 write 7 @ bank.c:15; 3 read 7 @ bank.c:14; 3 write 7 @ bank.c:15
        pass
        """,
    ),
    (
      "p2.log",
      """
        {start}
        3 read 7 @ bank.c:14; 3 write 7 @ bank.c:15; 3 read 7 @ bank.c:14; 3 write 7 @ bank.c:15
        2 read 7 @ bank.c:14; 2 write 7 @ bank.c:15; 2 read 7 @ bank.c:14; 2 write 7 @ bank.c:15
        pass
        """,
    ),
  ]

  expect run_on(logs, "--between --top 1") == reported("""
    4 runs: 2 failing, 2 passing.
    5 suspect orderings, of which this shows 1.

    1. B between A and C: separation 100.0%
       A: a thread reads balance at bank.c:14
       B: another thread writes it at bank.c:15
       C: A's thread writes it at bank.c:15

                     failing  passing
       A, B, then C        2        0
       no B between        0        2

       No counterexamples.

       Failing run f1.log:
            line  thread         event           place
         A     6  main/worker#2  reads balance   bank.c:14
               7  main/worker    reads balance   bank.c:14
         B     8  main/worker    writes balance  bank.c:15
         C     9  main/worker#2  writes balance  bank.c:15
              10  main/worker#2  reads balance   bank.c:14
         It failed on line 12: total is 3

       Passing run p1.log:
            line  thread         event           place
               6  main/worker    reads balance   bank.c:14
         B     7  main/worker    writes balance  bank.c:15
         A     8  main/worker#2  reads balance   bank.c:14
         C     9  main/worker#2  writes balance  bank.c:15
              10  main/worker#2  reads balance   bank.c:14
         It passed on line 12.
    """)
}

test "a free between two uses counts for all the objects of one name" with scenarios {
  start = """
    1 new a conn @ main.c:2; 1 new b conn @ main.c:2; 1 new m pool_lock @ main.c:3
    1 spawn 2 user @ main.c:4; 1 spawn 3 closer @ main.c:5
    """

  logs: Files = [
    (
      "f1.log",
      """
        {start}
        2 read b @ use.c:10
        3 lock m @ close.c:29; 3 free b @ close.c:30; 3 unlock m @ close.c:31
        2 read b @ use.c:11
        fail bad pointer
        """,
    ),
    (
      "f2.log",
      """
        {start}
        2 read a @ use.c:10
        3 lock m @ close.c:29; 3 free a @ close.c:30; 3 unlock m @ close.c:31
        2 read a @ use.c:11
        fail bad pointer
        """,
    ),
    (
      "f3.log",
      """
        {start}
        2 read a @ use.c:10
        3 lock m @ close.c:29; 3 free b @ close.c:30; 3 unlock m @ close.c:31
        2 read a @ use.c:11
        fail timeout
        """,
    ),
    (
      "p1.log",
      """
        {start}
        3 lock m @ close.c:29; 3 free a @ close.c:30; 3 unlock m @ close.c:31
        2 read a @ use.c:10
        pass
        """,
    ),
    (
      "p2.log",
      """
        {start}
        2 read b @ use.c:10; 2 read b @ use.c:11
        3 lock m @ close.c:29; 3 free b @ close.c:30; 3 unlock m @ close.c:31
        pass
        """,
    ),
    (
      "p3.log",
      """
        {start}
        2 read a @ use.c:10; 2 read a @ use.c:11
        3 lock m @ close.c:29; 3 free a @ close.c:30; 3 unlock m @ close.c:31
        pass
        """,
    ),
    (
      "p4.log",
      """
        {start}
        3 lock m @ close.c:29; 3 free b @ close.c:30; 3 unlock m @ close.c:31
        2 read b @ use.c:10
        pass
        """,
    ),
    (
      "p5.log",
      """
        {start}
        2 read a @ use.c:10
        3 lock m @ close.c:29; 3 free a @ close.c:30; 3 unlock m @ close.c:31
        2 read a @ use.c:11
        pass
        """,
    ),
  ]

  expect run_on(logs, "--between --top 1") == reported("""
    8 runs: 3 failing, 5 passing.
    4 suspect orderings, of which this shows 1.

    1. B between A and C: separation 46.6%
       A: a thread reads conn at use.c:10
       B: another thread frees it at close.c:30
       C: A's thread reads it at use.c:11

                     failing  passing
       A, B, then C        2        1
       no B between        1        4

       Counterexamples:
         1 passed with this order: p5.log
         1 failed without this order: f3.log

       Failing run f1.log:
            line  thread       event                            place
         A     6  main/user    reads conn#2                     use.c:10
               7  main/closer  locks pool_lock                  close.c:29
         B     8  main/closer  frees conn#2, holding pool_lock  close.c:30
               9  main/closer  unlocks pool_lock                close.c:31
         C    10  main/user    reads conn#2                     use.c:11
         It failed on line 11: bad pointer

       Passing run p2.log:
            line  thread       event                            place
         A     6  main/user    reads conn#2                     use.c:10
         C     7  main/user    reads conn#2                     use.c:11
               8  main/closer  locks pool_lock                  close.c:29
         B     9  main/closer  frees conn#2, holding pool_lock  close.c:30
              10  main/closer  unlocks pool_lock                close.c:31
         It passed on line 11.
    """)
}

test "three writes aren't an interruption" with scenarios {
  start = "1 new x count @ main.c:2; 1 spawn 2 left @ main.c:4; 1 spawn 3 right @ main.c:5"

  logs: Files = [
    ("f1.log", "{start}; 2 write x @ l.c:1; 3 write x @ r.c:1; 2 write x @ l.c:2; fail"),
    ("p1.log", "{start}; 3 write x @ r.c:1; 2 write x @ l.c:1; 2 write x @ l.c:2; pass"),
    ("p2.log", "{start}; 2 write x @ l.c:1; 2 write x @ l.c:2; 3 write x @ r.c:1; pass"),
  ]

  expect run_on(logs, "--between --top 1") == reported("""
    3 runs: 1 failing, 2 passing.
    2 suspect orderings, of which this shows 1.

    1. A with no earlier B: separation 50.0%
       A: main/left writes count at l.c:1
       B: main/right writes count at r.c:1

                  failing  passing
       A, then B        1        1
       B, then A        0        1

       Counterexamples:
         1 passed with this order: p2.log

       Failing run f1.log:
            line  thread      event         place
         A     4  main/left   writes count  l.c:1
         B     5  main/right  writes count  r.c:1
               6  main/left   writes count  l.c:2
         It failed on line 7.

       Passing run p1.log:
            line  thread      event         place
         B     4  main/right  writes count  r.c:1
         A     5  main/left   writes count  l.c:1
               6  main/left   writes count  l.c:2
         It passed on line 7.
    """)
}

test "a run that failed before C has the interruption" with scenarios {
  start = "1 spawn 2 writer @ main.c:4; 1 spawn 3 reader @ main.c:5"

  logs: Files = [
    (
      "f1.log",
      "{start}; 2 write r @ w.c:4; 3 read r @ r.c:7; fail bad checksum; 2 write r @ w.c:5",
    ),
    ("p1.log", "{start}; 3 read r @ r.c:7; 2 write r @ w.c:4; 2 write r @ w.c:5; pass"),
    ("p2.log", "{start}; 2 write r @ w.c:4; 2 write r @ w.c:5; 3 read r @ r.c:7; pass"),
  ]

  expect run_on(logs, "--between --top 1") == reported("""
    3 runs: 1 failing, 2 passing.
    3 suspect orderings, of which this shows 1.

    1. B between A and C: separation 100.0%
       A: a thread writes an object at w.c:4
       B: another thread reads it at r.c:7
       C: A's thread writes it at w.c:5

                       failing  passing
       A, B, and no C        1        0
       no B between          0        2

       No counterexamples.

       Failing run f1.log:
            line  thread       event            place
         A     3  main/writer  writes object 1  w.c:4
         B     4  main/reader  reads object 1   r.c:7
         It failed on line 5: bad checksum
         C had not happened by then.

       Passing run p1.log:
            line  thread       event            place
         B     3  main/reader  reads object 1   r.c:7
         A     4  main/writer  writes object 1  w.c:4
         C     5  main/writer  writes object 1  w.c:5
         It passed on line 6.
    """)
}

test "a run doesn't lack C if a passing run does without it too" with scenarios {
  start = "1 spawn 2 writer @ main.c:4; 1 spawn 3 reader @ main.c:5"

  logs: Files = [
    (
      "f1.log",
      "{start}; 2 write r @ w.c:4; 3 read r @ r.c:7; fail bad checksum; 2 write r @ w.c:5",
    ),
    ("p1.log", "{start}; 3 read r @ r.c:7; 2 write r @ w.c:4; 2 write r @ w.c:5; pass"),
    ("p2.log", "{start}; 2 write r @ w.c:4; 2 write r @ w.c:5; 3 read r @ r.c:7; pass"),
    ("p3.log", "{start}; 3 read r @ r.c:7; 2 write r @ w.c:4; pass"),
  ]

  expect run_on(logs, "--between --top 1") == reported("""
    4 runs: 1 failing, 3 passing.
    2 suspect orderings, of which this shows 1.

    1. A with no earlier B: separation 66.6%
       A: main/writer writes an object at w.c:4
       B: main/reader reads an object at r.c:7

                  failing  passing
       A, then B        1        1
       B, then A        0        2

       Counterexamples:
         1 passed with this order: p2.log

       Failing run f1.log:
            line  thread       event            place
         A     3  main/writer  writes object 1  w.c:4
         B     4  main/reader  reads object 1   r.c:7
         It failed on line 5: bad checksum

       Passing run p1.log:
            line  thread       event            place
         B     3  main/reader  reads object 1   r.c:7
         A     4  main/writer  writes object 1  w.c:4
               5  main/writer  writes object 1  w.c:5
         It passed on line 6.
    """)
}

test "a forced triple only counts against an interruption" with scenarios {
  start = """
    1 new x state @ main.c:2; 1 new q inbox @ main.c:3; 1 spawn 2 user @ main.c:4
    1 spawn 3 closer @ main.c:5
    """

  logs: Files = [
    ("f1.log", "{start}; 2 read x @ use.c:10; 3 write x @ close.c:30; 2 read x @ use.c:11; fail"),
    ("f2.log", "{start}; 2 read x @ use.c:10; 3 write x @ close.c:30; 2 read x @ use.c:11; fail"),
    ("f3.log", "{start}; 2 read x @ use.c:10; 3 write x @ close.c:30; 2 read x @ use.c:11; fail"),
    (
      "f4.log",
      """
        {start}
        2 read x @ use.c:10
        3 write x @ close.c:30; 3 send q @ close.c:41
        2 recv q @ use.c:21; 2 read x @ use.c:11
        fail
        """,
    ),
    (
      "p1.log",
      """
        {start}
        2 read x @ use.c:10; 2 read x @ use.c:11; 2 send q @ use.c:20
        3 recv q @ close.c:40; 3 write x @ close.c:30
        pass
        """,
    ),
    (
      "p2.log",
      """
        {start}
        2 read x @ use.c:10; 2 send q @ use.c:20
        3 recv q @ close.c:40; 3 write x @ close.c:30
        2 read x @ use.c:11
        pass
        """,
    ),
    ("p3.log", "{start}; 3 write x @ close.c:30; 2 read x @ use.c:10; 2 read x @ use.c:11; pass"),
    ("p4.log", "{start}; 2 read x @ use.c:10; 2 read x @ use.c:11; 3 write x @ close.c:30; pass"),
    ("p5.log", "{start}; 3 write x @ close.c:30; 2 read x @ use.c:10; 2 read x @ use.c:11; pass"),
  ]

  expect run_on(logs, "--between --top 1") == reported("""
    9 runs: 4 failing, 5 passing.
    3 suspect orderings, of which this shows 1.

    1. B between A and C: separation 45.0%
       A: a thread reads state at use.c:10
       B: another thread writes it at close.c:30
       C: A's thread reads it at use.c:11

                     failing  passing
       A, B, then C        3        1
       no B between        0        3
       no evidence         1        1

       Counterexamples:
         1 passed with this order: p2.log
         1 failed without this order: f4.log

       Failing run f1.log:
            line  thread       event         place
         A     5  main/user    reads state   use.c:10
         B     6  main/closer  writes state  close.c:30
         C     7  main/user    reads state   use.c:11
         It failed on line 8.

       Passing run p3.log:
            line  thread       event         place
         B     5  main/closer  writes state  close.c:30
         A     6  main/user    reads state   use.c:10
         C     7  main/user    reads state   use.c:11
         It passed on line 8.
    """)
}

test "an ordering comes before an interruption that it ties with" with scenarios {
  start = "1 new x count @ main.c:2; 1 spawn 2 left @ main.c:4; 1 spawn 3 right @ main.c:5"

  logs: Files = [
    ("f1.log", "{start}; 2 read x @ l.c:1; 3 write x @ r.c:1; 2 read x @ l.c:2; fail"),
    ("p1.log", "{start}; 3 write x @ r.c:1; 2 read x @ l.c:1; 2 read x @ l.c:2; pass"),
  ]

  expect run_on(logs, "--between") == reported("""
    2 runs: 1 failing, 1 passing.
    2 suspect orderings.

    1. A with no earlier B: separation 100.0%
       A: main/left reads count at l.c:1
       B: main/right writes count at r.c:1

                  failing  passing
       A, then B        1        0
       B, then A        0        1

       No counterexamples.

       Failing run f1.log:
            line  thread      event         place
         A     4  main/left   reads count   l.c:1
         B     5  main/right  writes count  r.c:1
               6  main/left   reads count   l.c:2
         It failed on line 7.

       Passing run p1.log:
            line  thread      event         place
         B     4  main/right  writes count  r.c:1
         A     5  main/left   reads count   l.c:1
               6  main/left   reads count   l.c:2
         It passed on line 7.

    2. B between A and C: separation 100.0%
       A: a thread reads count at l.c:1
       B: another thread writes it at r.c:1
       C: A's thread reads it at l.c:2

                     failing  passing
       A, B, then C        1        0
       no B between        0        1

       No counterexamples.

       Failing run f1.log:
            line  thread      event         place
         A     4  main/left   reads count   l.c:1
         B     5  main/right  writes count  r.c:1
         C     6  main/left   reads count   l.c:2
         It failed on line 7.

       Passing run p1.log:
            line  thread      event         place
         B     4  main/right  writes count  r.c:1
         A     5  main/left   reads count   l.c:1
         C     6  main/left   reads count   l.c:2
         It passed on line 7.
    """)
}

test "interruptions that tie go in byte order" with scenarios {
  start = "1 new x count @ main.c:2; 1 spawn 2 left @ main.c:4; 1 spawn 3 right @ main.c:5"

  logs: Files = [
    (
      "f1.log",
      """
        {start}
        2 read x @ l.c:1
        3 write x @ r.c:1
        2 read x @ l.c:2
        3 write x @ r.c:2
        2 write x @ l.c:10
        fail
        """,
    ),
    (
      "p1.log",
      """
        {start}
        3 write x @ r.c:1; 3 write x @ r.c:2
        2 read x @ l.c:1; 2 read x @ l.c:2; 2 write x @ l.c:10
        pass
        """,
    ),
    (
      "p2.log",
      """
        {start}
        2 read x @ l.c:1; 2 read x @ l.c:2; 2 write x @ l.c:10
        3 write x @ r.c:1; 3 write x @ r.c:2
        pass
        """,
    ),
    (
      "p3.log",
      """
        {start}
        2 read x @ l.c:1; 2 read x @ l.c:2; 2 write x @ l.c:10
        3 write x @ r.c:1; 3 write x @ r.c:2
        pass
        """,
    ),
  ]

  expect run_on(logs, "--between --top 3") == reported("""
    4 runs: 1 failing, 3 passing.
    9 suspect orderings, of which this shows 3.

    1. B between A and C: separation 100.0%
       A: a thread reads count at l.c:1
       B: another thread writes it at r.c:1
       C: A's thread reads it at l.c:2

                     failing  passing
       A, B, then C        1        0
       no B between        0        3

       No counterexamples.

       Failing run f1.log:
            line  thread      event         place
         A     4  main/left   reads count   l.c:1
         B     5  main/right  writes count  r.c:1
         C     6  main/left   reads count   l.c:2
               7  main/right  writes count  r.c:2
               8  main/left   writes count  l.c:10
         It failed on line 9.

       Passing run p1.log:
            line  thread      event         place
         B     4  main/right  writes count  r.c:1
               5  main/right  writes count  r.c:2
         A     6  main/left   reads count   l.c:1
         C     7  main/left   reads count   l.c:2
               8  main/left   writes count  l.c:10
         It passed on line 9.

    2. B between A and C: separation 100.0%
       A: a thread reads count at l.c:2
       B: another thread writes it at r.c:2
       C: A's thread writes it at l.c:10

                     failing  passing
       A, B, then C        1        0
       no B between        0        3

       No counterexamples.

       Failing run f1.log:
            line  thread      event         place
               4  main/left   reads count   l.c:1
               5  main/right  writes count  r.c:1
         A     6  main/left   reads count   l.c:2
         B     7  main/right  writes count  r.c:2
         C     8  main/left   writes count  l.c:10
         It failed on line 9.

       Passing run p1.log:
            line  thread      event         place
               4  main/right  writes count  r.c:1
         B     5  main/right  writes count  r.c:2
               6  main/left   reads count   l.c:1
         A     7  main/left   reads count   l.c:2
         C     8  main/left   writes count  l.c:10
         It passed on line 9.

    3. B between A and C: separation 100.0%
       A: a thread writes count at r.c:1
       B: another thread reads it at l.c:2
       C: A's thread writes it at r.c:2

                     failing  passing
       A, B, then C        1        0
       no B between        0        3

       No counterexamples.

       Failing run f1.log:
            line  thread      event         place
               4  main/left   reads count   l.c:1
         A     5  main/right  writes count  r.c:1
         B     6  main/left   reads count   l.c:2
         C     7  main/right  writes count  r.c:2
               8  main/left   writes count  l.c:10
         It failed on line 9.

       Passing run p1.log:
            line  thread      event         place
         A     4  main/right  writes count  r.c:1
         C     5  main/right  writes count  r.c:2
               6  main/left   reads count   l.c:1
         B     7  main/left   reads count   l.c:2
               8  main/left   writes count  l.c:10
         It passed on line 9.
    """)
}
