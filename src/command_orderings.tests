// The whole command, with no options: which orderings it finds, and how it shows them.
import server/scenarios
import ./main { Files, reported, run_on }

const filler_and_user = "1 spawn 2 filler @ main.c:1; 1 spawn 3 user @ main.c:2"

const loader_and_client = """
  1 new c config @ main.c:1
  1 new q slots @ main.c:2
  1 spawn 2 loader @ main.c:3
  1 spawn 3 client @ main.c:4
  """

test "a chance message in one run doesn't hide a race" with scenarios {
  logs: Files = [
    ("f1.log", "{loader_and_client}; 3 read c @ client.c:40; fail no config"),
    (
      "p1.log",
      """
        {loader_and_client}
        2 write c @ loader.c:20
        2 send q @ db.c:5
        3 recv q @ db.c:3
        3 read c @ client.c:40
        pass
        """,
    ),
    (
      "p2.log",
      """
        {loader_and_client}
        2 write c @ loader.c:20
        2 send q @ db.c:5
        3 read c @ client.c:40
        pass
        """,
    ),
  ]

  expect run_on(logs) == reported("""
    3 runs: 1 failing, 2 passing.
    1 suspect ordering.

    1. A with no earlier B: separation 50.0%
       A: main/client reads config at client.c:40
       B: main/loader writes config at loader.c:20

                    failing  passing
       A, and no B        1        0
       B, then A          0        1
       no evidence        0        1

       A and B are forced into order in 1 run.
       No counterexamples.

       Failing run f1.log:
            line  thread       event               place
               3  main         starts main/loader  main.c:3
         A     5  main/client  reads config        client.c:40
         It failed on line 6: no config
         B had not happened by then.

       Passing run p2.log:
            line  thread       event           place
         B     5  main/loader  writes config   loader.c:20
               6  main/loader  sends to slots  db.c:5
         A     7  main/client  reads config    client.c:40
         It passed on line 8.
    """)
}

test "a forced run may count against an ordering, but never for it" with scenarios {
  logs: Files = [
    (
      "f1.log",
      """
        {loader_and_client}
        3 read c @ client.c:40
        3 send q @ db.c:5
        2 recv q @ db.c:3
        2 write c @ loader.c:20
        fail no config
        """,
    ),
    ("f2.log", "{loader_and_client}; 3 read c @ client.c:40; fail no config"),
    (
      "p1.log",
      """
        {loader_and_client}
        3 read c @ client.c:40
        3 send q @ db.c:5
        2 recv q @ db.c:3
        2 write c @ loader.c:20
        pass
        """,
    ),
    ("p2.log", "{loader_and_client}; 2 write c @ loader.c:20; 3 read c @ client.c:40; pass"),
  ]

  expect run_on(logs) == reported("""
    4 runs: 2 failing, 2 passing.
    1 suspect ordering.

    1. A with no earlier B: separation 25.0%
       A: main/client reads config at client.c:40
       B: main/loader writes config at loader.c:20

                    failing  passing
       A, then B          0        1
       A, and no B        1        0
       B, then A          0        1
       no evidence        1        0

       A and B are forced into order in 2 runs.
       Counterexamples:
         1 passed with this order: p1.log
         1 failed without this order: f1.log

       Failing run f2.log:
            line  thread       event               place
               3  main         starts main/loader  main.c:3
         A     5  main/client  reads config        client.c:40
         It failed on line 6: no config
         B had not happened by then.

       Passing run p2.log:
            line  thread       event          place
         B     5  main/loader  writes config  loader.c:20
         A     6  main/client  reads config   client.c:40
         It passed on line 7.
    """)
}

test "a pair that's forced wherever both happen isn't shown" with scenarios {
  logs: Files = [
    ("f1.log", "{loader_and_client}; 3 read c @ client.c:40; fail no config"),
    (
      "p1.log",
      """
        {loader_and_client}
        2 write c @ loader.c:20
        2 send q @ db.c:5
        3 recv q @ db.c:3
        3 read c @ client.c:40
        pass
        """,
    ),
    ("p2.log", "{loader_and_client}; 2 write c @ loader.c:20; pass"),
  ]

  expect run_on(logs) == reported("""
    3 runs: 1 failing, 2 passing.
    No order of two racing events goes with the failures.
    """)
}

test "a write isn't missing because its object was the first that its thread met" with scenarios {
  logs: Files = [
    ("f1.log", "{filler_and_user}; 2 write x @ fill.c:8; 3 read x @ use.c:3; fail too few"),
    (
      "p1.log",
      """
        {filler_and_user}
        2 write y @ fill.c:8
        2 write x @ fill.c:8
        3 read x @ use.c:3
        pass
        """,
    ),
  ]

  expect run_on(logs) == reported("""
    2 runs: 1 failing, 1 passing.
    No order of two racing events goes with the failures.
    """)
}

test "a read isn't missing because its object was the first that its thread met" with scenarios {
  logs: Files = [
    ("f1.log", "{filler_and_user}; 3 read y @ use.c:3; 3 read x @ use.c:3; fail empty"),
    ("f2.log", "{filler_and_user}; 2 write x @ fill.c:8; 3 read x @ use.c:3; fail too few"),
    (
      "p1.log",
      """
        {filler_and_user}
        3 read y @ use.c:3
        2 write x @ fill.c:8
        3 read x @ use.c:3
        pass
        """,
    ),
  ]

  expect run_on(logs) == reported("""
    3 runs: 2 failing, 1 passing.
    1 suspect ordering.

    1. A with no earlier B: separation 50.0%
       A: main/user reads its 2nd object at use.c:3
       B: main/filler writes an object at fill.c:8

                    failing  passing
       A, and no B        1        0
       B, then A          0        1
       no evidence        1        0

       Counterexamples:
         1 failed without this order: f2.log

       Failing run f1.log:
            line  thread     event               place
               1  main       starts main/filler  main.c:1
               3  main/user  reads object 2      use.c:3
         A     4  main/user  reads object 1      use.c:3
         It failed on line 5: empty
         B had not happened by then.

       Passing run p1.log:
            line  thread       event            place
               3  main/user    reads object 2   use.c:3
         B     4  main/filler  writes object 1  fill.c:8
         A     5  main/user    reads object 1   use.c:3
         It passed on line 6.
    """)
}

test "a run that wrote another object still lacks the write" with scenarios {
  logs: Files = [
    ("f1.log", "{filler_and_user}; 2 write x @ fill.c:8; 3 read x @ use.c:3; fail too few"),
    ("f2.log", "{filler_and_user}; 2 write y @ fill.c:8; 3 read x @ use.c:3; fail empty"),
    (
      "p1.log",
      """
        {filler_and_user}
        2 write y @ fill.c:8
        2 write x @ fill.c:8
        3 read x @ use.c:3
        pass
        """,
    ),
  ]

  expect run_on(logs) == reported("""
    3 runs: 2 failing, 1 passing.
    1 suspect ordering.

    1. A with no earlier B: separation 50.0%
       A: main/user reads an object at use.c:3
       B: main/filler writes its 2nd object at fill.c:8

                    failing  passing
       A, and no B        1        0
       B, then A          0        1
       no evidence        1        0

       Counterexamples:
         1 failed without this order: f1.log

       Failing run f2.log:
            line  thread       event            place
               3  main/filler  writes object 2  fill.c:8
         A     4  main/user    reads object 1   use.c:3
         It failed on line 5: empty
         B had not happened by then.

       Passing run p1.log:
            line  thread       event            place
               3  main/filler  writes object 2  fill.c:8
         B     4  main/filler  writes object 1  fill.c:8
         A     5  main/user    reads object 1   use.c:3
         It passed on line 6.
    """)
}

test "a use after free is found if the object has a new" with scenarios {
  logs: Files = [
    (
      "f1.log",
      """
        1 new 0xa buf @ main.c:0
        {filler_and_user}
        2 free 0xa @ a.c:2
        3 write 0xa @ b.c:1
        1 free 0xc @ main.c:3
        fail crash
        1 read 0xc @ main.c:4
        """,
    ),
    (
      "p1.log",
      """
        1 new 0xa buf @ main.c:0
        {filler_and_user}
        3 write 0xa @ b.c:1
        2 free 0xa @ a.c:2
        1 free 0xc @ main.c:3
        1 new 0xc tmp @ main.c:5
        1 read 0xc @ main.c:6
        pass
        """,
    ),
  ]

  expect run_on(logs) == reported("""
    2 runs: 1 failing, 1 passing.
    1 suspect ordering.

    1. A with no earlier B: separation 100.0%
       A: main/filler frees buf at a.c:2
       B: main/user writes buf at b.c:1

                  failing  passing
       A, then B        1        0
       B, then A        0        1

       No counterexamples.

       Failing run f1.log:
            line  thread       event       place
         A     4  main/filler  frees buf   a.c:2
         B     5  main/user    writes buf  b.c:1
         It failed on line 7: crash

       Passing run p1.log:
            line  thread       event       place
         B     4  main/user    writes buf  b.c:1
         A     5  main/filler  frees buf   a.c:2
         It passed on line 9.
    """)
}

test "one object's race doesn't hide another's at the same places" with scenarios {
  logs: Files = [
    (
      "f1.log",
      """
        0 new s stats @ m:0
        0 new c cfg @ m:0
        0 spawn 1 a @ m:1
        0 spawn 2 b @ m:2
        2 read s @ get:1
        1 write s @ set:1
        2 read c @ get:1
        fail no cfg
        """,
    ),
    (
      "p1.log",
      """
        0 new s stats @ m:0
        0 new c cfg @ m:0
        0 spawn 1 a @ m:1
        0 spawn 2 b @ m:2
        1 write s @ set:1
        2 read s @ get:1
        1 write c @ set:1
        2 read c @ get:1
        pass
        """,
    ),
  ]

  expect run_on(logs) == reported("""
    2 runs: 1 failing, 1 passing.
    2 suspect orderings.

    1. A with no earlier B: separation 100.0%
       A: main/b reads stats at get:1
       B: main/a writes stats at set:1

                  failing  passing
       A, then B        1        0
       B, then A        0        1

       No counterexamples.

       Failing run f1.log:
            line  thread  event         place
         A     5  main/b  reads stats   get:1
         B     6  main/a  writes stats  set:1
               7  main/b  reads cfg     get:1
         It failed on line 8: no cfg

       Passing run p1.log:
            line  thread  event         place
         B     5  main/a  writes stats  set:1
         A     6  main/b  reads stats   get:1
               7  main/a  writes cfg    set:1
               8  main/b  reads cfg     get:1
         It passed on line 9.

    2. A with no earlier B: separation 100.0%
       A: main/b reads cfg at get:1
       B: main/a writes cfg at set:1

                    failing  passing
       A, and no B        1        0
       B, then A          0        1

       No counterexamples.

       Failing run f1.log:
            line  thread  event         place
               5  main/b  reads stats   get:1
               6  main/a  writes stats  set:1
         A     7  main/b  reads cfg     get:1
         It failed on line 8: no cfg
         B had not happened by then.

       Passing run p1.log:
            line  thread  event         place
               5  main/a  writes stats  set:1
               6  main/b  reads stats   get:1
         B     7  main/a  writes cfg    set:1
         A     8  main/b  reads cfg     get:1
         It passed on line 9.
    """)
}

test "objects of one name make one finding, and so do all that have no new" with scenarios {
  logs: Files = [
    (
      "f1.log",
      """
        0 new s slot @ m:0
        0 new t slot @ m:0
        0 new u @ m:8
        0 new v @ m:9
        0 spawn 1 a @ m:1
        0 spawn 2 b @ m:2
        2 read s @ get:1
        1 write s @ set:1
        2 read t @ get:1
        1 write t @ set:1
        2 read u @ get:1
        1 write u @ set:1
        2 read v @ get:1
        1 write v @ set:1
        2 read y @ get:1
        1 write y @ set:1
        2 read z @ get:1
        1 write z @ set:1
        fail
        """,
    ),
    (
      "p1.log",
      """
        0 new s slot @ m:0
        0 new t slot @ m:0
        0 new u @ m:8
        0 new v @ m:9
        0 spawn 1 a @ m:1
        0 spawn 2 b @ m:2
        1 write s @ set:1
        2 read s @ get:1
        1 write t @ set:1
        2 read t @ get:1
        1 write u @ set:1
        2 read u @ get:1
        1 write v @ set:1
        2 read v @ get:1
        1 write y @ set:1
        2 read y @ get:1
        1 write z @ set:1
        2 read z @ get:1
        pass
        """,
    ),
  ]

  expect run_on(logs) == reported("""
    2 runs: 1 failing, 1 passing.
    4 suspect orderings.

    1. A with no earlier B: separation 100.0%
       A: main/b reads slot at get:1
       B: main/a writes slot at set:1

                  failing  passing
       A, then B        1        0
       B, then A        0        1

       No counterexamples.

       Failing run f1.log:
            line  thread  event          place
         A     7  main/b  reads slot     get:1
         B     8  main/a  writes slot    set:1
               9  main/b  reads slot#2   get:1
              10  main/a  writes slot#2  set:1
         It failed on line 19.

       Passing run p1.log:
            line  thread  event          place
         B     7  main/a  writes slot    set:1
         A     8  main/b  reads slot     get:1
               9  main/a  writes slot#2  set:1
              10  main/b  reads slot#2   get:1
         It passed on line 19.

    2. A with no earlier B: separation 100.0%
       A: main/b reads (m:8) at get:1
       B: main/a writes (m:8) at set:1

                  failing  passing
       A, then B        1        0
       B, then A        0        1

       No counterexamples.

       Failing run f1.log:
            line  thread  event          place
               9  main/b  reads slot#2   get:1
              10  main/a  writes slot#2  set:1
         A    11  main/b  reads (m:8)    get:1
         B    12  main/a  writes (m:8)   set:1
              13  main/b  reads (m:9)    get:1
              14  main/a  writes (m:9)   set:1
         It failed on line 19.

       Passing run p1.log:
            line  thread  event          place
               9  main/a  writes slot#2  set:1
              10  main/b  reads slot#2   get:1
         B    11  main/a  writes (m:8)   set:1
         A    12  main/b  reads (m:8)    get:1
              13  main/a  writes (m:9)   set:1
              14  main/b  reads (m:9)    get:1
         It passed on line 19.

    3. A with no earlier B: separation 100.0%
       A: main/b reads (m:9) at get:1
       B: main/a writes (m:9) at set:1

                  failing  passing
       A, then B        1        0
       B, then A        0        1

       No counterexamples.

       Failing run f1.log:
            line  thread  event            place
              11  main/b  reads (m:8)      get:1
              12  main/a  writes (m:8)     set:1
         A    13  main/b  reads (m:9)      get:1
         B    14  main/a  writes (m:9)     set:1
              15  main/b  reads object 2   get:1
              16  main/a  writes object 2  set:1
         It failed on line 19.

       Passing run p1.log:
            line  thread  event            place
              11  main/a  writes (m:8)     set:1
              12  main/b  reads (m:8)      get:1
         B    13  main/a  writes (m:9)     set:1
         A    14  main/b  reads (m:9)      get:1
              15  main/a  writes object 2  set:1
              16  main/b  reads object 2   get:1
         It passed on line 19.

    4. A with no earlier B: separation 100.0%
       A: main/b reads an object at get:1
       B: main/a writes an object at set:1

                  failing  passing
       A, then B        1        0
       B, then A        0        1

       No counterexamples.

       Failing run f1.log:
            line  thread  event            place
              13  main/b  reads (m:9)      get:1
              14  main/a  writes (m:9)     set:1
         A    15  main/b  reads object 1   get:1
         B    16  main/a  writes object 1  set:1
              17  main/b  reads object 2   get:1
              18  main/a  writes object 2  set:1
         It failed on line 19.

       Passing run p1.log:
            line  thread  event            place
              13  main/a  writes (m:9)     set:1
              14  main/b  reads (m:9)      get:1
         B    15  main/a  writes object 1  set:1
         A    16  main/b  reads object 1   get:1
              17  main/a  writes object 2  set:1
              18  main/b  reads object 2   get:1
         It passed on line 19.
    """)
}

test "a timeline names an object's creator, a message's sender and the locks that are held"
    with scenarios {
  logs: Files = [
    (
      "f1.log",
      """
        0 new m outer @ m.c:1
        0 new k inner @ m.c:2
        0 new q jobs @ m.c:3
        0 spawn 1 w @ m.c:4
        0 spawn 2 w @ m.c:4
        2 new b box @ w.c:1
        2 send q a @ w.c:2
        2 send q b @ w.c:2
        1 recv q b @ w.c:3
        1 read b @ w.c:4
        2 lock m @ w.c:5
        2 lock k @ w.c:6
        2 lock m @ w.c:7
        2 write b @ w.c:8
        2 unlock m @ w.c:9
        2 unlock k @ w.c:10
        2 unlock m @ w.c:11
        0 join 1 @ m.c:5
        fail empty box
        """,
    ),
    (
      "p1.log",
      """
        0 new m outer @ m.c:1
        0 new k inner @ m.c:2
        0 new q jobs @ m.c:3
        0 spawn 1 w @ m.c:4
        0 spawn 2 w @ m.c:4
        2 new b box @ w.c:1
        2 send q a @ w.c:2
        2 send q b @ w.c:2
        1 recv q b @ w.c:3
        2 lock m @ w.c:5
        2 lock k @ w.c:6
        2 lock m @ w.c:7
        2 write b @ w.c:8
        2 unlock m @ w.c:9
        2 unlock k @ w.c:10
        2 unlock m @ w.c:11
        1 read b @ w.c:4
        0 join 1 @ m.c:5
        pass
        """,
    ),
  ]

  expect run_on(logs) == reported("""
    2 runs: 1 failing, 1 passing.
    1 suspect ordering.

    1. A with no earlier B: separation 100.0%
       A: main/w reads box of main/w#2 at w.c:4
       B: main/w#2 writes box of main/w#2 at w.c:8

                  failing  passing
       A, then B        1        0
       B, then A        0        1

       No counterexamples.

       Failing run f1.log:
            line  thread    event                                            place
               9  main/w    receives from jobs, sent by main/w#2 on line 8   w.c:3
         A    10  main/w    reads box of main/w#2                            w.c:4
              13  main/w#2  locks outer                                      w.c:7
         B    14  main/w#2  writes box of main/w#2, holding outer and inner  w.c:8
              15  main/w#2  unlocks outer                                    w.c:9
         It failed on line 19: empty box

       Passing run p1.log:
            line  thread    event                                            place
               9  main/w    receives from jobs, sent by main/w#2 on line 8   w.c:3
              12  main/w#2  locks outer                                      w.c:7
         B    13  main/w#2  writes box of main/w#2, holding outer and inner  w.c:8
              14  main/w#2  unlocks outer                                    w.c:9
         A    17  main/w    reads box of main/w#2                            w.c:4
         It passed on line 19.
    """)
}

test "a loop's finding says which turn, and what has no NAME goes by its place" with scenarios {
  logs: Files = [
    (
      "f1.log",
      """
        0 new x @ m.c:1
        0 spawn 1 @ m.c:2
        0 spawn 2 @ m.c:3
        1 write x @ w.c:1
        2 read x @ r.c:1
        1 write x @ w.c:1
        1 write x @ w.c:1
        fail
        """,
    ),
    (
      "f2.log",
      """
        0 new x @ m.c:1
        0 spawn 1 @ m.c:2
        0 spawn 2 @ m.c:3
        2 read x @ r.c:1
        1 write x @ w.c:1
        1 write x @ w.c:1
        1 write x @ w.c:1
        fail
        """,
    ),
    (
      "p1.log",
      """
        0 new x @ m.c:1
        0 spawn 1 @ m.c:2
        0 spawn 2 @ m.c:3
        1 write x @ w.c:1
        1 write x @ w.c:1
        2 read x @ r.c:1
        1 write x @ w.c:1
        pass
        """,
    ),
    (
      "p2.log",
      """
        0 new x @ m.c:1
        0 spawn 1 @ m.c:2
        0 spawn 2 @ m.c:3
        1 write x @ w.c:1
        1 write x @ w.c:1
        1 write x @ w.c:1
        2 read x @ r.c:1
        pass
        """,
    ),
  ]

  expect run_on(logs) == reported("""
    4 runs: 2 failing, 2 passing.
    1 suspect ordering.

    1. A with no earlier B: separation 100.0%
       A: main/(m.c:3) reads (m.c:1) at r.c:1
       B: main/(m.c:2) writes (m.c:1) at w.c:1, for the 2nd time

                  failing  passing
       A, then B        2        0
       B, then A        0        2

       No counterexamples.

       Failing run f1.log:
            line  thread        event           place
               4  main/(m.c:2)  writes (m.c:1)  w.c:1
         A     5  main/(m.c:3)  reads (m.c:1)   r.c:1
         B     6  main/(m.c:2)  writes (m.c:1)  w.c:1
               7  main/(m.c:2)  writes (m.c:1)  w.c:1
         It failed on line 8.

       Passing run p1.log:
            line  thread        event           place
               4  main/(m.c:2)  writes (m.c:1)  w.c:1
         B     5  main/(m.c:2)  writes (m.c:1)  w.c:1
         A     6  main/(m.c:3)  reads (m.c:1)   r.c:1
               7  main/(m.c:2)  writes (m.c:1)  w.c:1
         It passed on line 8.
    """)
}
