// These tests run the real main on a simulated machine.
import server/scenarios { CommandResult, run_command, start_command }
import ./helpers { log }

// Each file's path and its text.
pub type Files = List<(Text, Text)>

// Plays a scene on a machine that has the command and these files.
fn with_files(files: Files, scene: fn()) {
  scenarios.run(main, autostart: false, files: files.map(file => (file.0[..], file.1.bytes)), scene)
}

// Runs the command on these logs, whose lines may be joined by "; ".
pub fn run_on(logs: Files, options: Str = "") -> CommandResult {
  var result: CommandResult? = none
  with_files(logs.map(((name, lines)) => (copy name, lines.replace("; ", "\n") + "\n")), () => {
    result = run_command("{options} {logs.map(file => file.0).join(" ")}")
  })

  result else panic("the scene was played")
}

pub fn reported(report: Str, warning: Str? = none) -> CommandResult {
  stderr: Text = if warning is some(message) { "breaks-it: {message}\n" } else { "" }
  CommandResult { exit_code: 0, stdout: "{report}\n", stderr }
}

pub fn refused(exit_code: u8, message: Str) -> CommandResult {
  CommandResult { exit_code, stderr: "breaks-it: {message}\n" }
}

const folders: Files = [
  ("runs/good.log", log("1 spawn 2 w; 1 write x; 2 read x; pass")),
  ("runs/bad.log", log("7 spawn 4 w; 4 read y; fail")),
  ("runs/notes.txt", "not a log"),
  ("damaged/cut.log", log("1 read x")),
  ("damaged/orphan.log", log("1 read x; 2 read x; pass")),
  ("other/notes.txt", "not a log"),
]

test "a folder stands for its logs, and a log that's named twice counts once" with scenarios {
  with_files(folders, () => {
    result = run_command("runs")
    expect result.exit_code == 0 and result.stderr == ""
    expect result.stdout.starts_with("2 runs: 1 failing, 1 passing.\n1 suspect ordering.\n")
    expect run_command("runs/") == result
    expect run_command("runs -n {Int.max_value()} --counterexamples {Int.max_value()}") == result
    expect run_command("runs/good.log runs/bad.log") == result
    expect run_command("runs runs/bad.log runs/good.log") == result
    expect run_command("runs ./runs").stdout.starts_with("2 runs:")
  })
}

test "every damaged log is named, and there's no report" with scenarios {
  with_files(folders, () => {
    expect run_command("runs damaged") == CommandResult {
      exit_code: 1,
      stderr: """
        breaks-it: damaged/cut.log: there's no pass or fail line, so the log may be cut short
        breaks-it: damaged/orphan.log:2: no earlier line spawns this thread, so it can't be matched with other runs

        """,
    }
  })
}

test "it takes both kinds of run" with scenarios {
  with_files(folders, () => {
    expect run_command("runs/good.log")
      == refused(1, "every run passed, so there's nothing to compare")
    expect run_command("runs/bad.log")
      == refused(1, "every run failed, so there's nothing to compare")
    expect run_command("runs other") == refused(1, "other: the folder has no *.log files")
  })
}

test "a wrong command line" with scenarios {
  with_files(folders, () => {
    expect run_command("x") == refused(2, `"x": no such file or folder`)
    expect run_command("").exit_code == 2
    expect run_command("runs --top 0").exit_code == 2
    expect run_command("--help").stdout.contains("usage")
  })
}

test "a reader that goes away ends the tool with 141" with scenarios {
  with_files(folders, () => {
    process = start_command("runs")
    process.close_output()
    expect process.wait_for_exit(1m) == 141
  })
}

test "a freed address that's used again without a new is refused" with scenarios {
  start = "1 spawn 2 filler @ main.c:1; 1 spawn 3 user @ main.c:2"
  logs: Files = [
    ("f1.log", "{start}; 3 write 0xb @ b.c:1; fail slow"),
    ("p1.log", "{start}; 2 free 0xa @ a.c:2; 3 write 0xa @ b.c:1; pass"),
  ]

  advice = "this object was freed and had no new, so its number may have been reused. Log a new for each object that gets this number"
  expect run_on(logs) == refused(1, "p1.log:4: {advice}")
}

const a_and_b = "0 spawn 1 a @ m:1; 0 spawn 2 b @ m:2"

const second_at =
  "the line has a second @, so it may be two events, or a number may have an @ in it"

test "an object's number with an @ in it is refused" with scenarios {
  logs: Files = [
    ("f1.log", "{a_and_b}; 2 read Cfg@77aa @ A.java:2; 1 write Cfg@77aa @ A.java:1; fail no cfg"),
    ("p1.log", "{a_and_b}; 1 write Cfg@1b6d @ A.java:1; 2 read Cfg@1b6d @ A.java:2; pass"),
  ]

  expect run_on(logs) == refused(1, "f1.log:3: {second_at}\nbreaks-it: p1.log:3: {second_at}")
}

test "two events on one line are refused" with scenarios {
  logs: Files = [
    ("f1.log", "{a_and_b}; 1 write x @ w:12 read y @ r:0; 2 read x @ r:1; fail"),
    ("p1.log", "{a_and_b}; 1 write x @ w:1; 2 read y @ r:0; 2 read x @ r:1; pass"),
  ]

  expect run_on(logs) == refused(1, "f1.log:3: {second_at}")
}

test "a second @ is fine inside a word, in a comment, in a failure and after one" with scenarios {
  logs: Files = [
    (
      "f1.log",
      """
        0 spawn 1 a @ m:1
        0 spawn 2 b @ m:2
        # built @ noon @ home
        2 read x @ @pkg/a.js:3
        fail x @ 0 @ start
        1 write x @ w:12 read y @ r:0
        """,
    ),
    (
      "p1.log",
      """
        0 spawn 1 a @ m:1
        0 spawn 2 b @ m:2
        1 write x @ w.c:1 in f@plt
        2 read x @ @pkg/a.js:3
        pass
        """,
    ),
  ]

  expect run_on(logs) == reported("""
    2 runs: 1 failing, 1 passing.
    1 suspect ordering.

    1. A with no earlier B: separation 100.0%
       A: main/b reads an object at @pkg/a.js:3
       B: main/a writes an object at w.c:1 in f@plt

                    failing  passing
       A, and no B        1        0
       B, then A          0        1

       No counterexamples.

       Failing run f1.log:
            line  thread  event           place
               1  main    starts main/a   m:1
         A     4  main/b  reads object 1  @pkg/a.js:3
         It failed on line 5: x @ 0 @ start
         B had not happened by then.

       Passing run p1.log:
            line  thread  event            place
         B     3  main/a  writes object 1  w.c:1 in f@plt
         A     4  main/b  reads object 1   @pkg/a.js:3
         It passed on line 5.
    """)
}
