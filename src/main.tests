// Runs the real main on a simulated machine. The tests here are of its command line and its files,
// and those of its reports are in command_*.tests.
import server/scenarios { CommandResult, run_command, start_command }
import ./helpers { log }

// Each file's path and its text.
pub type Files = List<(Text, Text)>

// Plays a scene on a machine that has the command and these files.
fn with_files(files: Files, scene: fn()) {
  scenarios.run(main, autostart: false, files: files.map(file => (file.0[..], file.1.bytes)), scene)
}

// Runs the command on these logs, whose lines may be joined by "; ".
pub fn run_on(logs: Files, options: Str = "") -> CommandResult {
  var result: CommandResult? = none
  with_files(logs.map(((name, lines)) => (copy name, lines.replace("; ", "\n") + "\n")), () => {
    result = run_command("{options} {logs.map(file => file.0).join(" ")}")
  })

  result else panic("the scene was played")
}

pub fn reported(report: Str, warning: Str? = none) -> CommandResult {
  stderr: Text = if warning is some(message) { "breaks-it: {message}\n" } else { "" }
  CommandResult { exit_code: 0, stdout: "{report}\n", stderr }
}

pub fn refused(exit_code: u8, message: Str) -> CommandResult {
  CommandResult { exit_code, stderr: "breaks-it: {message}\n" }
}

// Starts threads 1 and 2, which share c.
pub const cfg_start = "0 new c cfg @ m.c:1; 0 spawn 1 loader @ m.c:2; 0 spawn 2 client @ m.c:3"

const folders: Files = [
  ("runs/good.log", log("1 spawn 2 w; 1 write x; 2 read x; pass")),
  ("runs/bad.log", log("7 spawn 4 w; 4 read y; fail")),
  ("runs/notes.txt", "not a log"),
  ("damaged/cut.log", log("1 read x")),
  ("damaged/orphan.log", log("1 read x; 2 read x; pass")),
  ("other/notes.txt", "not a log"),
]

test "a folder stands for its logs, and a log that's named twice counts once" with scenarios {
  with_files(folders, () => {
    result = run_command("runs")
    expect result.exit_code == 0 and result.stderr == ""
    expect result.stdout.starts_with("2 runs: 1 failing, 1 passing.\n1 suspect ordering.\n")
    expect run_command("runs/") == result
    expect run_command("runs -n {Int.max_value()} --counterexamples {Int.max_value()}") == result
    expect run_command("runs/good.log runs/bad.log") == result
    expect run_command("runs runs/bad.log runs/good.log") == result
    expect run_command("runs ./runs").stdout.starts_with("2 runs:")
  })
}

test "every damaged log is named, and there's no report" with scenarios {
  with_files(folders, () => {
    expect run_command("runs damaged") == CommandResult {
      exit_code: 1,
      stderr: """
        breaks-it: damaged/cut.log: there's no pass or fail line, so the log may be cut short
        breaks-it: damaged/orphan.log:2: no earlier line spawns this thread, so it can't be matched with other runs

        """,
    }
  })
}

test "it takes both kinds of run" with scenarios {
  with_files(folders, () => {
    expect run_command("runs/good.log")
      == refused(1, "every run passed, so there's nothing to compare")
    expect run_command("runs/bad.log")
      == refused(1, "every run failed, so there's nothing to compare")
    expect run_command("runs other") == refused(1, "other: the folder has no *.log files")
  })
}

test "a wrong command line" with scenarios {
  with_files(folders, () => {
    expect run_command("x") == refused(2, `"x": no such file or folder`)
    expect run_command("").exit_code == 2
    expect run_command("runs --top 0").exit_code == 2
    expect run_command("--help").stdout.contains("usage")
  })
}

test "a reader that goes away ends the tool with 141" with scenarios {
  with_files(folders, () => {
    process = start_command("runs")
    process.close_output()
    expect process.wait_for_exit(1m) == 141
  })
}

test "only a folder's own logs are counted, and --counterexamples limits the names" with scenarios {
  (get, set) = ("2 read c @ use.c:9", "1 write c @ load.c:5")
  var files: Files = [
    ("runs/f1.log", log("{cfg_start}; {get}; fail no cfg")),
    ("runs/f2.log", log("{cfg_start}; {get}; {set}; fail no cfg")),
    ("runs/f3.log", log("{cfg_start}; {set}; fail slow")),
    ("runs/notes.txt", "not a log"),
    ("runs/old/x.log", "not a log"),
  ]

  for n in 1..=3 {
    files.push(("runs/p{n}.log", log("{cfg_start}; {get}; {set}; pass")))
  }

  for n in 4..=7 {
    files.push(("runs/p{n}.log", log("{cfg_start}; {set}; {get}; pass")))
  }

  report = """
    10 runs: 3 failing, 7 passing.
    1 suspect ordering.

    1. A with no earlier B: separation 23.8%
       A: main/client reads cfg at use.c:9
       B: main/loader writes cfg at load.c:5

                    failing  passing
       A, then B          1        3
       A, and no B        1        0
       B, then A          0        4
       B, and no A        1        0

       Counterexamples:
         3 passed with this order: runs/p1.log and 2 more
         1 failed without this order: runs/f3.log

       Failing run runs/f2.log:
            line  thread       event       place
         A     4  main/client  reads cfg   use.c:9
         B     5  main/loader  writes cfg  load.c:5
         It failed on line 6: no cfg

       Passing run runs/p4.log:
            line  thread       event       place
         B     4  main/loader  writes cfg  load.c:5
         A     5  main/client  reads cfg   use.c:9
         It passed on line 6.
    """

  with_files(files, () => {
    expect run_command("runs runs/f1.log --counterexamples 1") == reported(report)
  })
}

test "passing runs aren't compared with each other" with scenarios {
  logs: Files = [
    ("p1.log", "{cfg_start}; 1 write c @ load.c:5; 2 read c @ use.c:9; pass"),
    ("p2.log", "{cfg_start}; 2 read c @ use.c:9; 1 write c @ load.c:5; pass"),
  ]

  expect run_on(logs) == refused(1, "every run passed, so there's nothing to compare")
}
