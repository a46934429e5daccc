// Runs the real main on a simulated machine. The tests here are of its command line and its files,
// and those of its reports are in command_*.tests.
import server/scenarios { CommandResult, run_command, start_command }
import ./helpers { log }

// Each file's path and its text.
pub type Files = List<(Text, Text)>

// Plays a scene on a machine that has the command and these files.
fn with_files(files: Files, scene: fn()) {
  scenarios.run(main, autostart: false, files: files.map(file => (file.0[..], file.1.bytes)), scene)
}

// Runs the command on these logs, whose lines may be joined by "; ".
pub fn run_on(logs: Files, options: Str = "") -> CommandResult {
  var result: CommandResult? = none
  with_files(logs.map(((name, lines)) => (copy name, lines.replace("; ", "\n") + "\n")), () => {
    result = run_command("{options} {logs.map(file => file.0).join(" ")}")
  })

  result else panic("the scene was played")
}

pub fn reported(report: Str, warning: Str? = none) -> CommandResult {
  stderr: Text = if warning is some(message) { "breaks-it: {message}\n" } else { "" }
  CommandResult { exit_code: 0, stdout: "{report}\n", stderr }
}

pub fn refused(exit_code: u8, message: Str) -> CommandResult {
  CommandResult { exit_code, stderr: "breaks-it: {message}\n" }
}

const folders: Files = [
  ("runs/good.log", log("1 spawn 2 w; 1 write x; 2 read x; pass")),
  ("runs/bad.log", log("7 spawn 4 w; 4 read y; fail")),
  ("runs/notes.txt", "not a log"),
  ("damaged/cut.log", log("1 read x")),
  ("damaged/orphan.log", log("1 read x; 2 read x; pass")),
  ("other/notes.txt", "not a log"),
]

test "a folder stands for its logs, and a log that's named twice counts once" with scenarios {
  with_files(folders, () => {
    result = run_command("runs")
    expect result.exit_code == 0 and result.stderr == ""
    expect result.stdout.starts_with("2 runs: 1 failing, 1 passing.\n1 suspect ordering.\n")
    expect run_command("runs/") == result
    expect run_command("runs -n {Int.max_value()} --counterexamples {Int.max_value()}") == result
    expect run_command("runs/good.log runs/bad.log") == result
    expect run_command("runs runs/bad.log runs/good.log") == result
    expect run_command("runs ./runs").stdout.starts_with("2 runs:")
  })
}

test "every damaged log is named, and there's no report" with scenarios {
  with_files(folders, () => {
    expect run_command("runs damaged") == CommandResult {
      exit_code: 1,
      stderr: """
        breaks-it: damaged/cut.log: there's no pass or fail line, so the log may be cut short
        breaks-it: damaged/orphan.log:2: no earlier line spawns this thread, so it can't be matched with other runs

        """,
    }
  })
}

test "it takes both kinds of run" with scenarios {
  with_files(folders, () => {
    expect run_command("runs/good.log")
      == refused(1, "every run passed, so there's nothing to compare")
    expect run_command("runs/bad.log")
      == refused(1, "every run failed, so there's nothing to compare")
    expect run_command("runs other") == refused(1, "other: the folder has no *.log files")
  })
}

test "a wrong command line" with scenarios {
  with_files(folders, () => {
    expect run_command("x") == refused(2, `"x": no such file or folder`)
    expect run_command("").exit_code == 2
    expect run_command("runs --top 0").exit_code == 2
    expect run_command("--help").stdout.contains("usage")
  })
}

test "a reader that goes away ends the tool with 141" with scenarios {
  with_files(folders, () => {
    process = start_command("runs")
    process.close_output()
    expect process.wait_for_exit(1m) == 141
  })
}
