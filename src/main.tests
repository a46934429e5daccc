// These tests run the real main on a simulated machine.
import server/scenarios { CommandResult, run_command, start_command }
import ./helpers { log }

fn with_logs(scene: fn()) {
  files: List<(Text, Text)> = [
    ("runs/good.log", log("1 spawn 2 w; 1 write x; 2 read x; pass")),
    ("runs/bad.log", log("7 spawn 4 w; 4 read y; fail")),
    ("runs/notes.txt", "not a log"),
    ("damaged/cut.log", log("1 read x")),
    ("damaged/orphan.log", log("1 read x; 2 read x; pass")),
    ("other/notes.txt", "not a log"),
  ]

  scenarios.run(main, autostart: false, files: files.map(file => (file.0[..], file.1.bytes)), scene)
}

fn refused(exit_code: u8, message: Str) -> CommandResult {
  CommandResult { exit_code, stderr: "breaks-it: {message}\n" }
}

test "a folder stands for its logs, and a log that's named twice counts once" with scenarios {
  with_logs(() => {
    result = run_command("runs")
    expect result.exit_code == 0 and result.stderr == ""
    expect result.stdout.starts_with("2 runs: 1 failing, 1 passing.\n1 suspect ordering.\n")
    expect run_command("runs/") == result
    expect run_command("runs -n {Int.max_value()} --counterexamples {Int.max_value()}") == result
    expect run_command("runs/good.log runs/bad.log") == result
    expect run_command("runs runs/bad.log runs/good.log") == result
    expect run_command("runs ./runs").stdout.starts_with("2 runs:")
  })
}

test "every damaged log is named, and there's no report" with scenarios {
  with_logs(() => {
    expect run_command("runs damaged") == CommandResult {
      exit_code: 1,
      stderr: """
        breaks-it: damaged/cut.log: there's no pass or fail line, so the log may be cut short
        breaks-it: damaged/orphan.log:2: no earlier line spawns this thread, so it can't be matched with other runs

        """,
    }
  })
}

test "it takes both kinds of run" with scenarios {
  with_logs(() => {
    expect run_command("runs/good.log")
      == refused(1, "every run passed, so there's nothing to compare")
    expect run_command("runs/bad.log")
      == refused(1, "every run failed, so there's nothing to compare")
    expect run_command("runs other") == refused(1, "other: the folder has no *.log files")
  })
}

test "a wrong command line" with scenarios {
  with_logs(() => {
    expect run_command("x") == refused(2, `"x": no such file or folder`)
    expect run_command("").exit_code == 2
    expect run_command("runs --top 0").exit_code == 2
    expect run_command("--help").stdout.contains("usage")
  })
}

test "a reader that goes away ends the tool with 141" with scenarios {
  with_logs(() => {
    process = start_command("runs")
    process.close_output()
    expect process.wait_for_exit(1m) == 141
  })
}
