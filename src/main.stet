// Finds the logs that the command line names, and prints the report on them.
import cli
import io
import system
import ./catalog { Catalog }
import ./failures { rebuild_if_kept }
import ./findings { rank_findings }
import ./rebuild { rebuild }
import ./report { Count, Limits, report }
import ./runs { Run }

// Finds the pairs of events whose order best separates a test's failing runs from its passing ones.
// Each LOG is the log of one run, or a folder of them, named *.log. A log has lines of the form
// `THREAD ACTION TARGET @ PLACE`, and one that says `pass` or `fail`.
data Options {
  logs: Logs,
  top: Count = 5,              // how many orderings to show
  counterexamples: Count = 3,  // how many runs of each kind to name
  between: Bool,               // also rank accesses that come between two of another thread's
  failure: FailureText?,       // explain only the failures whose message contains this text
}

Options is cli.Cli {
  logs as "LOG", top as "-n --top", failure as "--failure TEXT"
}

type Logs = List<cli.File> where it.size > 0
type FailureText = Text where not it.is_empty(), "can't be empty"

data LogFile { name: Text, path: Path, stat: io.Stat }

// `left_out` counts the runs that failed in another way than --failure asks for.
data Selection { runs: List<Run>, left_out: Int }

// The logs were read, but can't be compared.
data Unusable { problems: List<Text> }

fn log_file(name: Str, path: Path) -> LogFile {
  LogFile { name, path, stat: io.stat(path) else fail io.error(path, :missing) }
}

// Returns each log once, in order of name, so that the order of the operands doesn't matter.
fn find_logs(operands: [cli.File]) -> List<LogFile> {
  var files = List<LogFile>()
  for operand in operands {
    file = log_file(operand.text(), operand.path())
    if file.stat.kind is not :folder {
      files.push(file)
      continue
    }

    names = io.list_names(file.path).filter(name => name.ends_with(".log"))
    if names.is_empty() {
      fail Unusable { problems: ["{file.name}: the folder has no *.log files"] }
    }

    for name in names {
      files.push(log_file("{file.name.trim_suffix("/")}/{name}", "{file.path}/{name}"))
    }
  }

  var seen = Set<(Int, Int)>()
  files.sort_by(file => file.name[..])
  files.retain(file => seen.add((file.stat.device, file.stat.inode)))
  files
}

// Leaving a bad log out would skew the counts, so this reports them all and goes no further.
fn read_runs(edit known: Catalog, files: [LogFile], failure: FailureText?) -> Selection {
  claim if succeeds {
    rebuild never failed
      and rebuild_if_kept never failed
      and result.runs.size + result.left_out == files.size
  }

  claim if succeeds and failure is none { result.left_out == 0 }

  var runs = List<Run>(), left_out = 0, problems = List<Text>()
  for file in files {
    log = io.read(file.path)
    kept: Run? = match failure {
      some(text) => rebuild_if_kept(edit known, file.name, log, text)
      none => rebuild(edit known, file.name, log)
    } catch bad {
      location: Text = if bad.line is some(line) { "{file.name}:{line}" } else { file.name }
      problems.push("{location}: {bad.message}")
      continue
    }

    if take kept is some(run) { runs.push(run) } else { left_out += 1 }
  }

  if not problems.is_empty() { fail Unusable { problems } }
  Selection { runs, left_out }
}

// Without this, a report would seem to cover all that led up to the failure that it names.
fn warn_of_gaps(runs: [Run]) {
  count = runs.count(run => run.later_match is some(later) and later.has_gap)
  if count == 0 { return }
  warning = "in {count.with_noun("run")}, the events between the first failure and the matching one count as not having happened"
  Log.line("breaks-it: {system.unquoted_line(warning)}")
}

fn analyze(options: Options) -> Text {
  var known = Catalog()
  Selection { runs, left_out } = read_runs(edit known, find_logs(options.logs), options.failure)
  if runs.all(run => run.has_failed()) {
    fail Unusable { problems: ["every run failed, so there's nothing to compare"] }
  }

  if not runs.any(run => run.has_failed()) {
    if left_out > 0 { fail Unusable { problems: ["no failure matches"] } }
    fail Unusable { problems: ["every run passed, so there's nothing to compare"] }
  }

  warn_of_gaps(runs)
  limits = Limits { findings: options.top, counterexamples: options.counterexamples }
  report(known, runs, left_out, rank_findings(known, runs, options.between), limits)
}

fn main() -> u8 {
  options = cli.read<Options>("breaks-it") catch e { return cli.report(e) }
  text = analyze(options) catch e {
    match e {
      Unusable(logs) => {
        for problem in logs.problems { Log.line("breaks-it: {system.unquoted_line(problem)}") }
        return 1
      }
      io.Error(reason) => return io.report(2, "breaks-it: {reason}")
    }
  }

  io.with_stdout(add => add(text)) catch e {
    return io.report(3, "breaks-it: output was lost: {e}")
  }

  0
}
