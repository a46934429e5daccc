// Writes the report that the made-up programs should get, from the model and from what README.md
// and NOTES.md say. It uses nothing of the tool's, and doesn't line up columns.
import ./between_model { Suspect, interruptions_of }
import ./model { Key, Replay, delivers, ranking_of, replay, score, votes_on }
import ./programs { Trace, is_declared, line_number }

// A finding's lines, after the one that has its title and its separation.
data Section { score: Int, title: Text, lines: List<Text> }

// The command's options. The model is only given the runs that `failure` keeps, and the number that
// it leaves out. An empty `failure` matches any.
pub data Request {
  top: Int,
  most_names: Int,
  between: Bool = false,
  failure: Text = "",
  left_out: Int = 0,
}

pub fn expected_report(traces: [Trace], request: Request) -> Text {
  top = request.top
  runs = traces.map(replay)
  failing = traces.count(trace => trace.has_failed)
  passing = traces.size - failing
  var ranked = ranking_of(traces).map(((a, b)) => ordering_section(runs, a, b, request))
  for suspect in if request.between { interruptions_of(runs) } else { [] } {
    at = ranked.count(section => section.score >= suspect.score())
    ranked.insert(at, interruption_section(runs, suspect, request))
  }

  var lines: List<Text> = ["{traces.size} runs: {failing} failing, {passing} passing."]
  if request.left_out > 0 {
    lines.push("Left out {runs_word(request.left_out)} that failed in another way.")
  }

  lines.push(match ranked.size {
    0 => "No order of two racing events goes with the failures."
    1 => "1 suspect ordering."
    size if size > top => "{size} suspect orderings, of which this shows {top}."
    size => "{size} suspect orderings."
  })

  for index, section in ranked.first_items(top) {
    tenths = section.score * 1000 / (failing * passing)
    lines.push("{index + 1}. {section.title}: separation {tenths / 10}.{tenths % 10}%")
    lines += section.lines
  }

  lines.join("\n")
}

fn runs_word(count: Int) -> Text { "{count} run{if count > 1 { "s" } else { "" }}" }

fn ordering_section(runs: [Replay], a: Key, b: Key, request: Request) -> Section {
  rows = runs.map(run => run.row(a, b))
  var lines: List<Text> = ["A: {operation(a)}", "B: {operation(b)}"]
  lines += counts(runs, rows, [
    "A, then B", "A, and no B", "B, then A", "B, and no A", "no evidence",
  ])
  forced = runs.count(run => run.forces(a, b))
  if forced > 0 {
    lines.push("A and B are forced into order in {runs_word(forced)}.")
  }

  lines += counterexamples(runs, rows, request.most_names)
  lines += timeline(runs, runs_in(runs, rows, true, row => row.starts_with("A")), a, b, request)
  lines += timeline(runs, runs_in(runs, rows, false, row => row == "B, then A"), a, b, request)
  Section { score: score(votes_on(runs, a, b)), title: "A with no earlier B", lines }
}

fn interruption_section(runs: [Replay], suspect: Suspect, request: Request) -> Section {
  rows = suspect.runs.map(run => run.row())
  var lines = suspect.lines()
  lines += counts(runs, rows, ["A, B, then C", "A, B, and no C", "no B between", "no evidence"])
  lines += counterexamples(runs, rows, request.most_names)
  for has_failed in [true, false] {
    (number, shown) = suspect.shown(has_failed) else panic("it's ranked")
    var marks = Map<Int, Text>.of_pairs([(shown.a, "A"), (shown.b, "B")])
    if shown.c is some(c) { marks[c] = "C" }
    lines += events(runs[number], number, marks, none)
    lines += ending(runs[number].trace, if shown.c is none { "C" } else { none }, request.failure)
  }

  Section { score: suspect.score(), title: "B between A and C", lines }
}

// Returns the numbers of the runs that have this verdict, and whose row passes the test.
fn runs_in(runs: [Replay], rows: [Text], has_failed: Bool, test: fn(Str) -> Bool) -> List<Int> {
  List.filled_by(runs.size, number => number).filter(number => {
    runs[number].trace.has_failed == has_failed and test(rows[number])
  })
}

fn counts(runs: [Replay], rows: [Text], labels: [Text]) -> List<Text> {
  var lines: List<Text> = ["failing passing"]
  for label in labels {
    failed = runs_in(runs, rows, true, row => row == label).size
    passed = runs_in(runs, rows, false, row => row == label).size
    if failed + passed > 0 { lines.push("{label} {failed} {passed}") }
  }

  lines
}

// The rows that have the order are those that begin with A.
fn counterexamples(runs: [Replay], rows: [Text], most_names: Int) -> List<Text> {
  var lines = List<Text>()
  for (what, numbers) in [
    ("passed with", runs_in(runs, rows, false, row => row.starts_with("A"))),
    ("failed without", runs_in(runs, rows, true, row => not row.starts_with("A"))),
  ] {
    if numbers.is_empty() { continue }
    var names = numbers.first_items(most_names).map(number => "{number}.log").join(", ")
    if numbers.size > most_names { names.add(" and {numbers.size - most_names} more") }
    lines.push("{numbers.size} {what} this order: {names}")
  }

  lines.insert(0, if lines.is_empty() { "No counterexamples." } else { "Counterexamples:" })
  lines
}

fn operation(key: Key) -> Text {
  target: Text = match key.kind.target.to_int() {
    none => key.kind.target
    some(1) => "an object"
    some(nth) => "its {nth_word(nth)} object"
  }

  time: Text = if key.earlier > 0 { ", for the {nth_word(key.earlier + 1)} time" } else { "" }
  "{key.kind.thread} {verb(key.kind.action)} {target} at {key.kind.place}{time}"
}

// No made-up program does anything 21 times.
fn nth_word(n: Int) -> Text {
  if n == 2 { "2nd" } else if n == 3 { "3rd" } else { "{n}th" }
}

fn verb(action: Str) -> Text {
  match action {
    "spawn" => "starts"
    "new" => "creates"
    "send" => "sends to"
    "recv" => "receives from"
    else => "{action}s"
  }
}

// Of the candidates that don't force A and B, shows the first in which they're closest.
fn timeline(runs: [Replay], candidates: [Int], a: Key, b: Key, request: Request) -> List<Text> {
  unforced = candidates.filter(candidate => not runs[candidate].forces(a, b))
  number = unforced.sorted_by(candidate => gap(runs[candidate], a, b))[0]
  run = runs[number]
  var marks = Map<Int, Text>()
  marks[run.keys.find(a) else panic("both kinds of run have A")] = "A"
  if run.keys.find(b) is some(at) {
    marks[at] = "B"
    return events(run, number, marks, none) + ending(run.trace, none, request.failure)
  }

  events(run, number, marks, run.progress_of(b.kind.thread))
    + ending(run.trace, "B", request.failure)
}

// Shows the marked acts, of which A is listed first, their neighbors, and perhaps one more.
fn events(run: Replay, number: Int, marks: Map<Int, Text>, extra: Int?) -> List<Text> {
  acts = run.trace.acts
  var lines: List<Text> = [
    "{if run.trace.has_failed { "Failing" } else { "Passing" }} run {number}.log:",
    "line thread event place",
  ]

  var objects = Set.of([copy acts[marks.key_at(0)].target])
  for at, act in acts {
    if extra != at and not marks.any((marked, _) => is_beside(run, at, marked)) { continue }

    mark = marks.get(at) else ""
    var what = "{verb(act.action)} {name_of(edit objects, act.target)}"
    for send in 0..at {
      if delivers(acts, send, at) {
        what.add(", sent by {acts[send].thread} on line {line_number(send)}")
      }
    }

    if mark != "" {
      for index, lock in locks_held(run, at) {
        what.add("{if index == 0 { ", holding" } else { " and" }} {name_of(edit objects, lock)}")
      }
    }

    lines.push("{mark} {line_number(at)} {act.thread} {what} {act.place}")
  }

  lines
}

// Says where a run's events end, which one was `missing` by then, and what the verdict was.
fn ending(trace: Trace, missing: Str?, failure: Str) -> List<Text> {
  end = line_number(trace.acts.size)
  by_then: List<Text> = if missing is some(mark) {
    ["{mark} had not happened by then."]
  } else {
    []
  }

  if not trace.has_failed { return ["It passed on line {end}."] + by_then }

  said: Text = if trace.message == "" { "." } else { ": {trace.message}" }
  if trace.message.contains(failure) { return ["It failed on line {end}{said}"] + by_then }

  later = trace.aftermath.find_where(line => line.strip_prefix("fail ")?.contains(failure) == true)
    else panic("the run is kept")
  ["Its events end at its first failure, on line {end}{said}"]
    + by_then
    + ["It failed on line {end + later + 1}: {trace.aftermath[later].trim_prefix("fail ")}"]
}

fn gap(run: Replay, a: Key, b: Key) -> Int {
  if run.keys.find(a) is some(x) and run.keys.find(b) is some(y) {
    (x - y).abs()
  } else {
    Int.max_value()
  }
}

// Whether two acts are the same, or their thread did nothing between them.
fn is_beside(run: Replay, one: Int, other: Int) -> Bool {
  acts = run.trace.acts
  acts[one].thread == acts[other].thread
    and acts[min(one, other)..max(one, other)].count(act => act.thread == acts[one].thread) <= 1
}

// The locks that a thread holds as it comes to an act, oldest first.
fn locks_held(run: Replay, at: Int) -> List<Text> {
  var depths = Map<Text, Int>()
  for act in run.trace.acts[..at] {
    if act.thread != run.trace.acts[at].thread { continue }
    if act.action == "lock" { depths.get_or_insert(act.target, 0) += 1 }
    if act.action == "unlock" { depths[act.target] -= 1 }
    depths.retain((_, depth) => depth > 0)
  }

  depths.keys()
}

fn name_of(edit objects: Set<Text>, target: Str) -> Text {
  if target.starts_with("main") or is_declared(target) { return target }
  objects.add(target)
  "object {(objects.position(target) else panic("it was just added")) + 1}"
}
