// Writes the report that the made-up programs should get, from the model and from what README.md
// and NOTES.md say. It uses nothing of the tool's, and doesn't line up columns.
import ./model { Key, Replay, delivers, ranking_of, replay, score, votes_on }
import ./programs { Trace, is_declared, line_number }

pub fn expected_report(traces: [Trace], top: Int, most_names: Int) -> Text {
  runs = traces.map(replay)
  failing = traces.count(trace => trace.has_failed)
  passing = traces.size - failing
  ranked = ranking_of(traces)
  var lines: List<Text> = ["{traces.size} runs: {failing} failing, {passing} passing."]
  lines.push(match ranked.size {
    0 => "No order of two racing events goes with the failures."
    1 => "1 suspect ordering."
    size if size > top => "{size} suspect orderings, of which this shows {top}."
    size => "{size} suspect orderings."
  })

  for index, (a, b) in ranked.first_items(top) {
    tenths = score(votes_on(runs, a, b)) * 1000 / (failing * passing)
    lines.push("{index + 1}. A with no earlier B: separation {tenths / 10}.{tenths % 10}%")
    lines += ["A: {operation(a)}", "B: {operation(b)}", "failing passing"]
    for row in ["A, then B", "A, and no B", "B, then A", "B, and no A", "no evidence"] {
      (failed, passed) = (runs_in(runs, a, b, true, [row]), runs_in(runs, a, b, false, [row]))
      if failed.size + passed.size > 0 { lines.push("{row} {failed.size} {passed.size}") }
    }

    forced = runs.count(run => run.forces(a, b))
    if forced > 0 {
      lines.push(
        "A and B are forced into order in {forced} run{if forced > 1 { "s" } else { "" }}."
      )
    }

    lines += counterexamples(runs, a, b, most_names)
    lines += timeline(runs, runs_in(runs, a, b, true, ["A, then B", "A, and no B"]), a, b)
    lines += timeline(runs, runs_in(runs, a, b, false, ["B, then A"]), a, b)
  }

  lines.join("\n")
}

// Returns the numbers of the runs that have this verdict, and are in one of these rows.
fn runs_in(runs: [Replay], a: Key, b: Key, has_failed: Bool, rows: [Text]) -> List<Int> {
  List.filled_by(runs.size, number => number).filter(number => {
    runs[number].trace.has_failed == has_failed and rows.has(runs[number].row(a, b))
  })
}

fn counterexamples(runs: [Replay], a: Key, b: Key, most_names: Int) -> List<Text> {
  var lines = List<Text>()
  for (what, numbers) in [
    ("passed with", runs_in(runs, a, b, false, ["A, then B", "A, and no B"])),
    ("failed without", runs_in(runs, a, b, true, ["B, then A", "B, and no A", "no evidence"])),
  ] {
    if numbers.is_empty() { continue }
    var names = numbers.first_items(most_names).map(number => "{number}.log").join(", ")
    if numbers.size > most_names { names.add(" and {numbers.size - most_names} more") }
    lines.push("{numbers.size} {what} this order: {names}")
  }

  lines.insert(0, if lines.is_empty() { "No counterexamples." } else { "Counterexamples:" })
  lines
}

fn operation(key: Key) -> Text {
  target: Text = match key.kind.target.to_int() {
    none => key.kind.target
    some(1) => "an object"
    some(nth) => "its {nth_word(nth)} object"
  }

  time: Text = if key.earlier > 0 { ", for the {nth_word(key.earlier + 1)} time" } else { "" }
  "{key.kind.thread} {verb(key.kind.action)} {target} at {key.kind.place}{time}"
}

// No made-up program does anything 21 times.
fn nth_word(n: Int) -> Text {
  if n == 2 { "2nd" } else if n == 3 { "3rd" } else { "{n}th" }
}

fn verb(action: Str) -> Text {
  match action {
    "spawn" => "starts"
    "new" => "creates"
    "send" => "sends to"
    "recv" => "receives from"
    else => "{action}s"
  }
}

// Of the candidates that don't force A and B, shows the first in which they're closest.
fn timeline(runs: [Replay], candidates: [Int], a: Key, b: Key) -> List<Text> {
  unforced = candidates.filter(candidate => not runs[candidate].forces(a, b))
  number = unforced.sorted_by(candidate => gap(runs[candidate], a, b))[0]
  (run, acts) = (runs[number], runs[number].trace.acts)
  at_a = run.keys.find(a) else panic("both kinds of run have A")
  at_b = run.keys.find(b)
  var lines: List<Text> = [
    "{if run.trace.has_failed { "Failing" } else { "Passing" }} run {number}.log:",
    "line thread event place",
  ]

  var objects = Set.of([copy acts[at_a].target])
  for at, act in acts {
    is_shown = is_beside(run, at, at_a)
      or if at_b is some(other) {
        is_beside(run, at, other)
      } else {
        at == run.progress_of(b.kind.thread)
      }

    if not is_shown { continue }

    mark = if at == at_a { "A" } else if at_b == at { "B" } else { "" }
    var what = "{verb(act.action)} {name_of(edit objects, act.target)}"
    for send in 0..at {
      if delivers(acts, send, at) {
        what.add(", sent by {acts[send].thread} on line {line_number(send)}")
      }
    }

    if mark != "" {
      for index, lock in locks_held(run, at) {
        what.add("{if index == 0 { ", holding" } else { " and" }} {name_of(edit objects, lock)}")
      }
    }

    lines.push("{mark} {line_number(at)} {act.thread} {what} {act.place}")
  }

  lines.push(
    "It {if run.trace.has_failed { "failed" } else { "passed" }} on line {line_number(acts.size)}."
  )
  if at_b is none { lines.push("B had not happened by then.") }
  lines
}

fn gap(run: Replay, a: Key, b: Key) -> Int {
  if run.keys.find(a) is some(x) and run.keys.find(b) is some(y) {
    (x - y).abs()
  } else {
    Int.max_value()
  }
}

// Whether two acts are the same, or their thread did nothing between them.
fn is_beside(run: Replay, one: Int, other: Int) -> Bool {
  acts = run.trace.acts
  acts[one].thread == acts[other].thread
    and acts[min(one, other)..max(one, other)].count(act => act.thread == acts[one].thread) <= 1
}

// The locks that a thread holds as it comes to an act, oldest first.
fn locks_held(run: Replay, at: Int) -> List<Text> {
  var depths = Map<Text, Int>()
  for act in run.trace.acts[..at] {
    if act.thread != run.trace.acts[at].thread { continue }
    if act.action == "lock" { depths.get_or_insert(act.target, 0) += 1 }
    if act.action == "unlock" { depths[act.target] -= 1 }
    depths.retain((_, depth) => depth > 0)
  }

  depths.keys()
}

fn name_of(edit objects: Set<Text>, target: Str) -> Text {
  if target.starts_with("main") or is_declared(target) { return target }
  objects.add(target)
  "object {(objects.position(target) else panic("it was just added")) + 1}"
}
