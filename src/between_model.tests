// A slow model of interruptions, written from their rules. It tries every three acts of every run,
// and uses nothing of the tool's.
import ./model { Replay }
import ./programs { Act, is_declared }

// `parts` has the action and the place of A, B and C.
pub data Pattern { name: Text, parts: List<(Text, Text)> }

// Positions in one run.
pub data Instance { a: Int, b: Int, c: Int?, is_forced: Bool }

fn is_access(act: Act) -> Bool { act.action is "read" | "write" | "free" }

fn name_of(object: Str) -> Text {
  if not is_declared(object) {
    "an object"
  } else if object.starts_with("box") {
    "box"
  } else {
    "pipe"
  }
}

fn part_of(act: Act) -> (Text, Text) { (act.action, act.place) }

fn next_access(acts: [Act], a: Int) -> Int? {
  for at in a + 1..acts.size {
    act = acts[at]
    if is_access(act) and (act.thread, act.target) == (acts[a].thread, acts[a].target) { return at }
  }

  none
}

fn is_ordered(run: Replay, one: Int, other: Int) -> Bool {
  run.pasts[one].has(other) or run.pasts[other].has(one)
}

// Every access, with its thread's next one if any, and each access of that object by another
// thread.
fn instances(run: Replay) -> List<Instance> {
  acts = run.trace.acts
  var found = List<Instance>()
  for a, first in acts {
    c = next_access(acts, a)
    end = c else acts.find_last_where(act => act.thread == first.thread) else panic("it did A")
    for b, other in acts {
      if is_access(first)
          and is_access(other)
          and other.target == first.target
          and other.thread != first.thread {
        found.push(Instance {
          a,
          b,
          c,
          is_forced: is_ordered(run, b, a) or is_ordered(run, b, end),
        })
      }
    }
  }

  found
}

fn patterns_in(run: Replay) -> List<Pattern> {
  acts = run.trace.acts
  instances(run).filter_map(instance => {
    three = [instance.a, instance.b, try instance.c].map(at => acts[at])
    actions = three.map(act => act.action).join(" ")
    if actions.contains("read read") or actions == "write write write" { return none }
    Pattern { name: name_of(three[0].target), parts: three.map(part_of) }
  })
}

// What one run has of a pattern: its triples, and each A and then B that had no C, if those count.
pub data Sightings { has_failed: Bool, triples: List<Instance>, unfinished: List<Instance> }

fn is_between(instance: Instance) -> Bool { instance.c is some(c) and instance.a < instance.b < c }

pub fn Sightings.row(self) -> Text {
  between = @triples.filter(is_between)
  if @has_failed {
    if between.any(triple => not triple.is_forced) { return "A, B, then C" }
    if @unfinished.any(pair => not pair.is_forced) { return "A, B, and no C" }
    if between.size + @unfinished.size > 0 { return "no evidence" }
  } else {
    if between.size > 0 { return "A, B, then C" }
    if @triples.size > 0 and @triples.all(triple => triple.is_forced) { return "no evidence" }
  }

  "no B between"
}

fn is_a(act: Act, pattern: Pattern) -> Bool {
  part_of(act) == pattern.parts[0] and name_of(act.target) == pattern.name
}

fn always_has_c(runs: [Replay], pattern: Pattern) -> Bool {
  every run in runs {
    run.trace.has_failed or every a, act in run.trace.acts {
      not is_a(act, pattern)
        or (next_access(run.trace.acts, a) is some(c)
          and part_of(run.trace.acts[c]) == pattern.parts[2])
    }
  }
}

pub data Suspect { pattern: Pattern, runs: List<Sightings> }

fn suspect_of(runs: [Replay], pattern: Pattern) -> Suspect {
  expects_c = always_has_c(runs, pattern)
  Suspect {
    pattern,
    runs: runs.map(run => {
      acts = run.trace.acts
      alike = instances(run).filter(instance => {
        is_a(acts[instance.a], pattern) and part_of(acts[instance.b]) == pattern.parts[1]
      })

      Sightings {
        has_failed: run.trace.has_failed,
        triples: alike.filter(
          instance => instance.c is some(c) and part_of(acts[c]) == pattern.parts[2]
        ),
        unfinished: alike.filter(
          instance => expects_c and instance.c is none and instance.a < instance.b
        ),
      }
    }),
  }
}

// Takes every pair of a failing and a passing run.
pub fn Suspect.score(self) -> Int {
  var total = 0
  for failing in @runs.filter(run => run.has_failed) {
    for passing in @runs.filter(run => not run.has_failed) {
      if failing.row().starts_with("A") and passing.row() == "no B between" { total += 1 }
      if failing.row() == "no B between" and passing.row().starts_with("A") { total -= 1 }
    }
  }

  total
}

pub fn Suspect.lines(self) -> List<Text> {
  [a, b, c] = @pattern.parts else panic("there are three")
  [
    "A: a thread {a.0}s {@pattern.name} at {a.1}",
    "B: another thread {b.0}s it at {b.1}",
    "C: A's thread {c.0}s it at {c.1}",
  ]
}

// Returns the number of the run that a timeline shows, and its A, B and C.
pub fn Suspect.shown(self, has_failed: Bool) -> (Int, Instance)? {
  has_whole = @runs.any(run => run.has_failed and run.row() == "A, B, then C")
  var choices = List<(Int, Instance)>()
  for number, run in @runs {
    if run.has_failed != has_failed { continue }
    offered: List<Instance> = match (has_failed, run.row()) {
      (true, "A, B, then C") => run.triples.filter(is_between)
      (true, "A, B, and no C") if not has_whole => run.unfinished
      (false, "no B between") => run.triples
      else => []
    }

    choices += offered
      .filter(instance => not instance.is_forced)
      .map(instance => (number, instance))
  }

  choices
    .sorted_by(((number, instance)) => {
      acts = [instance.a, instance.b, instance.c else instance.a].sorted()
      (acts[2] - acts[0], number, instance.a, instance.b)
    })
    .first()
}

pub fn interruptions_of(runs: [Replay]) -> List<Suspect> {
  Set.of(runs.flat_map(patterns_in))
    .map(pattern => suspect_of(runs, pattern))
    .filter(suspect => suspect.score() > 0 and suspect.shown(false) is not none)
    .sorted_by(suspect => (-suspect.score(), suspect.lines().join("\n")))
}
