import ./between_model { interruptions_of }
import ./helpers { Study, study_of }
import ./model { replay }
import ./programs { Trace, log_of, plain_log_of, traces_for }

// Ranks runs that each begin by starting threads 2, 3 and 4. A finding is written as its object
// name, its three places, and its separation.
fn findings(shorts: List<Text>) -> List<Text> {
  study = study_of(shorts.map(short => "1 spawn 2; 1 spawn 3; 1 spawn 4; {short}"))
  rank_interruptions(study.catalog, study.runs).map(found => {
    Interruption { object_name, a, b, c } = found.interruption
    places = [a, b, c].map(site => study.catalog.place(site.place)).join(" ")
    "{object_name} {places}: {found.separation()}"
  })
}

test "B has to race with both of the others, and three writes don't count" {
  (first, second, third) =
    (each("read", "write", "free"), each("read", "write", "free"), each("read", "write", "free"))
  (a, b, c) = ("2 {first} x @ a", "3 {second} x @ b", "2 {third} x @ c")
  is_harmless = (second == "read" and (first == "read" or third == "read"))
    or (first, second, third) == ("write", "write", "write")
  expect findings(["1 new x n; {a}; {c}; {b}; pass", "1 new x n; {a}; {b}; {c}; fail"])
    == if is_harmless { [] } else { ["n a b c: 1"] }
}

fn update(thread: Int) -> Text { "{thread} read x @ get; {thread} write x @ put; " }

test "a lost update counts the same whichever threads lose it, on whichever turn" {
  (victim, intruder, turn) = (each(1..=4), each(1..=4), each(0..3))
  if victim == intruder { return }
  rounds = (update(1) + update(2) + update(3) + update(4)).repeat(turn)
  found = findings([
    "{update(2)}{update(3)}pass",
    "{rounds}{update(victim)}{update(intruder)}pass",
    "2 read x @ get; {update(3)}2 write x @ put; fail",
    "{rounds}{victim} read x @ get; {update(intruder)}{victim} write x @ put; {rounds}fail",
  ])

  expect found == ["an object get put put: 4"]
}

test "an interruption is found if the failure always comes before C" {
  expect findings([
    "2 write x @ a; 2 write x @ c; 3 read x @ b; pass",
    "2 write x @ a; 3 read x @ b; fail",
  ]) == ["an object a b c: 1"]
}

test "the best comes first, and a tie goes in byte order" {
  (start, end) = ("1 new x n; 1 new y N; 2 read x @ 9; 2 read y @ 9", "2 read x @ c; 2 read y @ c")
  (common, rare) = ("3 write x @ z", "3 write x @ 9; 3 write x @ 10; 3 write y @ z")
  expect findings([
    "{start}; {end}; {common}; {rare}; pass",
    "{start}; {common}; {end}; fail",
    "{start}; {common}; {rare}; {end}; fail",
  ]) == ["n 9 z c: 2", "N 9 z c: 1", "n 9 10 c: 1", "n 9 9 c: 1", "n z c 9: 1"]
}

test "an interruption that only comes after the failure isn't a cause" {
  expect findings([
    "{update(2)}{update(3)}pass",
    "2 read x @ get; fail; {update(3)}2 write x @ put",
  ]).is_empty()
}

// A run's number, and the positions of A, B and C in it.
type Shown = (Int, Int, Int, Int?)

data Summary { lines: List<Text>, rows: List<Text>, separation: Int, examples: List<Shown> }

fn summaries(logs: [Text]) -> List<Summary> {
  study = Study(logs)
  rank_interruptions(study.catalog, study.runs).map(found => Summary {
    lines: describe_interruption(study.catalog, found.interruption),
    rows: found.rows.map(row => copy row.label),
    separation: found.separation(),
    examples: [found.failing_example, found.passing_example].map(example => {
      (example.run, example.triple.a, example.triple.b, example.triple.c)
    }),
  })
}

fn model_summaries(traces: [Trace]) -> List<Summary> {
  interruptions_of(traces.map(replay)).map(suspect => Summary {
    lines: suspect.lines(),
    rows: suspect.runs.map(run => run.row()),
    separation: suspect.score(),
    examples: [true, false].map(has_failed => {
      (number, instance) = suspect.shown(has_failed) else panic("it's ranked")
      (number, instance.a, instance.b, instance.c)
    }),
  })
}

test "the interruptions agree with the model" (seed: u64) {
  traces = traces_for(seed, each(false, true))
  expect summaries(traces.map(trace => log_of(trace, seed))) == model_summaries(traces)
}

test "the made-up programs put runs in every row" {
  var seen = Map<(Bool, Text), Int>()
  for seed in 0..100 {
    traces = traces_for(u64(seed), is_busy: true)
    found = model_summaries(traces)
    expect summaries(traces.map(trace => log_of(trace, 0))) == found
    for summary in found {
      for at, row in summary.rows { seen.increment((traces[at].has_failed, row)) }
    }
  }

  expect seen.size == 7 and seen.all((_, count) => count >= 5)
}

// A thread is matched between runs by its NAME, so these leave no thread with a match.
test "interruptions are counted the same when each run has other threads" (seed: u64) {
  var logs = List<Text>(), renamed = List<Text>()
  for number, trace in traces_for(seed, is_busy: true) {
    logs.push(plain_log_of(trace))
    renamed.push(logs[number].replace(" w @", " w{number} @"))
  }

  expect summaries(renamed) == summaries(logs)
}
