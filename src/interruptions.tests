import ./helpers { study_of }

// Thread 2 reads x and then writes it, and thread 3 writes it too.
const a = "2 read x @ a"
const b = "3 write x @ b"
const c = "2 write x @ c"
const to_3 = "2 send q; 3 recv q"
const to_2 = "3 send q; 2 recv q"

const good = "{a}; {c}; {b}; pass"
const bad = "{a}; {b}; {c}; fail"

// The examples' events are counted from 0, after the spawns.
data Weighed { rows: List<InterruptionRow>, separation: Int, failing: Text, passing: Text }

fn weighed(shorts: List<Text>) -> Weighed? {
  study = study_of(shorts.map(short => "1 spawn 2; 1 spawn 3; {short}"))
  var known = copy study.catalog
  found = try Survey(study.catalog, study.runs).weigh_interruption(Interruption {
    object_name: "an object",
    a: Site { action: :read, place: known.place_id("a") },
    b: Site { action: :write, place: known.place_id("b") },
    c: Site { action: :write, place: known.place_id("c") },
  })

  Weighed {
    rows: found.rows,
    separation: found.separation(),
    failing: brief(found.failing_example),
    passing: brief(found.passing_example),
  }
}

fn brief(example: Example) -> Text {
  triple = example.triple
  last: Text = if triple.c is some(event) { " {event - 2}" } else { "" }
  "run {example.run}: {triple.a - 2} {triple.b - 2}{last}"
}

// The row of the last run. The others keep the interruption ranked.
fn row_of(short: Str, others: List<Text> = []) -> InterruptionRow? {
  (try weighed(List.filled(3, good) + List.filled(3, bad) + others + ["{short}"])).rows.last()
}

test "a failing run needs an unforced B between" {
  expect row_of(bad) == :b_between
  expect row_of("{a}; {to_3}; {b}; {c}; fail") == :silent
  expect row_of("{a}; {b}; {to_2}; {c}; fail") == :silent
  expect row_of("{a}; {b}; {to_2}; {b}; {c}; fail") == :b_between
  expect row_of("{a}; {c}; {to_3}; {b}; fail") == :none_between
  expect row_of("fail") == :none_between
}

test "a passing run's forced triples only count against" {
  expect row_of("{a}; {to_3}; {b}; {c}; pass") == :b_between
  expect row_of("{a}; {c}; {to_3}; {b}; pass") == :silent
  expect row_of("{b}; {to_2}; {a}; {c}; pass") == :silent
  expect row_of("{b}; {a}; {to_2}; {c}; pass") == :silent
  expect row_of("{b}; {to_2}; {a}; {c}; {b}; pass") == :none_between
  expect row_of("{a}; {c}; pass") == :none_between
}

test "with no C, the last event of A's thread stands in for it" {
  expect row_of("{a}; {b}; fail") == :no_c
  expect row_of("{a}; {b}; {to_3}; fail") == :no_c
  expect row_of("{a}; {b}; {to_2}; fail") == :silent
  expect row_of("{a}; {to_3}; {b}; fail") == :silent
  expect row_of("{a}; {b}; {to_2}; {c}; {a}; {b}; fail") == :no_c
  expect row_of("{b}; {a}; fail") == :none_between
  expect row_of("{a}; {b}; 2 read x; fail") == :none_between
  expect row_of("{a}; {b}; fail; {c}") == :no_c
}

test "C is only missed if every passing run always has it next, even on an object that isn't shared" {
  other = each("{a}", "{a}; 2 read x", "{a}; {c}; 1 read y @ a")
  expect row_of("{a}; {each(b, "{to_3}; {b}")}; fail", ["{other}; pass"]) == :none_between
  expect row_of("{a}; {b}; fail", ["{other}; fail", "1 new y n; 1 read y @ a; pass"]) == :no_c
}

test "it has to separate the runs, and some passing run has to show the race" {
  expect weighed([good, good, "{a}; {b}; {c}; pass", bad, bad, "fail"])?.separation == 3
  expect weighed([good, "{a}; {b}; {c}; pass", bad, "fail"]) is none
  expect weighed(["{a}; {c}; pass", "{a}; {c}; {to_3}; {b}; pass", bad]) is none
}

test "the examples span the least, and then come first" {
  found = try weighed([
    "{a}; {c}; 1 read y; {b}; pass",
    "{b}; {a}; {c}; {b}; {a}; {c}; pass",
    good,
    "{a}; {b}; fail",
    "{a}; 1 read y; {b}; {b}; {c}; {a}; {b}; {b}; {c}; {a}; {b}; {b}; {c}; fail",
    "{a}; {b}; {b}; {c}; fail",
  ])

  expect (found.passing, found.failing) == ("run 1: 1 0 2", "run 4: 5 6 8")
  expect weighed([good, "{a}; 1 read y; {b}; fail", "{a}; {b}; fail"])?.failing == "run 2: 0 1"
}

test "a forced triple is no example, however close" {
  apart = "1 read y; 1 read y; 1 read y"
  found = try weighed([
    "{b}; {to_2}; {a}; {c}; {apart}; {b}; pass",
    "{a}; {b}; {to_2}; {c}; {a}; {apart}; {b}; {c}; fail",
  ])

  expect (found.passing, found.failing) == ("run 0: 3 8 4", "run 1: 5 9 10")
}
