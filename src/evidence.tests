import ./helpers { Study, study_of }

// In this run, event 2 is the writer's write and event 3 is the reader's read.
const start = "1 spawn 2 reader; 1 spawn 3 writer"
const good = "{start}; 3 write x; 2 read x; pass"

fn read_before_write(study: Study) -> Ordering {
  events = study.runs[0].history.events
  Ordering {
    first: Operation { series: events[3].series, index: 0 },
    second: Operation { series: events[2].series, index: 0 },
  }
}

fn observed(short: Str) -> Observation {
  study = study_of([good, short])
  observe(study.catalog, study.runs[1], read_before_write(study))
}

fn weighed(shorts: List<Text>) -> Evidence? {
  study = study_of(shorts)
  weigh(study.catalog, study.runs, read_before_write(study))
}

test "what a run can say about an ordering" {
  expect observed("{start}; 2 read x; 3 write x; fail") == :in_order
  expect observed("{start}; 2 read x; fail") == :first_alone
  expect observed("{start}; 3 write x; 2 read x; fail") == :reversed
  expect observed("{start}; 3 write x; fail") == :second_alone
  expect observed("{start}; fail; 2 read x; 3 write x") == :silent
  expect observed("{start}; 2 read x; 3 write y; fail") == :silent
}

test "an event isn't missing if its thread counted the object as another nth" {
  study = study_of([
    "{start}; 3 write y; 2 read z; 3 write x; 2 read x; pass",
    each(
      "{start}; 2 read z; 3 write x; 2 read x",
      "{start}; 2 read z; 2 read x; 3 write x",
      "{start}; 3 write y; 3 write x; 2 read x",
      "{start}; 2 read x; 3 write y; 3 write x",
    ) + each("; pass", "; fail"),
    "{start}; 2 read z; 2 read x; 3 write x @ elsewhere; 3 read x; 1 write x; fail; 3 write x",
  ])

  events = study.runs[0].history.events
  ordering = Ordering {
    first: Operation { series: events[5].series, index: 0 },
    second: Operation { series: events[4].series, index: 0 },
  }

  expect observe(study.catalog, study.runs[1], ordering) == :silent
  expect observe(study.catalog, study.runs[2], ordering) == :first_alone
}

test "an event isn't blamed for getting ahead of a thread that had to wait for it" {
  expect observed("{start}; 2 read x; 2 send q; 3 recv q; fail") == :silent
  expect observed("1 spawn 2 reader; 2 read x; 1 join 2; fail") == :silent
  expect observed("1 spawn 2 reader; 2 read x; fail") == :first_alone
  expect observed("{start}; 2 read x; 2 send q; 3 recv q; pass") == :first_alone
}

test "runs are counted by their verdicts" {
  bad = "{start}; 2 read x; 3 write x"
  evidence = weighed([good, good, "{bad}; pass", "{bad}; fail", "{start}; 2 read x; fail", "fail"])
    else panic("the pair is free")
  expect evidence.failing == Tally { in_order: 1, first_alone: 1, silent: 1 }
  expect evidence.passing == Tally { in_order: 1, reversed: 2 }
  expect evidence.separation() == 4
}

test "a pair that's forced in any run has no evidence" {
  forced =
    each("2 read x; 2 send q; 3 recv q; 3 write x", "3 write x; 3 send q; 2 recv q; 2 read x")
  expect weighed([good, "{start}; 2 read x; fail", "{start}; {forced}; {each("pass", "fail")}"])
    is none
}
