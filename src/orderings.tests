import ./helpers { Study, study_of }

// In this run, event 2 is the writer's write and event 3 is the reader's read.
const start = "1 spawn 2 reader; 1 spawn 3 writer"
const good = "{start}; 3 write x; 2 read x; pass"

fn read_before_write(study: Study) -> Ordering {
  events = study.runs[0].history.events
  Ordering {
    first: Operation { series: events[3].series, index: 0 },
    second: Operation { series: events[2].series, index: 0 },
  }
}

fn observed(short: Str) -> OrderingRow {
  study = study_of([good, short])
  ordering_row(study.catalog, study.runs[1], read_before_write(study))
}

fn weighed(shorts: List<Text>) -> OrderingEvidence? {
  study = study_of(shorts)
  weigh_ordering(study.catalog, study.runs, read_before_write(study))
}

test "what a run can say about an ordering" {
  expect observed("{start}; 2 read x; 3 write x; fail") == :in_order
  expect observed("{start}; 2 read x; fail") == :first_alone
  expect observed("{start}; 3 write x; 2 read x; fail") == :reversed
  expect observed("{start}; 3 write x; fail") == :second_alone
  expect observed("{start}; fail; 2 read x; 3 write x") == :silent
  expect observed("{start}; 2 read x; 3 write y; fail") == :silent
}

test "an event isn't missing if its thread counted the object as another nth" {
  study = study_of([
    "{start}; 3 write y; 2 read z; 3 write x; 2 read x; pass",
    each(
      "{start}; 2 read z; 3 write x; 2 read x",
      "{start}; 2 read z; 2 read x; 3 write x",
      "{start}; 3 write y; 3 write x; 2 read x",
      "{start}; 2 read x; 3 write y; 3 write x",
    ) + each("; pass", "; fail"),
    "{start}; 2 read z; 2 read x; 3 write x @ elsewhere; 3 read x; 1 write x; fail; 3 write x",
  ])

  events = study.runs[0].history.events
  ordering = Ordering {
    first: Operation { series: events[5].series, index: 0 },
    second: Operation { series: events[4].series, index: 0 },
  }

  expect ordering_row(study.catalog, study.runs[1], ordering) == :silent
  expect ordering_row(study.catalog, study.runs[2], ordering) == :first_alone
}

test "an event isn't blamed for getting ahead of a thread that had to wait for it" {
  expect observed("{start}; 2 read x; 2 send q; 3 recv q; fail") == :silent
  expect observed("1 spawn 2 reader; 2 read x; 1 join 2; fail") == :silent
  expect observed("1 spawn 2 reader; 2 read x; fail") == :first_alone
  expect observed("{start}; 2 read x; 2 send q; 3 recv q; pass") == :first_alone
}

test "runs are counted by their verdicts" {
  bad = "{start}; 2 read x; 3 write x"
  evidence = weighed([good, good, "{bad}; pass", "{bad}; fail", "{start}; 2 read x; fail", "fail"])
    else panic("the pair is free")
  expect evidence.failing == OrderingTally { in_order: 1, first_alone: 1, silent: 1 }
  expect evidence.passing == OrderingTally { in_order: 1, reversed: 2 }
  expect evidence.separation() == 4
}

const read_is_forced_first = "{start}; 2 read x; 2 send q; 3 recv q; 3 write x"
const write_is_forced_first = "{start}; 3 write x; 3 send q; 2 recv q; 2 read x"

test "a forced order counts against an ordering, and never for it" {
  expect observed("{read_is_forced_first}; fail") == :silent
  expect observed("{write_is_forced_first}; pass") == :silent
  expect observed("{read_is_forced_first}; pass") == :in_order
  expect observed("{write_is_forced_first}; fail") == :reversed
}

test "a run that forces the pair is counted, whichever way and on whichever objects" {
  forced = each(
    read_is_forced_first,
    write_is_forced_first,
    write_is_forced_first.replace("write x", "write y"),
  )

  expect weighed([good, "{start}; 2 read x; fail", "{forced}; {each("pass", "fail")}"])?.forced == 1
}

test "a pair that no passing run reverses unforced has no evidence" {
  reversed = "{start}; 3 write x; 2 read x; fail"
  expect weighed([reversed, "{write_is_forced_first}; pass", "{start}; 3 write x; pass"]) is none
}
