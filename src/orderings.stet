// What the runs say about one ordering. Only `weigh_ordering` can make the evidence that a report
// shows.
import ./catalog { Catalog, Operation }
import ./races { forces_either_way }
import ./runs { Run }

// A run has this ordering if `first` happens in it with no earlier `second`.
pub data Ordering { first: Operation, second: Operation }

// What a run can say about an ordering. A report calls `first` A, and `second` B.
pub table OrderingRow | label: Str    | has_order: Bool {
  in_order            | "A, then B"   | true
  first_alone         | "A, and no B" | true
  reversed            | "B, then A"   | false
  second_alone        | "B, and no A" | false
  silent              | "no evidence" | false
}

// How many runs are in each row.
pub data OrderingTally {
  in_order: Size = 0,
  first_alone: Size = 0,
  reversed: Size = 0,
  second_alone: Size = 0,
  silent: Size = 0,
}

pub fn OrderingTally.of(self, row: OrderingRow) -> Size {
  match row {
    :in_order => @in_order
    :first_alone => @first_alone
    :reversed => @reversed
    :second_alone => @second_alone
    :silent => @silent
  }
}

pub fn OrderingTally.with_ordering(self) -> Int { @in_order + @first_alone }

pub fn OrderingTally.with_opposite(self) -> Int { @reversed + @second_alone }

pub fn OrderingTally.total(self) -> Int { @with_ordering() + @with_opposite() + @silent }

pub type OrderingEvidence {
  pub readonly ordering: Ordering,
  pub readonly failing: OrderingTally,
  pub readonly passing: OrderingTally,
  pub readonly forced: Size,  // the runs that have both events and force them, either way
}

// Of all the ways to pair a failing run with a passing one, this is how many the ordering tells
// apart rightly, less how many it tells apart wrongly. A silent run is in neither, so an ordering
// that few runs speak of can't score well.
pub fn OrderingEvidence.separation(self) -> Int {
  @failing.with_ordering() * @passing.with_opposite()
    - @failing.with_opposite() * @passing.with_ordering()
}

// Returns none unless some passing run shows that the two operations can race.
pub fn weigh_ordering(catalog: Catalog, runs: [Run], ordering: Ordering) -> OrderingEvidence? {
  claim (result is not none) == runs.any(run => shows_race(run, ordering))
  claim if result is some(evidence) {
    evidence.ordering == ordering and evidence.is_true_of(catalog, runs)
  }

  // No run is dropped or counted twice.
  claim if result is some(evidence) {
    evidence.failing.total() == runs.count(run => run.has_failed())
      and evidence.passing.total() == runs.count(run => not run.has_failed())
  }

  passing = tally(catalog, runs, ordering, false)
  if passing.reversed == 0 { return none }
  OrderingEvidence {
    ordering,
    failing: tally(catalog, runs, ordering, true),
    passing,
    forced: runs.count(run => is_pair_forced(run, ordering)),
  }
}

// What `weigh_ordering` promises, for its callers to pass on.
pub spec fn OrderingEvidence.is_true_of(self, catalog: Catalog, runs: [Run]) -> Bool {
  runs.any(run => shows_race(run, @ordering))
    and is_true_count(@failing, catalog, runs, @ordering, true)
    and is_true_count(@passing, catalog, runs, @ordering, false)
    and @forced == runs.count(run => orders_pair(run, @ordering))
    and every run in runs {
      if ordering_row(catalog, run, @ordering) returns seen { is_fair(seen, run, @ordering) }
    }
}

// A passing run has second and then first, on one object, and nothing forces that.
spec fn shows_race(run: Run, ordering: Ordering) -> Bool {
  not run.has_failed() and turns_of(run, ordering) == :reversed and not orders_pair(run, ordering)
}

// How the two events come in the log, if the run has both on one object.
spec fn turns_of(run: Run, ordering: Ordering) -> OrderingRow? {
  if run.touch_different_objects(ordering.first.series, ordering.second.series) { return none }
  a = try run.event_of(ordering.first)
  b = try run.event_of(ordering.second)
  if a < b { :in_order } else { :reversed }
}

// Whether this raises the ordering's separation, coming from this run.
spec fn is_in_favor(seen: OrderingRow, run: Run) -> Bool {
  if run.has_failed() {
    seen is :in_order | :first_alone
  } else {
    seen is :reversed | :second_alone
  }
}

// A forced order never counts in an ordering's favor. Otherwise a run with both events on one
// object counts as its log has them, and no other run is said to have both.
spec fn is_fair(seen: OrderingRow, run: Run, ordering: Ordering) -> Bool {
  is_forced = orders_pair(run, ordering)
  not (is_forced and is_in_favor(seen, run)) and match turns_of(run, ordering) {
    some(turns) => seen == if is_forced and is_in_favor(turns, run) { :silent } else { turns }
    none => seen is not :in_order | :reversed
  }
}

fn tally(catalog: Catalog, runs: [Run], ordering: Ordering, has_failed: Bool) -> OrderingTally {
  claim result.total() == runs.count(run => run.has_failed() == has_failed)
  claim is_true_count(result, catalog, runs, ordering, has_failed)

  var counts = OrderingTally {}
  for run in runs {
    if run.has_failed() != has_failed { continue }
    match ordering_row(catalog, run, ordering) {
      :in_order => counts.in_order += 1
      :first_alone => counts.first_alone += 1
      :reversed => counts.reversed += 1
      :second_alone => counts.second_alone += 1
      :silent => counts.silent += 1
    }
  }

  counts
}

spec fn is_true_count(
  counts: OrderingTally,
  catalog: Catalog,
  runs: [Run],
  ordering: Ordering,
  has_failed: Bool,
) -> Bool {
  every seen: OrderingRow {
    counts.of(seen) == runs.count(
      run => run.has_failed() == has_failed and ordering_row(catalog, run, ordering) == seen
    )
  }
}

// Whether the run has both events, and forces one of them to come before the other.
pub spec fn orders_pair(run: Run, ordering: Ordering) -> Bool {
  order = run.history.order
  run.event_of(ordering.first) is some(a)
    and run.event_of(ordering.second) is some(b)
    and max(a, b) < order.event_count()
    and (order.forces(a, b) or order.forces(b, a))
}

fn is_pair_forced(run: Run, ordering: Ordering) -> Bool {
  claim result == orders_pair(run, ordering)

  first = run.event_of(ordering.first) else return false
  second = run.event_of(ordering.second) else return false
  forces_either_way(run, first, second)
}

// Judges one run. For speed, the search judges them again in its own ways, and the lanes in
// sweep.stet and the grids in screen.stet must agree with this on when a run gives no evidence. If
// they don't, a better ordering can be missed, and no claim would notice. So change all three
// together:
//
//   The run                       Lanes                  Grids
//   has neither event             cast no vote           both are `absent`, so neither is earlier
//   touches different objects     `lanes_of` skips it    `may_reach` lets the pair through
//   counted an object otherwise   `lanes_of` skips it    `fits_a_grid` refuses the series
//   failed, and is blameless      `Lane.vote`            count it, which only raises the bound
//   forces the order it favors    `discount_forced`      count it, which only raises the bound
//
// sweep.tests compares the lanes with this function, and screen.tests the grids with the lanes.
pub fn ordering_row(catalog: Catalog, run: Run, ordering: Ordering) -> OrderingRow {
  claim is_fair(result, run, ordering)

  if run.touch_different_objects(ordering.first.series, ordering.second.series) { return :silent }
  match (run.event_of(ordering.first), run.event_of(ordering.second)) {
    (some(first), some(second)) => {
      // A forced order may count against the ordering, but never for it.
      if (first < second) == run.has_failed() and forces_either_way(run, first, second) {
        return :silent
      }

      if first < second { :in_order } else { :reversed }
    }
    (some(first), none) => {
      missing = catalog.series(ordering.second.series)
      if run.counts_differently(missing, run.object_of(ordering.first.series)) { return :silent }
      frontier = run.frontier(catalog, missing.thread)
      if is_blameless(run, first, frontier) { :silent } else { :first_alone }
    }
    (none, some(_)) => {
      missing = catalog.series(ordering.first.series)
      if run.counts_differently(missing, run.object_of(ordering.second.series)) { return :silent }
      :second_alone
    }
    (none, none) => :silent
  }
}

// An event can't be blamed for getting ahead of a thread that was forced to wait for it. In a
// passing run it still counts, since there it can only weaken the case.
pub fn is_blameless(run: Run, event: Size, other_frontier: Size?) -> Bool {
  run.has_failed() and other_frontier is some(last) and run.history.order.forces(event, last)
}
