// What the runs say about one interruption. Only `weigh_interruption` can make the evidence that a
// report shows.
import ./accesses { Accesses, Ending, Interruption, Triple }
import ./catalog { Catalog, Site }
import ./races { forces_either_way }
import ./runs { Run }

pub table InterruptionRow | label: Str       | has_order: Bool {
  b_between               | "A, B, then C"   | true
  no_c                    | "A, B, and no C" | true
  none_between            | "no B between"   | false
  silent                  | "no evidence"    | false
}

// The accesses of all the runs.
pub type Survey {
  pub readonly catalog: read Catalog,
  pub readonly logs: List<Accesses>,
  usual_sites: Map<(Str, Site), Site?>,
}

pub fn Survey.new(catalog: Catalog, runs: [Run]) -> Survey {
  claim identical(result.catalog, catalog) and result.logs.size == runs.size
  claim every at, run in runs { identical(result.logs[at].run, run) }

  logs = runs.map(run => Accesses(catalog, run))
  var usual_sites = Map<(Str, Site), Site?>()
  for log in logs {
    if log.run.has_failed() { continue }
    for (object_name, site, next) in log.sequels() {
      edit usual = usual_sites.get_or_insert((object_name, site), next)
      if usual != next { usual = none }
    }
  }

  Survey { catalog, logs, usual_sites }
}

// Returns the site that every such access has next, in every passing run, if there's one.
pub fn Survey.usual_site_after(self, object_name: Str, site: Site) -> Site? {
  try @usual_sites.get((object_name, site))
}

// How many runs are in each row.
pub data InterruptionTally {
  b_between: Size = 0,
  no_c: Size = 0,
  none_between: Size = 0,
  silent: Size = 0,
}

pub fn InterruptionTally.of(self, row: InterruptionRow) -> Size {
  match row {
    :b_between => @b_between
    :no_c => @no_c
    :none_between => @none_between
    :silent => @silent
  }
}

// As for an ordering, this counts pairs of a failing and a passing run.
fn separation_of(failing: InterruptionTally, passing: InterruptionTally) -> Int {
  (failing.b_between + failing.no_c) * passing.none_between
    - failing.none_between * (passing.b_between + passing.no_c)
}

// A triple of the run at this position.
pub data Example { run: Size, triple: Triple }

pub type InterruptionEvidence {
  pub readonly interruption: Interruption,
  pub readonly rows: List<InterruptionRow>,  // one for each run
  pub readonly failing: InterruptionTally,
  pub readonly passing: InterruptionTally,
  pub readonly failing_example: Example,
  pub readonly passing_example: Example,
}

pub fn InterruptionEvidence.separation(self) -> Int { separation_of(@failing, @passing) }

// Returns none unless the interruption separates the runs, and some passing run with no B between
// has an unforced triple.
pub fn Survey.weigh_interruption(self, interruption: Interruption) -> InterruptionEvidence? {
  claim if result is some(found) { found.is_true_of(@catalog, @logs) }

  expects_c = @usual_site_after(interruption.object_name, interruption.a) == interruption.c
  rows = @logs.map(log => interruption_row(@catalog, log, interruption, expects_c))
  (failing, passing) = (@tally(rows, true), @tally(rows, false))
  if separation_of(failing, passing) <= 0 { return none }

  passing_example = try @clearest(interruption, rows, :none_between)
  failing_example = @clearest(interruption, rows, :b_between)
    else @clearest(interruption, rows, :no_c)
    else panic("some failing run has the order")
  InterruptionEvidence { interruption, rows, failing, passing, failing_example, passing_example }
}

// What `weigh_interruption` promises.
pub spec fn InterruptionEvidence.is_true_of(self, catalog: Catalog, logs: [Accesses]) -> Bool {
  @rows.size == logs.size
    and is_true_count(@failing, logs, @rows, true)
    and is_true_count(@passing, logs, @rows, false)
    and (@failing.b_between + @failing.no_c) * @passing.none_between
      > @failing.none_between * (@passing.b_between + @passing.no_c)
    and every at, log in logs { is_fair(@rows[at], catalog, log, @interruption) }
    and is_example(@failing_example, catalog, logs, @rows, true)
    and is_example(@passing_example, catalog, logs, @rows, false)
}

spec fn is_true_count(
  counts: InterruptionTally,
  logs: [Accesses],
  rows: [InterruptionRow],
  has_failed: Bool,
) -> Bool {
  rows.size == logs.size and every row: InterruptionRow {
    counts.of(row) == range_list(0, logs.size)
      .count(at => logs[at].run.has_failed() == has_failed and rows[at] == row)
  }
}

// Nothing orders B with A or with C. With no C, the last event of A's thread stands in for it.
pub spec fn is_unforced(catalog: Catalog, run: Run, triple: Triple) -> Bool {
  are_unordered(run, triple.a, triple.b) and match triple.c {
    some(c) => are_unordered(run, triple.b, c)
    none => if run.last_of_thread(catalog, triple.a) returns last {
      are_unordered(run, triple.b, last)
    }
  }
}

spec fn are_unordered(run: Run, one: Size, other: Size) -> Bool {
  order = run.history.order
  max(one, other) < order.event_count()
    and not order.forces(one, other)
    and not order.forces(other, one)
}

spec fn comes_between(triple: Triple) -> Bool {
  if triple.c is some(c) { triple.a < triple.b < c } else { triple.a < triple.b }
}

// A run only counts in an interruption's favor through an unforced triple, or by passing with none.
spec fn is_fair(
  row: InterruptionRow,
  catalog: Catalog,
  log: Accesses,
  interruption: Interruption,
) -> Bool {
  ending: Ending = if row is :no_c { :without_c } else { :with_c }
  match (log.run.has_failed(), row) {
    (true, :b_between | :no_c) => any triple: Triple {
      log.holds(interruption, ending, triple)
        and comes_between(triple)
        and is_unforced(catalog, log.run, triple)
    }
    (false, :none_between) => log.lacks(interruption) or any triple: Triple {
      log.holds(interruption, ending, triple) and is_unforced(catalog, log.run, triple)
    }
    (false, :no_c) => false
    else => true
  }
}

spec fn is_example(
  example: Example,
  catalog: Catalog,
  logs: [Accesses],
  rows: [InterruptionRow],
  has_failed: Bool,
) -> Bool {
  logs.get(example.run) is some(log)
    and rows.get(example.run) is some(row)
    and log.run.has_failed() == has_failed
    and (if has_failed { row is :b_between | :no_c } else { row is :none_between })
    and comes_between(example.triple) == has_failed
    and is_unforced(catalog, log.run, example.triple)
}

fn Survey.tally(self, rows: [InterruptionRow], has_failed: Bool) -> InterruptionTally {
  require rows.size == @logs.size
  claim is_true_count(result, @logs, rows, has_failed)

  var counts = InterruptionTally {}
  for at, log in @logs {
    if log.run.has_failed() != has_failed { continue }
    match rows[at] {
      :b_between => counts.b_between += 1
      :no_c => counts.no_c += 1
      :none_between => counts.none_between += 1
      :silent => counts.silent += 1
    }
  }

  counts
}

// A failing run can only be blamed for lacking C if the passing runs lead us to expect one.
fn interruption_row(
  catalog: Catalog,
  log: Accesses,
  interruption: Interruption,
  expects_c: Bool,
) -> InterruptionRow {
  claim is_fair(result, catalog, log, interruption)

  run = log.run
  is_interrupted = log.has_triple(interruption, :with_c, triple => triple.has_b_between())
  if not run.has_failed() {
    if is_interrupted { return :b_between }
    if log.has_triple(interruption, :with_c, triple => not is_triple_forced(catalog, run, triple)) {
      return :none_between
    }

    return if log.has_any_triple(interruption) { :silent } else { :none_between }
  }

  if is_interrupted
      and log.has_triple(interruption, :with_c, triple => is_race(catalog, run, triple)) {
    return :b_between
  }

  is_cut_short =
    expects_c and log.has_triple(interruption, :without_c, triple => triple.has_b_between())
  if is_cut_short
      and log.has_triple(interruption, :without_c, triple => is_race(catalog, run, triple)) {
    return :no_c
  }

  if is_interrupted or is_cut_short { :silent } else { :none_between }
}

fn is_race(catalog: Catalog, run: Run, triple: Triple) -> Bool {
  triple.has_b_between() and not is_triple_forced(catalog, run, triple)
}

fn is_triple_forced(catalog: Catalog, run: Run, triple: Triple) -> Bool {
  claim result == not is_unforced(catalog, run, triple)

  end = triple.c else run.last_of_thread(catalog, triple.a)
  forces_either_way(run, triple.a, triple.b) or forces_either_way(run, triple.b, end)
}

// Of the runs that are in this row and favor the interruption, returns the unforced triple that has
// the least to distract from it.
fn Survey.clearest(
  self,
  interruption: Interruption,
  rows: [InterruptionRow],
  row: InterruptionRow,
) -> Example? {
  require rows.size == @logs.size, row is not :silent
  claim if result is some(example) { is_example(example, @catalog, @logs, rows, row.has_order) }

  ending: Ending = if row is :no_c { :without_c } else { :with_c }
  var best: Example? = none
  for at, log in @logs {
    if rows[at] != row or log.run.has_failed() != row.has_order { continue }
    _ = log.has_triple(interruption, ending, triple => {
      example = Example { run: at, triple }
      if triple.has_b_between() == row.has_order
          and (best is not some(leader) or example.standing() < leader.standing())
          and not is_triple_forced(@catalog, log.run, triple) {
        best = example
      }

      false
    })
  }

  best
}

// The lower is shown. Runs are in order of name.
fn Example.standing(self) -> (Int, Size, Size, Size) {
  (@triple.span(), @run, @triple.a, @triple.b)
}
