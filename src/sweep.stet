// Scores all the orderings between two series together. Two loops of n steps have n² orderings, and
// asking every run about each would take far too long. But a series' events are in order, so one
// number, how many of them came first, says what a run thinks of them all. The score can only
// change at those numbers, so nothing between them is visited.
//
// A lane has to vote just as `ordering_row` would judge its run. The comment there lists the cases.
import ./catalog { Catalog, Operation, Series, SeriesId }
import ./orderings { Ordering, is_blameless }
import ./runs { Run, no_events }

// A series' tracks in the runs that have it, in order. Each is read once for every rival series,
// and looking it up in each run every time was most of the work.
pub data Column { series: SeriesId, cells: List<Cell> }
pub data Cell { run: Size, object: Size?, events: [Size] }

// Returns the column of each series, in order of id.
pub fn columns_of(catalog: Catalog, runs: [Run]) -> List<Column> {
  var columns = catalog.series_ids().map(series => Column { series, cells: [] })
  for index, run in runs {
    for series, track in run.history.tracks {
      columns[Int(series)].cells.push(Cell {
        run: index,
        object: track.object,
        events: track.events,
      })
    }
  }

  columns
}

// One run's events of the two series.
type Lane {
  run: read Run,
  firsts: [Size],
  seconds: [Size],
  second_frontier: Size? = none,  // only needed if the run failed, and has firsts
  // These count seconds, and only go up from one first to the next.
  awaited: Size = 0,              // those that are forced to come before the current first
  overtaken: Size = 0,            // those that did come before it
  unblocked: Size = 0,            // those that aren't forced to come after it
}

// The runs' votes on one first at a time, against each second. The firsts have to be taken in
// order.
type Poll {
  lanes: List<Lane>,
  // The runs that have no more firsts, by their number of seconds. Each has the opposite order for
  // just those seconds, so they vote together, and a long run's firsts don't cost a visit to every
  // short run.
  ended: Map<Size, Counts> = Map(),
  changes: Changes = Changes {},
}

// The seconds that could be proposed with one first. Below `low` no failing run has the ordering,
// and from `high` on no passing run reverses it.
data Window { low: Int, high: Int }

// Counts of runs, in the same terms as an OrderingTally, and of the passing ones that have the
// second and then the first, unforced.
data Counts {
  failing_with: Int = 0,
  failing_opposite: Int = 0,
  passing_with: Int = 0,
  passing_opposite: Int = 0,
  racing: Int = 0,
}

// A separation that's worth reporting.
pub type Score = Int where it >= 1

// Proposes the orderings that some passing run reverses without forcing them, and whose separation
// is at least `floor`. Each call of `propose` returns the floor from then on. Where one first
// scores the same against several seconds in a row, only the earliest is proposed, since a tie goes
// to the fewest repeats.
pub fn sweep(
  catalog: Catalog,
  runs: [Run],
  first: Column,
  second: Column,
  floor: Score,
  propose: fn(Ordering, Score) -> Score,
) {
  var poll = Poll { lanes: lanes_of(catalog, runs, first, second) }, least = floor
  for index in 0..poll.shared_firsts() {
    poll.retire_lanes(index)
    window = poll.advance(index) else continue
    poll.collect_votes(index, window)

    // Finding what's forced costs more than all the rest, and few firsts score well enough to ask.
    // It can only lower a score.
    if poll.best_separation() < least { continue }
    poll.discount_forced(index)
    poll.for_each_new_score((second_index, separation) => {
      if separation < least { return }
      ordering = Ordering {
        first: Operation { series: first.series, index },
        second: Operation { series: second.series, index: second_index },
      }

      least = propose(ordering, separation)
    })
  }
}

// A first can only be proposed if both a failing and a passing run have it.
fn Poll.shared_firsts(self) -> Size { min(most_firsts(@lanes, true), most_firsts(@lanes, false)) }

fn most_firsts(lanes: [Lane], has_failed: Bool) -> Size {
  var most: Size = 0
  for lane in lanes {
    if lane.run.has_failed() == has_failed { most = max(most, lane.firsts.size) }
  }

  most
}

// Moves the runs that lack this first from `lanes` to `ended`.
fn Poll.retire_lanes(edit self, index: Size) {
  @lanes.retain(lane => {
    if index < lane.firsts.size { return true }
    edit counts = @ended.get_or_insert(lane.seconds.size, Counts {})
    if lane.run.has_failed() { counts.failing_opposite += 1 } else { counts.passing_opposite += 1 }
    false
  })
}

// Moves each lane on to this first, and returns its window, unless that's empty.
fn Poll.advance(edit self, index: Size) -> Window? {
  var low = Int.max_value(), high = 0
  for edit lane in @lanes {
    lane.advance(index)
    if lane.run.has_failed() {
      low = min(low, lane.overtaken)
    } else {
      high = max(high, lane.overtaken)
    }
  }

  if low < high { Window { low, high } } else { none }
}

// Counts the runs for and against each second in the window, forced or not.
fn Poll.collect_votes(edit self, index: Size, window: Window) {
  @changes.reset(window)
  for lane in @lanes { lane.vote(index, edit @changes) }

  // `low` never goes down, so the runs that are dropped here have nothing more to say.
  @ended.retain((seconds, _) => seconds > window.low)
  for seconds, counts in @ended {
    @changes.add(0, counts)
    @changes.add(seconds, counts.negated())
  }
}

fn Poll.best_separation(edit self) -> Int {
  var best = 0
  @changes.for_each((_, counts) => { best = max(best, counts.separation()) })
  best
}

fn Poll.discount_forced(edit self, index: Size) {
  for edit lane in @lanes { lane.discount_forced(index, edit @changes) }
}

// Visits each second whose score differs from the one before. It's 0 if no passing run shows a
// race.
fn Poll.for_each_new_score(edit self, visit: fn(Int, Int)) {
  var previous = 0
  @changes.for_each((second, counts) => {
    separation = if counts.racing > 0 { counts.separation() } else { 0 }
    if separation != previous { visit(second, separation) }
    previous = separation
  })
}

// Returns a lane for each run that has either series, unless the two touch different objects there,
// or it only lacks the other because it counted their object differently.
fn lanes_of(catalog: Catalog, runs: [Run], first: Column, second: Column) -> List<Lane> {
  (first_series, second_series) = (catalog.series(first.series), catalog.series(second.series))
  var lanes = List<Lane>(), others = second.cells[..]
  for cell in first.cells {
    while others.first() is some(other) and other.run < cell.run {
      if lane_without(first_series, runs, other) is some(lane) { lanes.push(lane) }
      others = others[1..]
    }

    run = runs[cell.run]
    var seconds = no_events
    if others.first() is some(other) and other.run == cell.run {
      others = others[1..]
      if other.object != cell.object { continue }
      seconds = other.events
    } else if run.counts_differently(second_series, cell.object) {
      continue
    }

    second_frontier = if run.has_failed() {
      run.frontier(catalog, second_series.thread)
    } else {
      none
    }

    lanes.push(Lane { run, firsts: cell.events, seconds, second_frontier })
  }

  for other in others {
    if lane_without(first_series, runs, other) is some(lane) { lanes.push(lane) }
  }

  lanes
}

fn lane_without(first: Series, runs: [Run], second: Cell) -> Lane? {
  run = runs[second.run]
  if run.counts_differently(first, second.object) { return none }
  Lane { run, firsts: no_events, seconds: second.events }
}

fn Lane.advance(edit self, index: Size) {
  while @overtaken < @seconds.size and @seconds[@overtaken] < @firsts[index] { @overtaken += 1 }
}

// Counts this run for or against each second.
fn Lane.vote(self, index: Size, edit changes: Changes) {
  if @run.has_failed() {
    changes.add(0, Counts { failing_opposite: 1 })
    changes.add(@overtaken, Counts { failing_opposite: -1, failing_with: 1 })
    if is_blameless(@run, @firsts[index], @second_frontier) {
      changes.add(@seconds.size, Counts { failing_with: -1 })
    }
  } else {
    changes.add(0, Counts { passing_opposite: 1 })
    changes.add(@overtaken, Counts { passing_opposite: -1, passing_with: 1 })
  }
}

// Takes back this run's vote for each ordering that it forces, and notes those that it shows
// racing.
fn Lane.discount_forced(edit self, index: Size, edit changes: Changes) {
  first = @firsts[index]
  order = @run.history.order
  if @run.has_failed() {
    @unblocked = max(@unblocked, @overtaken)
    while @unblocked < @seconds.size and not order.forces(first, @seconds[@unblocked]) {
      @unblocked += 1
    }

    changes.add(@unblocked, Counts { failing_with: -1 })
    changes.add(@seconds.size, Counts { failing_with: 1 })
  } else {
    while @awaited < @overtaken and order.forces(@seconds[@awaited], first) { @awaited += 1 }
    changes.add(0, Counts { passing_opposite: -1 })
    changes.add(@awaited, Counts { passing_opposite: 1, racing: 1 })
    changes.add(@overtaken, Counts { racing: -1 })
  }
}

fn Counts.separation(self) -> Int {
  @failing_with * @passing_opposite - @failing_opposite * @passing_with
}

fn Counts.negated(self) -> Counts {
  Counts {
    failing_with: -@failing_with,
    failing_opposite: -@failing_opposite,
    passing_with: -@passing_with,
    passing_opposite: -@passing_opposite,
    racing: -@racing,
  }
}

fn Counts.add(edit self, change: Counts) {
  @failing_with += change.failing_with
  @failing_opposite += change.failing_opposite
  @passing_with += change.passing_with
  @passing_opposite += change.passing_opposite
  @racing += change.racing
}

// The counts for the seconds in a window, kept as how each differs from the one before. The
// window can be as long as a loop, so nothing may go through all of it.
type Changes {
  window: Window = Window { low: 0, high: 0 },
  at_offset: List<Counts?> = [],
  offsets: List<Int> = [],  // those that have a change
}

fn Changes.reset(edit self, window: Window) {
  for offset in @offsets { @at_offset[offset] = none }
  @offsets.clear()
  @at_offset.grow_to(window.high - window.low, none)
  @window = window
}

// Adds to the counts of this second and all later ones.
inline fn Changes.add(edit self, second: Int, change: Counts) {
  if second >= @window.high { return }
  offset = max(second - @window.low, 0)
  if edit @at_offset[offset] is some(sum) {
    sum.add(change)
  } else {
    @at_offset[offset] = change
    @offsets.push(offset)
  }
}

// Visits each second at which the counts may change, in order.
fn Changes.for_each(edit self, visit: fn(Int, Counts)) {
  var counts = Counts {}
  @offsets.sort()
  for offset in @offsets {
    counts.add(@at_offset[offset] else panic("it's listed"))
    visit(@window.low + offset, counts)
  }
}
