// Scores all the orderings between two series together. Two loops of n steps have n² orderings, and
// asking every run about each would take far too long. But a series' events are in order, so one
// number, how many of them came first, says what a run thinks of them all.
import ./catalog { Catalog, Operation, SeriesId }
import ./evidence { Ordering, is_blameless }
import ./runs { Run, no_events }

// A series' tracks in the runs that have it, in order. Each is read once for every rival series,
// and looking it up in each run every time was most of the work.
pub data Column { series: SeriesId, cells: List<Cell> }
pub data Cell { run: Size, object: Size?, events: [Size] }

// Returns the column of each series, in order of id.
pub fn columns_of(catalog: Catalog, runs: [Run]) -> List<Column> {
  var columns = catalog.series_ids().map(series => Column { series, cells: [] })
  for index, run in runs {
    for series, track in run.history.tracks {
      columns[Int(series)].cells.push(Cell {
        run: index,
        object: track.object,
        events: track.events,
      })
    }
  }

  columns
}

// One run's events of the two series.
type Lane {
  run: read Run,
  firsts: [Size],
  seconds: [Size],
  second_frontier: Size? = none,  // only needed if the run failed, and has firsts
  overtaken: Size = 0,  // how many seconds came before the current first, or all if it's missing
}

// Counts of runs, in the same terms as a Tally.
data Counts {
  failing_with: Int = 0,
  failing_opposite: Int = 0,
  passing_with: Int = 0,
  passing_opposite: Int = 0,
}

// Calls `propose` with the separation of each ordering that has a positive one, and that some
// passing run reverses. Whether it's forced is left to `evidence.weigh`.
pub fn sweep(
  catalog: Catalog,
  runs: [Run],
  first: Column,
  second: Column,
  propose: fn(Ordering, Int),
) {
  var lanes = lanes_of(catalog, runs, first, second)
  var changes = List<Counts>()
  for index in 0..(lanes.map(lane => lane.firsts.size).max() else 0) {
    // Below `low` no failing run has the ordering, and from `high` on no passing run reverses it.
    var low = Int.max_value(), high = 0
    for edit lane in lanes {
      lane.advance(index)
      if index >= lane.firsts.size { continue }
      if lane.run.has_failed() {
        low = min(low, lane.overtaken)
      } else {
        high = max(high, lane.overtaken)
      }
    }

    if low >= high { continue }
    changes.clear()
    changes.grow_to(high - low + 1, Counts {})
    for lane in lanes { lane.vote(index, low, edit changes) }

    var counts = Counts {}
    for second_index in low..high {
      counts.add(changes[second_index - low])
      separation = counts.failing_with * counts.passing_opposite
        - counts.failing_opposite * counts.passing_with
      if separation <= 0 { continue }
      ordering = Ordering {
        first: Operation { series: first.series, index },
        second: Operation { series: second.series, index: second_index },
      }

      propose(ordering, separation)
    }
  }
}

// Returns a lane for each run that isn't silent about every ordering of the two series.
fn lanes_of(catalog: Catalog, runs: [Run], first: Column, second: Column) -> List<Lane> {
  second_thread = catalog.series(second.series).thread
  var lanes = List<Lane>(), others = second.cells[..]
  for cell in first.cells {
    while others.first() is some(other) and other.run < cell.run {
      lanes.push(Lane { run: runs[other.run], firsts: no_events, seconds: other.events })
      others = others[1..]
    }

    var seconds = no_events
    if others.first() is some(other) and other.run == cell.run {
      others = others[1..]
      if other.object != cell.object { continue }
      seconds = other.events
    }

    run = runs[cell.run]
    second_frontier = if run.has_failed() { run.frontier(catalog, second_thread) } else { none }
    lanes.push(Lane { run, firsts: cell.events, seconds, second_frontier })
  }

  for other in others {
    lanes.push(Lane { run: runs[other.run], firsts: no_events, seconds: other.events })
  }

  lanes
}

fn Lane.advance(edit self, index: Size) {
  if index >= @firsts.size {
    @overtaken = @seconds.size
    return
  }

  while @overtaken < @seconds.size and @seconds[@overtaken] < @firsts[index] { @overtaken += 1 }
}

// Adds this run to `changes`, whose running totals are the counts for the seconds from `low` on.
fn Lane.vote(self, index: Size, low: Size, edit changes: [Counts]) {
  end = changes.size - 1
  turn = (@overtaken - low).clamp(0, end)
  has_first = index < @firsts.size
  if @run.has_failed() {
    changes[0].failing_opposite += 1
    changes[turn].failing_opposite -= 1
    if has_first { changes[turn].failing_with += 1 }
    if has_first and is_blameless(@run, @firsts[index], @second_frontier) {
      changes[(@seconds.size - low).clamp(0, end)].failing_with -= 1
    }
  } else {
    changes[0].passing_opposite += 1
    changes[turn].passing_opposite -= 1
    if has_first { changes[turn].passing_with += 1 }
  }
}

fn Counts.add(edit self, change: Counts) {
  @failing_with += change.failing_with
  @failing_opposite += change.failing_opposite
  @passing_with += change.passing_with
  @passing_opposite += change.passing_opposite
}
