// Rules out a pair of series before it's swept. A lock that 16 threads take at 100 places has
// millions of pairs, and few can match the best so far. The screen compares many runs at once, and
// ignores what's forced, which can only lower a score. So it never rules out a pair that could.
//
// That depends on when `ordering_row` says that a run gives no evidence, since leaving out a run
// that counts against an ordering raises its score. The comment there lists the cases.
import ./catalog { Catalog, Target }
import ./runs { Run }
import ./sweep { Column, Score }

// An event that didn't happen is later than any that did.
const absent = i32.max_value()

// A grid has at most this many slots for each event, so that one long run can't make it huge.
const slots_per_event = 4

// Where each run goes in a row. The failing ones come first.
pub type Layout { slots: List<Size>, failing: Size }

pub fn Layout.new(runs: [Run]) -> Layout {
  failing = runs.count(run => run.has_failed())
  var slots = List<Size>(), next = [failing, 0]
  for run in runs {
    edit slot = next[Int(run.has_failed())]
    slots.push(slot)
    slot += 1
  }

  Layout { slots, failing }
}

// A series' events in all the runs, with a row for the first time, one for the second, and so on.
// A row of `absent` follows the last.
pub type Grid {
  objects: List<i32>,
  events: List<i32>,
  depth: Size,
  // Whether the last row also has to stand for later times, which didn't fit.
  is_cut: Bool,
}

// Returns none for a series that can't be screened, or isn't worth it. It's then always swept.
pub fn grid_of(catalog: Catalog, runs: [Run], layout: Layout, column: Column) -> Grid? {
  // A grid can't show all that the runs say of some targets.
  if not fits_a_grid(catalog.series(column.series).target) { return none }

  // An event can only be proposed if some passing run has it.
  var needed = 0, total = 0
  for cell in column.cells {
    // A slot couldn't tell this run's last events from `absent`.
    if runs[cell.run].history.events.size >= absent { return none }
    total += cell.events.size
    if not runs[cell.run].has_failed() { needed = max(needed, cell.events.size) }
  }

  // No passing run has the series, or it's too rare to fill a row, and so is quicker to sweep.
  depth = min(needed, slots_per_event * total / runs.size)
  if depth == 0 { return none }

  var objects = List.filled(runs.size, absent)
  var events = List.filled((depth + 1) * runs.size, absent)
  for cell in column.cells {
    slot = layout.slots[cell.run]
    objects[slot] = i32(cell.object else panic("only a spawn or a join has no object"))
    for index, event in cell.events.first_items(depth) {
      events[index * runs.size + slot] = i32(event)
    }
  }

  Grid { objects, events, depth, is_cut: depth < needed }
}

table fits_a_grid(target: Target) -> Bool {
  :created(_)    => true
  // A run lacks this series only if its thread did that to no undeclared object at all.
  :undeclared(1) => true
  // A run that lacks this one may have counted the object differently. It then gives no evidence,
  // and a grid can't show that.
  :undeclared(_) => false
  // A spawn or a join has no object, and races with nothing.
  :thread(_)     => false
}

// Returns false only if `sweep` would propose nothing for these series at this floor.
pub fn may_reach(layout: Layout, first: Grid, second: Grid, floor: Score) -> Bool {
  // A run where they touch different objects is silent, and that could raise a score.
  touch_different_objects(first.objects, second.objects)
    or may_reach_in(layout.failing, first, second, floor, (0, first.depth), (0, second.depth))
}

// A grid's rows, from one up to another.
type Rows = (Size, Size)

// No ordering among these rows has more failing runs than the earliest first against the latest
// second, or more passing runs against it than the other way round. If that's not enough to rule
// them all out, each half is tried.
simd fn may_reach_in(
  failing: Size,
  first: Grid,
  second: Grid,
  floor: Score,
  firsts: Rows,
  seconds: Rows,
) -> Bool {
  (failing_with, failing_opposite) =
    count_orders(first.earliest(firsts)[..failing], second.latest(seconds)[..failing])
  if failing_with * (first.objects.size - failing) < floor { return false }
  (passing_with, passing_opposite) =
    count_orders(first.latest(firsts)[failing..], second.earliest(seconds)[failing..])
  if failing_with * passing_opposite - failing_opposite * passing_with < floor { return false }

  (height, width) = (firsts.1 - firsts.0, seconds.1 - seconds.0)
  if height == 1 and width == 1 { return true }
  if height >= width {
    middle = firsts.0 + height / 2
    may_reach_in(failing, first, second, floor, (firsts.0, middle), seconds)
      or may_reach_in(failing, first, second, floor, (middle, firsts.1), seconds)
  } else {
    middle = seconds.0 + width / 2
    may_reach_in(failing, first, second, floor, firsts, (seconds.0, middle))
      or may_reach_in(failing, first, second, floor, firsts, (middle, seconds.1))
  }
}

inline fn Grid.earliest(self, rows: Rows) -> [i32] { @row(rows.0) }

inline fn Grid.latest(self, rows: Rows) -> [i32] {
  @row(if @is_cut and rows.1 == @depth { @depth } else { rows.1 - 1 })
}

inline fn Grid.row(self, index: Size) -> [i32] { @events[index * @objects.size..][..@objects.size] }

// Counts the runs where the first is earlier, and those where the second is.
inline fn count_orders(firsts: [i32], seconds: [i32]) -> (Int, Int) {
  require firsts.size == seconds.size

  var with_order = 0, opposite = 0
  for at in 0..firsts.size {
    with_order += Int(firsts[at] < seconds[at])
    opposite += Int(seconds[at] < firsts[at])
  }

  (with_order, opposite)
}

simd fn touch_different_objects(first: [i32], second: [i32]) -> Bool {
  require first.size == second.size

  any at in 0..first.size {
    (first[at] != second[at]) & (max(first[at], second[at]) != absent)
  }
}
