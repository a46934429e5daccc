// Finds the orderings that best separate the failing runs from the passing ones.
import ./catalog { Catalog, SeriesId, Site }
import ./entries { Action }
import ./evidence { Evidence, Ordering, weigh }
import ./runs { Run }
import ./screen { Layout, grid_of, may_reach }
import ./sweep { Column, Score, columns_of, sweep }

// Whether it can matter which of two actions on one object comes first.
pub table conflicts(a: Action, b: Action) -> Bool {
  :spawn or :join or :new | _                       => false
  _                       | :spawn or :join or :new => false
  :free                   | _                       => true
  _                       | :free                   => true
  :write                  | :read or :write         => true
  :read                   | :write                  => true
  :lock                   | :lock                   => true
  :send                   | :send                   => true
  :recv                   | :recv                   => true
  _                       | _                       => false
}

claim every a: Action {
  every b: Action { conflicts(a, b) == conflicts(b, a) }
}

// The series that do each action to each object of one run.
type Users = Map<(Size, Action), List<SeriesId>>

// Returns the best ordering for each object label and pair of sites, best first. One bug shows up
// again in each turn of a loop, in each thread that runs the same code, and on each object of one
// kind, so those make one finding.
pub fn rank(catalog: Catalog, runs: [Run]) -> List<Evidence> {
  // Some passing run shows each finding's race, no forced order counts in its favor, and its counts
  // are of these very runs.
  claim every found in result { found.is_true_of(catalog, runs) }

  users = runs.map(run => if run.has_failed() { Users() } else { users_of(catalog, run) })
  var best = Map<(Str, Site, Site), Candidate>()
  columns = columns_of(catalog, runs)
  layout = Layout(runs)
  grids = columns.map(column => grid_of(catalog, runs, layout, column))
  var is_met = List.filled(columns.size, false)
  for column in columns {
    series = catalog.series(column.series)
    for rival in rivals_of(catalog, users, column, edit is_met) {
      // Rivals have met on an object, so they have one label.
      group = (catalog.object_label(series.target), series.site(), catalog.series(rival).site())
      floor = best.get(group)?.separation else 1
      if grids[Int(column.series)] is some(first)
          and grids[Int(rival)] is some(second)
          and not may_reach(layout, first, second, floor) {
        continue
      }

      sweep(catalog, runs, column, columns[Int(rival)], floor, (ordering, separation) => {
        candidate = Candidate { ordering, separation }
        edit leader = best.get_or_insert(group, candidate)
        if candidate.standing(catalog) < leader.standing(catalog) { leader = candidate }
        leader.separation
      })
    }
  }

  best.values().sorted_by(candidate => candidate.standing(catalog)).map(candidate => {
    weigh(catalog, runs, candidate.ordering) else panic("the sweep only proposes pairs that race")
  })
}

data Candidate { ordering: Ordering, separation: Score }

// The lower comes first, both within a group and in the whole ranking.
data Standing {
  shortfall: Int,
  // Among a long loop's many orderings, one may well fit the runs by luck.
  repeats: Int,
  // Taking a lock often ties with the work that it guards, and the work says more.
  is_lock: Bool,
  // Series are numbered in the order that they appear in the logs.
  appearance: (Int, Int, Int),
}

Standing is Ordered

fn Candidate.standing(self, catalog: Catalog) -> Standing {
  (first, second) = (@ordering.first, @ordering.second)
  Standing {
    shortfall: -@separation,
    repeats: first.index + second.index,
    is_lock: catalog.series(first.series).action is :lock,
    appearance: (Int(first.series), Int(second.series), first.index),
  }
}

fn users_of(catalog: Catalog, run: Run) -> Users {
  var users = Users()
  for series, track in run.history.tracks {
    if track.object is some(object) {
      users.get_or_insert((object, catalog.series(series).action), []).push(series)
    }
  }

  users
}

// Returns the other threads' series that conflict with this one on an object of some passing run.
// `is_met` is all false before and after. A Set in its place took most of the time.
fn rivals_of(
  catalog: Catalog,
  users: [Users],
  column: Column,
  edit is_met: [Bool],
) -> List<SeriesId> {
  series = catalog.series(column.series)
  var met = List<SeriesId>()
  for action in Action.all {
    if not conflicts(series.action, action) { continue }
    for cell in column.cells {
      object = cell.object else continue
      others = users[cell.run].get((object, action)) else continue
      for other in others {
        if not is_met[Int(other)] {
          is_met[Int(other)] = true
          met.push(other)
        }
      }
    }
  }

  for other in met { is_met[Int(other)] = false }
  met.sorted().filter(other => catalog.series(other).thread != series.thread)
}
