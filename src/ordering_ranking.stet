// Finds the orderings that best separate the failing runs from the passing ones.
import parallel
import ./catalog { Catalog, SeriesId, Site }
import ./entries { Action }
import ./orderings { Ordering, OrderingEvidence, weigh_ordering }
import ./races { conflicts }
import ./runs { Run }
import ./screen { Grid, Layout, grid_of, may_reach }
import ./sweep { Column, Score, columns_of, sweep }

// The series that do each action to each object of one run.
type Users = Map<(Size, Action), List<SeriesId>>

// Returns the best ordering for each object label and pair of sites, best first. One bug shows up
// again in each turn of a loop, in each thread that runs the same code, and on each object of one
// kind, so those make one finding.
pub fn rank_orderings(catalog: Catalog, runs: [Run]) -> List<OrderingEvidence> {
  // Some passing run shows each finding's race, no forced order counts in its favor, and its counts
  // are of these very runs.
  claim every found in result { found.is_true_of(catalog, runs) }

  leaders = leaders_of(catalog, runs).sorted_by(candidate => candidate.standing(catalog))
  parallel.map(leaders, candidate => {
    weigh_ordering(catalog, runs, candidate.ordering)
      else panic("the sweep only proposes pairs that race")
  })
}

// `users` has an item for each run, and `columns` and `grids` have one for each series.
data Search {
  catalog: read Catalog,
  runs: [Run],
  users: List<Users>,
  columns: [Column],
  layout: Layout,
  grids: List<Grid?>,
}

// One of the parts of a search that run side by side. `is_met` is for `rivals_of`.
data Share { leaders: List<Candidate> = [], is_met: List<Bool> }

const share_count = 16

// Returns the best ordering for each label and pair of sites. Rivals have met on an object, so they
// have one label, and the firsts of each label and site can be searched apart.
fn leaders_of(catalog: Catalog, runs: [Run]) -> List<Candidate> {
  users = runs.map(run => if run.has_failed() { Users() } else { users_of(catalog, run) })
  columns = columns_of(catalog, runs)
  layout = Layout(runs)
  grids = columns.map(column => grid_of(catalog, runs, layout, column))
  search = Search { catalog, runs, users, columns, layout, grids }
  groups = catalog.series_ids().group_by(id => label_and_site(catalog, id)).values()
  whole = parallel.fold(
    groups.size,
    share_count,
    Share { is_met: List.filled(columns.size, false) },
    (edit share, at) => {
      share.leaders += search.leaders_among(groups[at], edit share.is_met)
    },
    (edit share, take later) => { share.leaders += later.leaders },
  )

  whole.leaders
}

fn label_and_site(catalog: Catalog, id: SeriesId) -> (Str, Site) {
  series = catalog.series(id)
  (catalog.object_label(series.target), series.site())
}

// Returns the best ordering that any of these firsts has with each site.
fn Search.leaders_among(self, firsts: [SeriesId], edit is_met: [Bool]) -> List<Candidate> {
  var best = Map<Site, Candidate>()
  for id in firsts {
    column = @columns[Int(id)]
    for rival in rivals_of(@catalog, @users, column, edit is_met) {
      site = @catalog.series(rival).site()
      floor = best.get(site)?.separation else 1
      if @grids[Int(id)] is some(first)
          and @grids[Int(rival)] is some(second)
          and not may_reach(@layout, first, second, floor) {
        continue
      }

      sweep(@catalog, @runs, column, @columns[Int(rival)], floor, (ordering, separation) => {
        candidate = Candidate { ordering, separation }
        edit leader = best.get_or_insert(site, candidate)
        if candidate.standing(@catalog) < leader.standing(@catalog) { leader = candidate }
        leader.separation
      })
    }
  }

  best.values()
}

data Candidate { ordering: Ordering, separation: Score }

// The lower comes first, both between two sites and in the whole ranking.
data Standing {
  shortfall: Int,
  // Among a long loop's many orderings, one may well fit the runs by luck.
  repeats: Int,
  // Taking a lock often ties with the work that it guards, and the work says more.
  is_lock: Bool,
  // Series are numbered in the order that they appear in the logs.
  appearance: (Int, Int, Int),
}

Standing is Ordered

fn Candidate.standing(self, catalog: Catalog) -> Standing {
  (first, second) = (@ordering.first, @ordering.second)
  Standing {
    shortfall: -@separation,
    repeats: first.index + second.index,
    is_lock: catalog.series(first.series).action is :lock,
    appearance: (Int(first.series), Int(second.series), first.index),
  }
}

fn users_of(catalog: Catalog, run: Run) -> Users {
  var users = Users()
  for series, track in run.history.tracks {
    if track.object is some(object) {
      users.get_or_insert((object, catalog.series(series).action), []).push(series)
    }
  }

  users
}

// Returns the other threads' series that conflict with this one on an object of some passing run.
// `is_met` is all false before and after. A Set in its place is many times slower.
fn rivals_of(
  catalog: Catalog,
  users: [Users],
  column: Column,
  edit is_met: [Bool],
) -> List<SeriesId> {
  series = catalog.series(column.series)
  var met = List<SeriesId>()
  for action in Action.all {
    if not conflicts(series.action, action) { continue }
    for cell in column.cells {
      object = cell.object else continue
      others = users[cell.run].get((object, action)) else continue
      for other in others {
        if not is_met[Int(other)] {
          is_met[Int(other)] = true
          met.push(other)
        }
      }
    }
  }

  for other in met { is_met[Int(other)] = false }
  met.sorted().filter(other => catalog.series(other).thread != series.thread)
}
