// Finds the orderings that best separate the failing runs from the passing ones.
import parallel
import ./catalog { Catalog, SeriesId, Site }
import ./entries { Action }
import ./orderings { Ordering, OrderingEvidence, weigh_ordering }
import ./races { conflicts }
import ./runs { Run }
import ./screen { Grid, Layout, grid_of, may_reach }
import ./sweep { Column, Score, columns_of, sweep }

// The series that do each action to each object of one run.
type Users = Map<(Size, Action), List<SeriesId>>

// Returns the best ordering for each object name and pair of sites, best first. One bug shows up
// again in each turn of a loop, in each thread that runs the same code, and on each object of one
// kind, so those make one finding.
pub fn rank_orderings(catalog: Catalog, runs: [Run]) -> List<OrderingEvidence> {
  // Some passing run shows each finding's race, no forced order counts in its favor, and its counts
  // are of these very runs.
  claim every found in result { found.is_true_of(catalog, runs) }

  leaders = leaders_of(catalog, runs).sorted_by(candidate => candidate.standing(catalog))
  parallel.map(leaders, candidate => {
    weigh_ordering(catalog, runs, candidate.ordering)
      else panic("the sweep only proposes pairs that race")
  })
}

// `users` has an item for each run, and `columns` and `grids` have one for each series.
data Search {
  catalog: read Catalog,
  runs: [Run],
  users: List<Users>,
  columns: [Column],
  layout: Layout,
  grids: List<Grid?>,
}

// One of the parts of a search that run side by side.
type Share { leaders: List<Candidate> = [], rival_finder: RivalFinder }

// Groups differ in cost, so it takes a few shares for each core to keep them all busy. But each
// share costs a copy of a RivalFinder, and `parallel.fold` advises 8 to 16 parts for such a list.
// The number can't change a report.
const share_count = 16

// Returns the best ordering for each object name and pair of sites. Rivals have met on an object,
// so they have one name, and the firsts of each object name and site can be searched apart.
fn leaders_of(catalog: Catalog, runs: [Run]) -> List<Candidate> {
  users = runs.map(run => if run.has_failed() { Users() } else { users_of(catalog, run) })
  columns = columns_of(catalog, runs)
  layout = Layout(runs)
  grids = columns.map(column => grid_of(catalog, runs, layout, column))
  search = Search { catalog, runs, users, columns, layout, grids }
  groups = catalog.series_ids().group_by(id => name_and_site(catalog, id)).values()
  whole = parallel.fold(
    groups.size,
    share_count,
    Share { rival_finder: RivalFinder(columns.size) },
    (edit share, at) => share.search_group(search, groups[at]),
    (edit share, take later) => { share.leaders += later.leaders },
  )

  whole.leaders
}

fn name_and_site(catalog: Catalog, id: SeriesId) -> (Str, Site) {
  series = catalog.series(id)
  (catalog.object_name(series.target), series.site())
}

// Adds the best ordering that any of these firsts has with each site.
fn Share.search_group(edit self, search: Search, firsts: [SeriesId]) {
  catalog = search.catalog
  var best = Map<Site, Candidate>()
  for id in firsts {
    column = search.columns[Int(id)]
    for rival in @rival_finder.rivals_of(search, column) {
      site = catalog.series(rival).site()
      floor = best.get(site)?.separation else 1
      if search.rules_out(id, rival, floor) { continue }
      sweep(
        catalog,
        search.runs,
        column,
        search.columns[Int(rival)],
        floor,
        (ordering, separation) => {
          candidate = Candidate { ordering, separation }
          edit leader = best.get_or_insert(site, candidate)
          if candidate.standing(catalog) < leader.standing(catalog) { leader = candidate }
          leader.separation
        },
      )
    }
  }

  @leaders += best.values()
}

// A series that has no grid is always swept.
fn Search.rules_out(self, first: SeriesId, second: SeriesId, floor: Score) -> Bool {
  @grids[Int(first)] is some(first_grid)
    and @grids[Int(second)] is some(second_grid)
    and not may_reach(@layout, first_grid, second_grid, floor)
}

data Candidate { ordering: Ordering, separation: Score }

// The lower comes first, both between two sites and in the whole ranking.
data Standing {
  shortfall: Int,
  // Among a long loop's many orderings, one may well fit the runs by luck.
  repeats: Int,
  // Taking a lock often ties with the work that it guards, and the work says more.
  is_lock: Bool,
  // Series are numbered in the order that they appear in the logs.
  appearance: (Int, Int, Int),
}

Standing is Ordered

fn Candidate.standing(self, catalog: Catalog) -> Standing {
  (first, second) = (@ordering.first, @ordering.second)
  Standing {
    shortfall: -@separation,
    repeats: first.index + second.index,
    is_lock: catalog.series(first.series).action is :lock,
    appearance: (Int(first.series), Int(second.series), first.index),
  }
}

fn users_of(catalog: Catalog, run: Run) -> Users {
  var users = Users()
  for series, track in run.history.tracks {
    if track.object is some(object) {
      users.get_or_insert((object, catalog.series(series).action), []).push(series)
    }
  }

  users
}

// Has a mark for each series, which is false between calls. Using a Set to skip the series that
// have been met is many times slower.
type RivalFinder { is_met: List<Bool> }

fn RivalFinder.new(series_count: Size) -> RivalFinder {
  RivalFinder { is_met: List.filled(series_count, false) }
}

// Returns the other threads' series that conflict with this one on an object of some passing run.
fn RivalFinder.rivals_of(edit self, search: Search, column: Column) -> List<SeriesId> {
  series = search.catalog.series(column.series)
  var met = List<SeriesId>()
  for action in Action.all {
    if not conflicts(series.action, action) { continue }
    for cell in column.cells {
      object = cell.object else continue
      others = search.users[cell.run].get((object, action)) else continue
      for other in others {
        if not @is_met[Int(other)] {
          @is_met[Int(other)] = true
          met.push(other)
        }
      }
    }
  }

  for other in met { @is_met[Int(other)] = false }
  met.sorted().filter(other => search.catalog.series(other).thread != series.thread)
}
