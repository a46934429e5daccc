import ./catalog { SeriesId }
import ./helpers { log }

fn rebuilt(short: Str) -> Run {
  var known = Catalog()
  rebuild(edit known, "a", log(short))
}

// Returns whether two logs end with events of the same series.
fn last_events_correspond(a: Str, b: Str) -> Bool {
  var known = Catalog()
  last_series(edit known, a) == last_series(edit known, b)
}

fn last_series(edit known: Catalog, short: Str) -> SeriesId {
  events = rebuild(edit known, "a", log("{short}; pass")).history.events
  events[events.size - 1].series
}

fn refusal(short: Str) -> Text {
  _ = rebuilt(short) catch e { return "{e.line else 0}: {e.message}" }
  "accepted"
}

test "threads are matched by who created them, and not by number or by when" {
  expect last_events_correspond(
    "1 spawn 2; 1 spawn 3; 2 spawn 4; 3 spawn 5; 4 read x",
    "9 spawn 3; 9 spawn 2; 2 spawn 4; 3 spawn 5; 5 read y",
  )
  expect not last_events_correspond(
    "1 spawn 2; 1 spawn 3; 2 read x",
    "1 spawn 3; 1 spawn 2; 2 read x",
  )
}

test "an extra thread of another kind doesn't shift the match" {
  expect last_events_correspond("1 spawn 2; 2 read x", "1 spawn 2 @ timer; 1 spawn 3; 3 read x")
  expect last_events_correspond("1 spawn 2 a; 2 read x", "1 spawn 2 b; 1 spawn 3 a; 3 read x")
}

test "created objects are matched in whatever order they're used" {
  expect last_events_correspond(
    "1 new a; 1 new b; 1 read a; 1 read b",
    "1 new b; 1 new a; 1 read a",
  )
  expect not last_events_correspond("1 read a; 1 read b", "1 read b")
}

test "a number that's used again stands for something new" {
  expect last_events_correspond(
    "1 spawn 2; 1 new x; 1 join 2; 1 spawn 2; 1 new x; 2 read x",
    "1 spawn 2; 1 new x; 1 join 2; 1 spawn 3; 1 new y; 3 read y",
  )
}

test "threads and objects are named for their creators" {
  var known = Catalog()
  id = last_series(edit known, "1 spawn 2 w; 1 spawn 3 w; 3 spawn 4; 3 new x box; 4 read x")
  series = known.series(id)
  expect known.thread_name(series.thread) == "main/w#2/(p)"
  expect series.target is :created(object) and known.object_name(object) == "box of main/w#2"
}

test "a spawn and a join force order" {
  order =
    rebuilt("1 write x; 1 spawn 2; 1 read x; 2 write x; 1 join 2; 1 read x; pass").history.order
  expect order.forces(0, 3) and order.forces(3, 5)
  expect not order.forces(2, 3)
}

test "a run ends at its first failure, even after a pass" {
  run = rebuilt("1 read x; pass; fail first; 1 write x; nonsense; fail second; pass")
  expect run.verdict == :failed("first") and run.verdict_line == 3 and run.history.events.size == 1
}

test "a byte-order mark isn't part of the first thread's number" {
  expect rebuilt("\u{feff}1 read x; 1 read x; pass").history.tracks.size == 1
}

test "a log that can't be a whole run is refused" {
  expect refusal("1 read x") == "0: there's no pass or fail line, so the log may be cut short"
  expect refusal("1 read x; 1 peek x; pass") == "2: {entries.Malformed.unknown_action.message}"
  expect refusal("1 read x; 2 read x; pass") == "2: {Impossible.unknown_thread.message}"
  expect refusal("1 join 2; pass") == "1: {Impossible.unknown_thread.message}"
  expect refusal("1 spawn 2; 1 join 2; 2 read x; pass") == "3: {Impossible.after_join.message}"
  expect refusal(each("1 spawn 1", "1 join 1")) == "1: {Impossible.own_thread.message}"
}
