// The few events around an ordering's two operations, or an interruption's three, in one run.
import unicode
import ./accesses { Triple }
import ./catalog { Catalog, SeriesId, ThreadId, intern }
import ./orderings { Ordering, ordering_row, orders_pair }
import ./runs { Failure, Run }

const marks: List<Text> = ["A", "B", "C"]

// Returns a timeline from a failing run that has the ordering, and one from a passing run that
// reverses it. Every ranked ordering has both. Where those are forced, a run gives no evidence.
pub fn ordering_timelines(catalog: Catalog, runs: [Run], ordering: Ordering) -> List<Text> {
  var failing = List<Int>(), passing = List<Int>()
  for index, run in runs {
    invariant every at in failing { 0 <= at < runs.size and not orders_pair(runs[at], ordering) }
    invariant every at in passing { 0 <= at < runs.size and not orders_pair(runs[at], ordering) }

    row = ordering_row(catalog, run, ordering)
    if run.has_failed() and row.has_order { failing.push(index) }
    if not run.has_failed() and row is :reversed { passing.push(index) }
  }

  [failing, passing].flat_map(indexes => {
    clearest = indexes.min_by(index => distance(runs[index], ordering)) else panic("it was ranked")
    pair_timeline(catalog, runs[clearest], ordering)
  })
}

// The closer that the two events are, the less there is between them to distract.
fn distance(run: Run, ordering: Ordering) -> Int {
  match (run.event_of(ordering.first), run.event_of(ordering.second)) {
    (some(first), some(second)) => (first - second).abs()
    else => Int.max_value()
  }
}

fn pair_timeline(catalog: Catalog, run: Run, ordering: Ordering) -> List<Text> {
  proved require not orders_pair(run, ordering)

  first = run.event_of(ordering.first) else panic("the run was chosen for having it")
  second = run.event_of(ordering.second)
  second_thread = catalog.series(ordering.second.series).thread
  var shown = with_neighbors(run, first)
  if second is some(event) {
    shown += with_neighbors(run, event)
  } else if run.frontier(catalog, second_thread) is some(last) {
    shown.push(last)
  }

  timeline(catalog, run, shown, [first, second])
}

pub fn triple_timeline(catalog: Catalog, run: Run, triple: Triple) -> List<Text> {
  var shown = with_neighbors(run, triple.a) + with_neighbors(run, triple.b)
  if triple.c is some(c) { shown += with_neighbors(run, c) }
  timeline(catalog, run, shown, [triple.a, triple.b, triple.c])
}

// `marked` has the events that are A, B and so on, or none for one that hadn't happened.
fn timeline(catalog: Catalog, run: Run, take shown: List<Size>, marked: [Size?]) -> List<Text> {
  heading: Text = "{if run.has_failed() { "Failing" } else { "Passing" }} run {run.name}:"
  missing = marked.find(none).map(at => marks[at][..])
  body = events_table(catalog, run, shown, marked) + ending(run, missing)
  ["", heading] + body.map(line => "  {line}")
}

fn events_table(catalog: Catalog, run: Run, take shown: List<Size>, marked: [Size?]) -> List<Text> {
  shown.sort()
  shown.dedup()

  // Undeclared objects are numbered afresh, so that the contested one is always object 1.
  var objects = Set<Size?>()
  contested = marked[0] else panic("every timeline has A")
  objects.add(run.object_of(run.history.events[contested].series))

  var rows: List<List<Text>> = [["", "line", "thread", "event", "place"]]
  for event in shown {
    mark = if marked.find(event) is some(at) { marks[at] } else { "" }
    var what = describe(catalog, run, event, edit objects)
    if mark != "" { what.add(holding(catalog, run, event, edit objects)) }
    series = catalog.series(run.history.events[event].series)
    line = run.history.events[event].line
    rows.push([
      mark,
      "{line}",
      catalog.thread_name(series.thread),
      what,
      catalog.place(series.place),
    ])
  }

  unicode.format_table(rows, [:left, :right]).lines().map(line => copy line)
}

// `missing` is the mark of an event that hadn't happened. "By then" has to come just after the line
// where the run's events end, and not after a later failure.
fn ending(run: Run, missing: Str?) -> List<Text> {
  var lines: List<Text> = [end_of_events(run)]
  if missing is some(mark) { lines.push("{mark} had not happened by then.") }
  if run.later_match is some(later) { lines.push("It failed {on_line(later.failure)}") }
  lines
}

fn end_of_events(run: Run) -> Text {
  match run.verdict {
    :passed(line) => "It passed on line {line}."
    :failed(first) if run.later_match is none => "It failed {on_line(first)}"
    :failed(first) => "Its events end at its first failure, {on_line(first)}"
  }
}

fn on_line(failure: Failure) -> Text {
  Failure { line, message } = failure
  if message.is_empty() { "on line {line}." } else { "on line {line}: {message}" }
}

// Returns the event, and what its thread did just before and just after it.
fn with_neighbors(run: Run, event: Size) -> List<Size> {
  var events: List<Size> = [event]
  for earlier in reverse 0..event {
    if is_same_thread(run, earlier, event) {
      events.push(earlier)
      break
    }
  }

  for later in event + 1..run.history.events.size {
    if is_same_thread(run, later, event) {
      events.push(later)
      break
    }
  }

  events
}

fn is_same_thread(run: Run, a: Size, b: Size) -> Bool {
  run.history.order.thread_index_of(a) == run.history.order.thread_index_of(b)
}

fn thread_id_of(catalog: Catalog, run: Run, event: Size) -> ThreadId {
  catalog.series(run.history.events[event].series).thread
}

fn describe(catalog: Catalog, run: Run, event: Size, edit objects: Set<Size?>) -> Text {
  series = run.history.events[event].series
  what = "{catalog.series(series).action.verb} {target_name(catalog, run, series, edit objects)}"
  send = run.history.sends.get(event) else return what
  sender = catalog.thread_name(thread_id_of(catalog, run, send))
  "{what}, sent by {sender} on line {run.history.events[send].line}"
}

// Names the locks that an event's thread already holds, if any.
fn holding(catalog: Catalog, run: Run, event: Size, edit objects: Set<Size?>) -> Text {
  var held = List<SeriesId>()
  for earlier, past in run.history.events[..event] {
    if not is_same_thread(run, earlier, event) { continue }
    action = catalog.series(past.series).action
    if action is :lock { held.push(past.series) }
    if action is :unlock {
      taken = held.find_last_where(lock => not run.touch_different_objects(lock, past.series))
      _ = held.remove(taken else panic("a rebuilt run only unlocks what it holds"))
    }
  }

  var names = List<Text>()
  for lock in held {
    names.push_unique(target_name(catalog, run, lock, edit objects))
  }

  if names.is_empty() { "" } else { ", holding {names.join(" and ")}" }
}

fn target_name(catalog: Catalog, run: Run, series: SeriesId, edit objects: Set<Size?>) -> Text {
  match catalog.series(series).target {
    :thread(id) => catalog.thread_name(id)
    :created(id) => catalog.describe_object(id)
    :undeclared(_) => "object {intern(edit objects, run.history.tracks[series].object) + 1}"
  }
}
