// One run of the test, up to its first failure. Events and objects are numbered in the order that
// they appear.
import ./catalog { Catalog, Operation, PlaceId, Series, SeriesId, ThreadId }
import ./causality { Causality }
import ./entries { Action, Step }

pub const no_events: [Size] = []

pub data Failure { line: Int, message: Text }

// A run that has failed ends at its first failure, which is the one here.
pub type Verdict = passed(line: Int) | failed(Failure)

pub fn Verdict.line(self) -> Int {
  match self {
    :passed(line) => line
    :failed(failure) => failure.line
  }
}

// The failure that --failure picked, where that isn't the run's first. `has_gap` says whether the
// log has events between the two, which the run doesn't.
pub data LaterMatch { failure: Failure, has_gap: Bool }

pub data Event { line: Int, series: SeriesId }

// A series' events in one run, and the object that they touch. A spawn or a join touches none.
pub data Track { object: Size?, events: List<Size> }

pub data History {
  events: List<Event> = [],
  // Each event as its line spells it.
  steps: ProofOnly<List<Step>> = proof_only([]),
  order: Causality = Causality(),
  tracks: Map<SeriesId, Track> = Map(),
  // Each thread's last event, or the one that started it if it has done nothing.
  frontiers: Map<ThreadId, Size> = Map(),
  // The send that each receive took.
  sends: Map<Size, Size> = Map(),
  // Which nth object each one with no `new` was, to a thread that did an action to it at a place.
  nths: Map<(ThreadId, Action, PlaceId, Size), Int> = Map(),
}

pub data Run { name: Text, verdict: Verdict, history: History, later_match: LaterMatch? }

pub fn Run.has_failed(self) -> Bool { @verdict is :failed(_) }

// Returns the event that corresponds to an operation, if it happened in this run.
pub fn Run.event_of(self, operation: Operation) -> Size? {
  @events_of(operation.series).get(operation.index)
}

pub fn Run.events_of(self, series: SeriesId) -> [Size] {
  if @history.tracks.get(series) is some(track) { track.events } else { no_events }
}

// Series whose objects were never declared may meet in some runs and not in others.
pub fn Run.touch_different_objects(self, a: SeriesId, b: SeriesId) -> Bool {
  @history.tracks.get(a) is some(one)
    and @history.tracks.get(b) is some(other)
    and one.object != other.object
}

pub fn Run.object_of(self, series: SeriesId) -> Size? { (try @history.tracks.get(series)).object }

// Whether the series' thread did its action at its place to `object`, but as another nth object.
pub fn Run.counts_differently(self, series: Series, object: Size?) -> Bool {
  series.target is :undeclared(nth)
    and object is some(met)
    and @history.nths.get((series.thread, series.action, series.place, met)) is some(counted)
    and counted != nth
}

// Returns the last event that anything more from `thread` would have to follow. If the thread was
// never started, that's how far its nearest creator got.
pub fn Run.frontier(self, catalog: Catalog, thread: ThreadId) -> Size? {
  var next = thread
  while not @history.frontiers.has(next) { next = try catalog.creator(next) }
  @history.frontiers[next]
}

// Returns the last event of the thread that did this one.
pub fn Run.last_of_thread(self, catalog: Catalog, event: Size) -> Size {
  @history.frontiers[catalog.series(@history.events[event].series).thread]
}
