// Rebuilds a run from its log. The log's own numbers for threads and objects go no further.
import ./catalog { Catalog, ObjectId, Origin, PlaceId, Series, Target, ThreadId }
import ./causes { Causes, is_order_of }
import ./entries {
  Action, Step, failure_message, max_line_size, must_be_event, says_fail, says_pass, spells,
}
import ./runs { Event, Failure, History, Run, Track, Verdict }

pub data BadLog { line: Int?, message: Text }

// The log could be read in two ways.
pub table Unclear | message: Str {
  called_fail     | "a thread can't be called fail, since its events would read as failures"
  failure         | "this reads both as a failure and as an event of a thread called fail, so reword it"
  verdict         | "this line has no end, and a thread's number begins with it, so the log may be cut short"
  comment         | "no earlier line spawns this thread. If a comment here or above reads as an event, reword it"
  reuse           | "this object was freed and had no new, so its number may have been reused. Log a new for each object that gets this number"
}

pub table LockMisuse | message: Str {
  already_held       | "another thread still holds this lock"
  not_held           | "this thread doesn't hold the lock"
}

// `holds` has the holder once for each time that it has taken the lock, since locks may nest.
type Object { created_as: ObjectId?, holds: List<ThreadId> = [], is_freed: Bool = false }

type Rebuilder {
  verdict: Verdict? = none,
  history: History = History {},
  causes: Causes = Causes(),
  threads: List<ThreadId> = [],  // in the order that they start
  objects: List<Object> = [],
  // What the log's numbers stand for just now. A new may use one again.
  object_numbers: Map<Text, Size> = Map(),
  creation_counts: Map<(ThreadId, Action, Text), Int> = Map(),
  undeclared_counts: Map<(ThreadId, Action, PlaceId), Int> = Map(),
}

const byte_order_mark: [u8] = [0xef, 0xbb, 0xbf]

pub fn split_lines(log: [u8]) -> ByteParts {
  (log.strip_prefix(byte_order_mark) else log).split('\n')
}

pub spec fn lines_of(log: [u8]) -> [[u8]] {
  (log.strip_prefix(byte_order_mark) else log).parts('\n')
}

// The events are these lines' own, in order, and none is left out.
spec fn is_transcript(events: [Event], steps: [Step], lines: [[u8]]) -> Bool {
  events.size == steps.size
    and every at, event in events {
      1 <= event.line <= lines.size and spells(lines[event.line - 1], steps[at])
    }
    and every at in 1..events.size { events[at - 1].line < events[at].line }
    and every at, line in lines {
      if must_be_event(line) {
        any event in events { event.line == at + 1 }
      }
    }
}

// The failure has the number and the message of the line at this position.
pub spec fn is_failure_at(failure: Failure, lines: [[u8]], at: Int?) -> Bool {
  at == failure.line - 1
    and lines.get(failure.line - 1) is some(line)
    and line.size <= max_line_size
    and failure_message(line) == failure.message
}

pub fn rebuild(edit catalog: Catalog, name: Str, log: [u8]) -> Run {
  spec lines = lines_of(log)

  // A run has failed if any line says so, and it has only passed if a line says that.
  claim if succeeds {
    result.has_failed() == any line in lines { says_fail(line) }
  }

  claim if succeeds and not result.has_failed() {
    any line in lines { says_pass(line) }
  }

  // Every event up to the failure or the end is read, and is forced to follow just its causes.
  claim if succeeds {
    spec history = result.history
    spec end = if result.has_failed() { result.verdict.line() } else { lines.size }
    is_transcript(history.events, history.steps, lines[..end])
      and is_order_of(history.order, history.steps)
  }

  // A failing run ends at its first failure. No event comes after that, and no complaint.
  claim if succeeds and result.verdict is :failed(first) {
    is_failure_at(first, lines, lines.find_where(line => says_fail(line)))
      and every event in result.history.events { event.line < first.line }
  }

  claim if succeeds { result.later_match is none }

  // The whole run, and all that the catalog learns, can be worked out from the lines up to there.
  claim if succeeds and result.verdict is :failed(first) {
    reading_of(old catalog, lines[..first.line]) is some(reading)
      and identical(catalog, reading.catalog)
      and identical(result, reading.rebuilder.into_run(name, result.verdict))
      and reading.rebuilder.verdict == result.verdict
  }

  claim if fails BadLog(bad) and lines.find_where(line => says_fail(line)) is some(failure) {
    bad.line is some(line) and line <= failure + 1
  }

  var rebuilder = Rebuilder {}, line_number = 0
  for line in split_lines(log) {
    invariant 0 <= line_number <= lines.size and _rest.remaining() == lines[line_number..]
    invariant rebuilder.has_failed() == any at in 0..line_number { says_fail(lines[at]) }
    invariant if rebuilder.verdict is some(:passed(_)) {
      any at in 0..line_number { says_pass(lines[at]) }
    }

    invariant every event in rebuilder.history.events { event.line <= line_number }
    invariant if rebuilder.verdict is some(:failed(first)) {
      is_failure_at(first, lines, lines.find_where(each => says_fail(each)))
        and every event in rebuilder.history.events { event.line < first.line }
    }

    spec done =
      lines[..if rebuilder.verdict is some(:failed(first)) { first.line } else { line_number }]

    invariant is_transcript(rebuilder.history.events, rebuilder.causes.steps, done)
    invariant reading_of(old catalog, done) is some(reading)
      and identical(reading.rebuilder, rebuilder)
      and identical(reading.catalog, catalog)

    line_number += 1
    rebuilder.read_line(edit catalog, line_number, line) catch e {
      message = match e {
        entries.Malformed(problem) => problem.message
        causes.Impossible(:unknown_thread) if rebuilder.causes.has_thread_starting("#") =>
          Unclear.comment.message
        causes.Impossible(problem) => problem.message
        Unclear(problem) => problem.message
        LockMisuse(problem) => problem.message
      }

      fail BadLog { line: line_number, message }
    }
  }

  verdict = rebuilder.verdict else fail BadLog {
    line: none,
    message: "there's no pass or fail line, so the log may be cut short",
  }

  // A last line that has no end may be all that's left of an event.
  if verdict.line() == line_number and rebuilder.could_begin_event(verdict) {
    fail BadLog { line: line_number, message: Unclear.verdict.message }
  }

  rebuilder.into_run(name, verdict)
}

fn Rebuilder.into_run(take self, name: Str, verdict: Verdict) -> Run {
  steps = @causes.steps
  history = History { ..take @history, steps, order: (take @causes).into_order() }
  Run { name, verdict, history, later_match: none }
}

fn Rebuilder.has_failed(self) -> Bool { @verdict is some(:failed(_)) }

fn Rebuilder.could_begin_event(self, verdict: Verdict) -> Bool {
  match verdict {
    :passed(_) => @causes.has_thread_starting("pass")
    :failed(failure) => failure.message.is_empty() and @causes.has_thread_starting("fail")
  }
}

fn Rebuilder.read_line(edit self, edit catalog: Catalog, line_number: Int, line: [u8]) {
  // Once the run has failed, no line changes anything, or is even an error.
  claim if (old self).has_failed() {
    succeeds and identical(self, old self) and identical(catalog, old catalog)
  }

  claim if succeeds {
    @has_failed() == ((old self).has_failed() or says_fail(line))
  }

  claim if @verdict is some(:passed(_)) { old @verdict is some(:passed(_)) or says_pass(line) }

  if @has_failed() { return }
  match entries.parse(line) {
    :blank => {}
    :comment => if @is_event(line) {
      @add_event(edit catalog, line_number, entries.parse_step(line))
    }
    :passed => @verdict = :passed(line_number)
    :failed(message) => {
      // No spawn gives the first thread's number away.
      if @threads.is_empty() and entries.reads_as_event(line) { fail Unclear.failure }
      @verdict = :failed(Failure { line: line_number, message })
    }
    :step(step) => @add_event(edit catalog, line_number, step)
  }
}

// Whether a line that begins with # is an event after all. Where threads may be numbered that way,
// a damaged line or a missing spawn has to be refused, and not skipped.
fn Rebuilder.is_event(self, line: [u8]) -> Bool {
  if line.words().first()?.utf8() is some(word) and @causes.thread_index(word) is not none {
    return true
  }

  entries.reads_as_event(line) and (@threads.is_empty() or @causes.has_thread_starting("#"))
}

fn Rebuilder.add_event(edit self, edit catalog: Catalog, line: Int, step: Step) {
  if @threads.is_empty() {
    @threads.push(catalog.thread_id(Origin { creator: none, name: "main", nth: 1 }))
  }

  // This comes before the other checks, since a reused number may be what makes them fail.
  known = @object_used_by(step)
  event = @history.events.size
  source = @causes.add(step)
  if step.action is :spawn and step.target == "fail" { fail Unclear.called_fail }
  if step.action is :recv and source is some(send) { @history.sends[event] = send }

  thread = @threads[@causes.order.thread_index_of(event)]
  place = catalog.place_id(step.place)
  var object: Size? = none
  target: Target = match step.action {
    :spawn => {
      child = catalog.thread_id(@next_origin(thread, step))
      @threads.push(child)
      @history.frontiers[child] = event
      :thread(child)
    }
    :join => :thread(@threads[@causes.thread_index(step.target) else panic("it was just joined")])
    :new => {
      id = catalog.object_id(@next_origin(thread, step))
      object = @add_object(step.target, id)
      :created(id)
    }
    :free | :read | :write | :lock | :unlock | :send | :recv => {
      used = known else @add_object(step.target, none)
      object = used
      if step.action is :free { @objects[used].is_freed = true }
      @objects[used].follow_lock(thread, step.action)
      @identify(used, thread, step.action, place)
    }
  }

  series = catalog.series_id(Series { thread, action: step.action, place, target })
  @history.events.push(Event { line, series })
  @history.tracks.get_or_insert(series, Track { object, events: [] }).events.push(event)
  @history.frontiers[thread] = event
}

// Returns the object that a step uses, if the log has had it before. With no new, a use after free
// looks just like a use of another object that got the same address.
fn Rebuilder.object_used_by(self, step: Step) -> Size? {
  if step.action is :spawn | :join | :new { return none }
  index = try @object_numbers.get(step.target)
  object = @objects[index]
  if object.is_freed and object.created_as is none { fail Unclear.reuse }
  index
}

// A lock forces no order, since either thread might have taken it first.
fn Object.follow_lock(edit self, thread: ThreadId, action: Action) {
  if action is :lock {
    if @holds.last() is some(holder) and holder != thread { fail LockMisuse.already_held }
    @holds.push(thread)
  }

  if action is :unlock and @holds.pop() != thread { fail LockMisuse.not_held }
}

fn Rebuilder.add_object(edit self, number: Str, created_as: ObjectId?) -> Size {
  @object_numbers[number] = @objects.size
  @objects.push(Object { created_as })
  @objects.size - 1
}

// Counting each name apart keeps an extra thread or object of one kind from shifting the others.
fn Rebuilder.next_origin(edit self, creator: ThreadId, step: Step) -> Origin {
  name: Text = if step.name.is_empty() { "({step.place})" } else { step.name }
  edit count = @creation_counts.get_or_insert((creator, step.action, name), 0)
  count += 1
  Origin { creator, name, nth: count }
}

fn Rebuilder.identify(
  edit self,
  object: Size,
  thread: ThreadId,
  action: Action,
  place: PlaceId,
) -> Target {
  if @objects[object].created_as is some(id) { return :created(id) }
  if @history.nths.get((thread, action, place, object)) is some(nth) { return :undeclared(nth) }
  edit count = @undeclared_counts.get_or_insert((thread, action, place), 0)
  count += 1
  @history.nths[(thread, action, place, object)] = count
  :undeclared(count)
}

// Only the claims on `rebuild` use a Reading.
data Reading { rebuilder: Rebuilder, catalog: Catalog }

// What reading just these lines leads to, or none if one is refused.
spec fn reading_of(catalog: Catalog, lines: [[u8]]) -> Reading? {
  line = lines.last() else return Reading { rebuilder: Rebuilder {}, catalog }
  if lines.size > Int.max_value() or line.size > max_line_size { return none }
  (try reading_of(catalog, lines[..lines.size - 1])).after(lines.size, line)
}

fn Reading.after(self, line_number: Int, line: [u8]) -> Reading? {
  var next = self
  next.rebuilder.read_line(edit next.catalog, line_number, line) catch _ { return none }
  next
}
