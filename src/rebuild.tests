import ./catalog { SeriesId }
import ./helpers { log, run_of }
import ./programs { log_of, renumbered_log_of, traces_for }

fn rebuilt(short: Str) -> Run { run_of(log(short)) }

// Returns whether two logs end with events of the same series.
fn last_events_correspond(a: Str, b: Str) -> Bool {
  var known = Catalog()
  last_series(edit known, a) == last_series(edit known, b)
}

fn last_series(edit known: Catalog, short: Str) -> SeriesId {
  events = rebuild(edit known, "a", log("{short}; pass")).history.events
  events[events.size - 1].series
}

fn refusal(short: Str) -> Text {
  _ = rebuilt(short) catch e { return "{e.line else 0}: {e.message}" }
  "accepted"
}

test "threads are matched by who created them, and not by number or by when" {
  expect last_events_correspond(
    "1 spawn 2; 1 spawn 3; 2 spawn 4; 3 spawn 5; 4 read x",
    "9 spawn 3; 9 spawn 2; 2 spawn 4; 3 spawn 5; 5 read y",
  )
  expect not last_events_correspond(
    "1 spawn 2; 1 spawn 3; 2 read x",
    "1 spawn 3; 1 spawn 2; 2 read x",
  )
}

test "an extra thread of another kind doesn't shift the match" {
  expect last_events_correspond("1 spawn 2; 2 read x", "1 spawn 2 @ timer; 1 spawn 3; 3 read x")
  expect last_events_correspond("1 spawn 2 a; 2 read x", "1 spawn 2 b; 1 spawn 3 a; 3 read x")
}

test "created objects are matched in whatever order they're used" {
  expect last_events_correspond(
    "1 new a; 1 new b; 1 read a; 1 read b",
    "1 new b; 1 new a; 1 read a",
  )
  expect not last_events_correspond("1 read a; 1 read b", "1 read b")
}

test "a number that's used again stands for something new" {
  expect last_events_correspond(
    "1 spawn 2; 1 new x; 1 join 2; 1 spawn 2; 1 new x; 2 read x",
    "1 spawn 2; 1 new x; 1 join 2; 1 spawn 3; 1 new y; 3 read y",
  )
}

test "threads and objects are named for their creators" {
  var known = Catalog()
  id = last_series(edit known, "1 spawn 2 w; 1 spawn 3 w; 3 spawn 4; 3 new x box; 4 read x")
  series = known.series(id)
  expect known.thread_name(series.thread) == "main/w#2/(p)"
  expect series.target is :created(object) and known.describe_object(object) == "box of main/w#2"
}

test "a spawn and a join force order" {
  order =
    rebuilt("1 write x; 1 spawn 2; 1 read x; 2 write x; 1 join 2; 1 read x; pass").history.order
  expect order.forces(0, 3) and order.forces(3, 5)
  expect not order.forces(2, 3)
}

test "a run ends at its first failure, even after a pass" {
  run = rebuilt("1 read x; pass; fail first; 1 write x; nonsense; fail second; pass")
  expect run.verdict == :failed(Failure { line: 3, message: "first" })
    and run.history.events.size == 1
}

test "a byte-order mark isn't part of the first thread's number" {
  expect rebuilt("\u{feff}1 read x; 1 read x; pass").history.tracks.size == 1
  expect rebuilt("\u{feff}\u{feff} read x; \u{feff} read x; pass").history.tracks.size == 1
}

test "a thread's number may begin with #" {
  expect last_events_correspond(
    "1 spawn 2; 2 read x",
    each("1 spawn #2; #2 read x", "#1 spawn 2; 2 read x", "#1 spawn #; # read x"),
  )
}

test "other lines that begin with # are still comments" {
  expect rebuilt("# run 7; 1 spawn 2; #2 read x; # 2 read x; pass").history.events.size == 1
  expect rebuilt("# run 7; #1 spawn #2; # 2 read x; ## note; pass").history.events.size == 1
}

test "a damaged line isn't skipped because its thread's number begins with #" {
  expect refusal("1 spawn #2; #2 peek x; pass") == "2: {entries.Malformed.unknown_action.message}"
  expect refusal("#1 spawn #2; #3 read x; pass") == "2: {Unclear.comment.message}"
}

test "a first comment that reads as an event is refused, with advice" {
  expect refusal("# new run @ noon; 1 read x; pass") == "2: {Unclear.comment.message}"
}

test "a thread called fail is refused, and doesn't fail the run" {
  expect refusal("1 spawn fail; fail read x @ p; pass") == "1: {Unclear.called_fail.message}"
  expect refusal("fail spawn 2 @ p; 2 read x; pass") == "1: {Unclear.failure.message}"
}

test "a failure's message may read as an event, once the log has had one" {
  expect rebuilt("1 read fail; pass; fail lock timeout @ a.c:3").verdict
    == :failed(Failure { line: 3, message: "lock timeout @ a.c:3" })
}

test "a second @ doesn't change what's a comment or a failure" {
  expect refusal("# a @ b @ c; 1 read x; # read x @ b @ c; fail read x @ b @ c; 1 read x @ b @ c")
    == "accepted"
  expect refusal("#1 read x @ b @ c; pass") == "1: {entries.Malformed.second_at.message}"
  expect refusal("fail read x @ b @ c; pass") == "1: {Unclear.failure.message}"
}

test "a log that can't be a whole run is refused" {
  expect refusal("1 read x") == "0: there's no pass or fail line, so the log may be cut short"
  expect refusal("1 read x; 1 peek x; pass") == "2: {entries.Malformed.unknown_action.message}"
  expect refusal("1 read x; 2 read x; pass") == "2: {causes.Impossible.unknown_thread.message}"
  expect refusal("1 join 2; pass") == "1: {causes.Impossible.unknown_thread.message}"
  expect refusal("1 spawn 2; 1 join 2; 2 read x; pass")
    == "3: {causes.Impossible.after_join.message}"
  expect refusal(each("1 spawn 1", "1 join 1")) == "1: {causes.Impossible.own_thread.message}"
}

test "a message forces order, and a lock doesn't" {
  sent = rebuilt("1 spawn 2; 1 write x; 1 send q; 2 recv q; 2 read x; pass")
  expect sent.history.order.forces(1, 4)

  locked = rebuilt("1 spawn 2; 1 lock m; 1 write x; 1 unlock m; 2 lock m; 2 read x; pass")
  expect not locked.history.order.forces(2, 5)
}

test "messages arrive oldest first, unless they have ids" {
  plain = rebuilt("1 spawn 2; 1 send q; 1 send q; 2 recv q; pass").history.order
  expect plain.forces(1, 3) and not plain.forces(2, 3)
  expect rebuilt("1 spawn 2; 1 send q a; 1 send q b; 2 recv q b; pass").history.order.forces(2, 3)
}

test "a lock may nest, but has one holder" {
  start = "1 spawn 2; 1 lock m; 1 lock m; 1 unlock m"
  expect refusal("{start}; 1 unlock m; 2 lock m; pass") == "accepted"
  expect refusal("{start}; 2 lock m") == "5: {LockMisuse.already_held.message}"
  expect refusal("{start}; 2 unlock m") == "5: {LockMisuse.not_held.message}"
  expect refusal("1 unlock m") == "1: {LockMisuse.not_held.message}"
}

test "a message is received once, after it's sent" {
  not_sent = causes.Impossible.not_sent.message
  expect refusal("1 send q a; {each("1 recv q b", "1 recv r a", "1 recv q")}") == "2: {not_sent}"
  expect refusal("1 send q; 1 recv q; 1 recv q") == "3: {not_sent}"
}

test "any use of a freed object that had no new is refused, with advice" {
  action = each("read", "write", "free", "lock", "unlock", "send", "recv")
  start = each("1 read x; 1 free x", "1 free x; pass", "1 spawn 2; 2 free x")
  expect refusal("{start}; 1 {action} x; pass") == "3: {Unclear.reuse.message}"
}

test "a freed number may be a thread's or a message's, or come after the failure" {
  expect refusal("1 free x; 1 spawn x; x send q x; 1 join x; 1 recv q x; fail; 1 read x")
    == "accepted"
}

type Use = new | free | read | write

test "a log is refused at the first use of a freed number that had no new" (
  uses: List<(Use, Bool)>,
) {
  first_bad = List.filled_by(uses.size, at => at).find_where(at => {
    (use, number) = uses[at]
    use is not :new and uses[..at].has((:free, number)) and not uses[..at].has((:new, number))
  })

  lines = uses.map(((use, number)) => "1 {use.name} {number}; ").join("")
  expect refusal("{lines}pass")
    == if first_bad is some(at) { "{at + 1}: {Unclear.reuse.message}" } else { "accepted" }
}

const like_verdicts: List<Text> = [
  "pass", "pass1", "passed", "passenger", "fail1", "fail:", "failed", "failover",
]

test "a log that's cut anywhere before its verdict is refused" (seed: u64) {
  // The first trace fails, and the second passes.
  trace = traces_for(seed)[each(0, 1)]
  whole = each(log_of(trace, seed), renumbered_log_of(trace, seed, like_verdicts))
  expect whole.ends_with("pass\n") or whole.ends_with("fail\n")
  for size in 0..whole.size - 1 {
    cut = whole.bytes[..size]

    // What's left of a first line can be the whole log of a run with no events.
    if cut.trim() == "pass".bytes or cut.trim() == "fail".bytes { continue }
    expect run_of(cut) fails BadLog { .. }
  }
}

test "a last line that may be the start of an event isn't a pass" {
  expect refusal("1 spawn passenger; pass") == "2: {Unclear.verdict.message}"
  expect not run_of("1 spawn passenger @ p\npass\n").has_failed()
  expect rebuilt("1 spawn passenger; fail; pass").has_failed()
}

test "a last line that may be the start of an event isn't a failure" {
  expect refusal("1 spawn failover; fail") == "2: {Unclear.verdict.message}"
  expect run_of("1 spawn failover @ p\nfail\n").has_failed()
  expect rebuilt(each("1 spawn failover; fail why", "1 spawn passenger; fail")).has_failed()
}

// Some of these logs' threads begin with #, and their damaged lines mustn't pass for comments.
test "a log is refused at any event that runs into the next, or has an @ in a number" (
  seed: u64,
  position: u16,
) {
  var lines = log_of(traces_for(seed)[1], seed).lines().filter_map(line => {
    if line.is_empty() { none } else { copy line }
  })

  at = Int(position) % (lines.size - 2)
  if each(true, false) {
    next = lines.remove(at + 1)
    lines[at].add(each("", " ") + next)
  } else {
    var words = lines[at].words().map(word => copy word)
    words[each(2, words.size - 3)].add(each("@", "@1b6d"))
    lines[at] = words.join(" ")
  }

  expect run_of(lines.join("\n") + "\n") fails BadLog { line: some(line), .. } and line == at + 1
}
