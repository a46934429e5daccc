// A slow model of the ranking, written from README.md. It tries every pair in every run, and
// follows causes one at a time.
import ./catalog { Catalog, Operation }
import ./helpers { Study, run_of }
import ./ordering_ranking { rank_orderings }
import ./orderings { Ordering, ordering_row }
import ./programs { Act, Trace, is_declared, log_of, logs_of, traces_for }
import ./runs { Run }

pub data Kind { thread: Text, action: Text, place: Text, target: Text }
pub data Key { kind: Kind, earlier: Int }
pub data Replay { trace: Trace, keys: List<Key>, pasts: List<Set<Int>> }

// The runs with the ordering and with its opposite, among the failing and then the passing.
pub type Votes = (Int, Int, Int, Int)

pub fn replay(trace: Trace) -> Replay {
  var keys = List<Key>(), pasts = List<Set<Int>>()
  for index, act in trace.acts {
    kind = kind_of(trace.acts[..index + 1])
    keys.push(Key { kind, earlier: keys.count(key => key.kind == kind) })
    var past = Set.of([index])
    for earlier in 0..index {
      if causes(trace.acts, earlier, index) { past.add_all(pasts[earlier]) }
    }

    pasts.push(past)
  }

  Replay { trace, keys, pasts }
}

// Describes the last of these acts.
fn kind_of(acts: [Act]) -> Kind {
  act = acts[acts.size - 1]
  var target = copy act.target
  if act.action is not "spawn" | "join" and not is_declared(act.target) {
    alike = acts.filter(other => {
      Act { ..other, target: act.target, id: act.id } == act and not is_declared(other.target)
    })

    target = "{(Set.of(alike.map(other => other.target)).position(act.target) else 0) + 1}"
  }

  Kind { thread: act.thread, action: act.action, place: act.place, target }
}

fn causes(acts: [Act], earlier: Int, later: Int) -> Bool {
  (a, b) = (acts[earlier], acts[later])
  belongs(a, b.thread)
    or (b.action == "join" and belongs(a, b.target))
    or delivers(acts, earlier, later)
}

// The nth receive of a channel and an id gets the nth such send.
pub fn delivers(acts: [Act], send: Int, receive: Int) -> Bool {
  (a, b) = (acts[send], acts[receive])
  (a.action, b.action, a.target, a.id) == ("send", "recv", b.target, b.id)
    and count_alike(acts[..send], a) == count_alike(acts[..receive], b)
}

fn count_alike(acts: [Act], model: Act) -> Int {
  acts.count(
    act => act.action == model.action and act.target == model.target and act.id == model.id
  )
}

fn belongs(act: Act, thread: Str) -> Bool {
  act.thread == thread or (act.action == "spawn" and act.target == thread)
}

fn can_race(a: Act, b: Act) -> Bool {
  actions = [a.action, b.action].sorted().join(" ")
  a.target == b.target
    and a.action != "new"
    and b.action != "new"
    and (actions.contains("free")
      or actions is "read write" | "write write" | "lock lock" | "send send" | "recv recv")
}

// The last act that anything more from the thread would have to follow.
pub fn Replay.progress_of(self, thread: Str) -> Int {
  @trace.acts.find_last_where(act => belongs(act, thread)) else @progress_of(thread.cut_last('/').0)
}

fn Replay.object_of(self, kind: Kind) -> Text? {
  @trace.acts[try @keys.find_where(key => key.kind == kind)].target
}

// Whether some act is of this kind and on this object, except that it has another nth.
fn Replay.counts_differently(self, kind: Kind, object: Str) -> Bool {
  any at, key in @keys {
    @trace.acts[at].target == object
      and key.kind != kind
      and Kind { ..key.kind, target: kind.target } == kind
  }
}

// Whether the run has both acts, and one had to wait for the other.
pub fn Replay.forces(self, one: Key, other: Key) -> Bool {
  @keys.find(one) is some(a) and @keys.find(other) is some(b) and @pasts[max(a, b)].has(min(a, b))
}

// The row of a finding's table that this run belongs in.
pub fn Replay.row(self, first: Key, second: Key) -> Text {
  if @object_of(first.kind) is some(x) and @object_of(second.kind) is some(y) and x != y {
    return "no evidence"
  }

  match (@keys.find(first), @keys.find(second)) {
    (some(a), some(b)) if @trace.has_failed and @pasts[b].has(a) => "no evidence"
    (some(a), some(b)) if not @trace.has_failed and @pasts[a].has(b) => "no evidence"
    (some(a), some(b)) => if a < b { "A, then B" } else { "B, then A" }
    (some(a), none) if @counts_differently(second.kind, @trace.acts[a].target) => "no evidence"
    (none, some(b)) if @counts_differently(first.kind, @trace.acts[b].target) => "no evidence"
    (some(a), none) => {
      had_to_wait = @pasts[@progress_of(second.kind.thread)].has(a)
      if @trace.has_failed and had_to_wait { "no evidence" } else { "A, and no B" }
    }
    (none, some(_)) => "B, and no A"
    (none, none) => "no evidence"
  }
}

pub fn votes_on(replays: [Replay], first: Key, second: Key) -> Votes {
  var votes: Votes = (0, 0, 0, 0)
  for run in replays {
    row = run.row(first, second)
    if row.starts_with("A") {
      if run.trace.has_failed { votes.0 += 1 } else { votes.2 += 1 }
    } else if row.starts_with("B") {
      if run.trace.has_failed { votes.1 += 1 } else { votes.3 += 1 }
    }
  }

  votes
}

pub fn score(votes: Votes) -> Int { votes.0 * votes.3 - votes.1 * votes.2 }

fn suspects(traces: [Trace]) -> Map<(Key, Key), Votes> {
  replays = traces.map(replay)
  var found = Map<(Key, Key), Votes>()
  for run in replays.filter(each_run => not each_run.trace.has_failed) {
    for later, first in run.keys {
      for earlier, second in run.keys[..later] {
        if can_race(run.trace.acts[earlier], run.trace.acts[later])
            and not run.pasts[later].has(earlier) {
          votes = votes_on(replays, first, second)
          if score(votes) > 0 { found[(first, second)] = votes }
        }
      }
    }
  }

  found
}

// Returns the best ordering between each two sites for each object name, best first, with ties
// broken as NOTES.md says.
pub fn ranking_of(traces: [Trace]) -> List<(Key, Key)> {
  kinds = Set.of(traces.map(replay).flat_map(run => run.keys.map(key => key.kind)))
  var ranked = suspects(traces).entry_list(), groups = Set<Text>()
  ranked.sort_by(entry => {
    (first, second) = entry.key
    appearance =
      (kinds.position(first.kind) else 0, kinds.position(second.kind) else 0, first.earlier)
    (-score(entry.value), first.earlier + second.earlier, first.kind.action == "lock", appearance)
  })

  ranked.retain(entry => groups.add(group_of(entry.key.0, entry.key.1)))
  ranked.map(entry => entry.key)
}

fn group_of(first: Key, second: Key) -> Text {
  name = if is_declared(first.kind.target) { first.kind.target.cut('#').0.cut(' ').0 } else { "" }
  "{name}: {first.kind.action} {first.kind.place} {second.kind.action} {second.kind.place}"
}

// Puts one of the tool's operations in the model's terms.
fn key_of(known: Catalog, operation: Operation) -> Key {
  series = known.series(operation.series)
  target = match series.target {
    :thread(id) => known.thread_name(id)
    :created(id) => known.describe_object(id)
    :undeclared(nth) => "{nth}"
  }

  thread = known.thread_name(series.thread)
  kind = Kind { thread, action: series.action.name, place: known.place(series.place), target }
  Key { kind, earlier: operation.index }
}

// Returns the number of findings.
fn compare_with_model(seed: u64) -> Int {
  traces = traces_for(seed)
  Study { catalog: known, runs: rebuilt } = Study(logs_of(traces, 0))
  expected = suspects(traces)
  var best = Map<Text, Int>(), ranked = Map<Text, Int>()
  for (first, second), votes in expected {
    edit top = best.get_or_insert(group_of(first, second), 0)
    top = max(top, score(votes))
  }

  findings = rank_orderings(known, rebuilt)
  for found in findings {
    first = key_of(known, found.ordering.first)
    second = key_of(known, found.ordering.second)
    expect expected.get((first, second))
      == (
        found.failing.with_ordering(),
        found.failing.with_opposite(),
        found.passing.with_ordering(),
        found.passing.with_opposite(),
      )

    ranked[group_of(first, second)] = found.separation()
  }

  expect ranked == best and findings.size == best.size
  expect ranked.values().reversed().is_sorted()
  expect findings.map(
    found => (key_of(known, found.ordering.first), key_of(known, found.ordering.second))
  ) == ranking_of(traces)
  findings.size
}

test "the ranking agrees with the model" (seed: u64) { _ = compare_with_model(seed) }

// Returns each ordering that some run has the opposite of, with both acts on one object.
fn reversed_orderings(replays: [Replay], rebuilt: [Run]) -> Set<Ordering> {
  var orderings = Set<Ordering>()
  for number, run in replays {
    operations = List.filled_by(run.keys.size, at => {
      Operation { series: rebuilt[number].history.events[at].series, index: run.keys[at].earlier }
    })

    for later, first in operations {
      for earlier, second in operations[..later] {
        if can_race(run.trace.acts[earlier], run.trace.acts[later]) {
          orderings.add(Ordering { first, second })
        }
      }
    }
  }

  orderings
}

// This goes by what each object really is, and not by the rules for matching objects.
test "a run that's counted as lacking an event really lacks it" (seed: u64) {
  replays = traces_for(seed).map(replay)
  Study { catalog: known, runs: rebuilt } = Study(replays.map(run => log_of(run.trace, seed)))
  for ordering in reversed_orderings(replays, rebuilt) {
    (first, second) = (key_of(known, ordering.first), key_of(known, ordering.second))
    for number, run in replays {
      seen = ordering_row(known, rebuilt[number], ordering)
      if seen is not :first_alone | :second_alone { continue }
      (present, absent) = if seen is :first_alone { (first, second) } else { (second, first) }
      object = run.object_of(present.kind)
      times = run.trace.acts.count(act => {
        Kind {
          thread: act.thread,
          action: act.action,
          place: act.place,
          target: absent.kind.target,
        } == absent.kind and object == act.target
      })

      expect times <= absent.earlier
    }
  }
}

test "a run forces just what following its causes does" (seed: u64) {
  for index, trace in traces_for(seed) {
    order = run_of(log_of(trace, u64(index))).history.order
    for later, past in replay(trace).pasts {
      for earlier in 0..trace.acts.size { expect order.forces(earlier, later) == past.has(earlier) }
    }
  }
}

test "most of the made-up programs have findings to compare" {
  expect List.filled_by(100, seed => compare_with_model(u64(seed))).count(size => size > 0) > 50
}
