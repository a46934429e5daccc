// Makes up small concurrent programs and runs them under random schedules. It uses nothing of the
// tool's, and knows what each thread and object really is.
import random

// `action` is a log's word. `target` is a thread's true name or an object's. Only a message may
// have an `id`.
pub data Act { thread: Text, action: Text, target: Text, id: Text, place: Text }

// A run that has failed may have a `message`, and its log may go on with the lines in `aftermath`.
pub data Trace { acts: List<Act>, has_failed: Bool, message: Text = "", aftermath: List<Text> = [] }

// Each thread, and its creator. A creator starts its threads in this order.
const family: List<(Text, Text)> = [
  ("main/w", "main"),
  ("main/w#2", "main"),
  ("main/w/w", "main/w"),
]

// Each declared object, and its creator. The boxes come first, and the pipe partway through a run.
const creations: List<(Text, Text)> = [
  ("box", "main"),
  ("box#2", "main"),
  ("pipe of main/w", "main/w"),
]

const variables: List<Text> = ["box", "box#2", "x", "y", "either"]
const locks: List<Text> = ["m", "box"]
const channels: List<Text> = ["q", "q", "r", "pipe of main/w"]
const ids: List<Text> = ["", "", "a", "b"]

pub fn is_declared(object: Str) -> Bool { creations.any(creation => creation.0 == object) }

type Script = List<Act>

// With `is_busy`, each thread ends with a loop of accesses and messages, and runs in bursts. So
// they interrupt each other in some runs, forced or not, and not in others.
pub fn traces_for(seed: u64, is_busy: Bool = false) -> List<Trace> {
  var rng = random.new(seed), scripts = List<Script>(), traces = List<Trace>()
  for thread in ["main"] + family.map(member => member.0) {
    var script = script_for(edit rng, thread)
    if is_busy { script += loop_for(edit rng, thread) }
    scripts.push(script)
  }

  for index in 0..rng.between(2, 8) {
    var acts = schedule(edit rng, scripts, is_busy)
    has_failed = index == 0 or (index > 1 and rng.chance(0.5))
    if has_failed and rng.chance(0.5) { acts.truncate(rng.below(acts.size + 1)) }
    traces.push(Trace { acts, has_failed })
  }

  traces
}

fn script_for(edit rng: random.Rng, thread: Str) -> Script {
  children = family.filter(member => member.1 == thread).map(member => member.0)
  var steps = if thread == "main" { [] } else { work(edit rng, 3) }
  for (object, creator) in creations {
    if creator == thread { steps.push(("new", object)) }
  }

  for child in children {
    steps += work(edit rng, 2) + [("spawn", child)]
    if rng.chance(0.15) { steps.push(("join", child)) }
  }

  steps += work(edit rng, 7)
  for child in children {
    if rng.chance(0.5) { steps += [("join", child)] + work(edit rng, 2) }
  }

  steps.map(((action, target)) => {
    id = if action is "send" | "recv" { ids[rng.below(ids.size)] } else { "" }
    Act { thread, action, target, id, place: "f.c:{rng.below(2)}" }
  })
}

fn loop_for(edit rng: random.Rng, thread: Str) -> Script {
  var body = Script()
  for _ in 0..rng.between(1, 3) {
    (action, target) = (["read", "write"][rng.below(2)], ["box", "box", "box#2", "x"][rng.below(4)])
    body.push(Act { thread, action, target, id: "", place: "g.c:{rng.between(9, 10)}" })
    if rng.chance(0.7) {
      body += ["recv", "send"].map(word => Act {
        thread,
        action: word,
        target: "s",
        id: "",
        place: "g.c:1",
      })
    }
  }

  var script = List.filled(rng.between(1, 3), body).flat_map(turn => turn)
  script.push(Act { ..body[0], place: "g.c:11" })
  script
}

fn work(edit rng: random.Rng, most: Size) -> List<(Text, Text)> {
  var steps = List<(Text, Text)>()
  for _ in 0..rng.between(0, most) {
    variable = variables[rng.below(variables.size)]
    channel = channels[rng.below(channels.size)]
    (outer, inner) = (locks[rng.below(locks.size)], locks[rng.below(locks.size)])
    match rng.below(18) {
      0..=3 => steps.push(("read", variable))
      4..=6 => steps.push(("write", variable))
      7 => steps.push(("free", variable))
      8 => steps += [("lock", outer), ("write", variable), ("unlock", outer)]
      9 => {
        steps += [("lock", outer), ("lock", inner), ("write", variable)]
        steps += [("unlock", outer), ("read", variable), ("unlock", inner)]
      }
      10..=14 => steps.push(("send", channel))
      else => steps.push(("recv", channel))
    }
  }

  steps
}

// Runs until every thread has finished or is stuck. Some steps are skipped, as if by a branch, and
// so is a receive that finds no message, or the use of an object that isn't there yet.
// Only an object that has a new is used after it's freed.
fn schedule(edit rng: random.Rng, take scripts: List<Script>, is_busy: Bool) -> List<Act> {
  var acts = List<Act>(), left = scripts, running = 0
  loop {
    ready = List
      .filled_by(left.size, index => index)
      .filter(index => { left[index].first() is some(act) and can_do(act, acts, left) })

    if not (is_busy and ready.has(running) and rng.chance(0.7)) {
      running = rng.choice(ready) else return acts
    }

    var act = left[running].remove(0)
    if act.target == "either" {
      act.target = if rng.chance(0.5) { "x" } else { "y" }
    }

    if act.action == "recv" {
      sends = acts.filter(past => past.action == "send" and past.target == act.target)
      act.id = (rng.choice(sends) else continue).id
      if balance(acts.filter(past => past.id == act.id), "send", "recv", act.target) == 0 {
        continue
      }
    }

    is_there = if is_declared(act.target) {
      act.action == "new" or acts.any(past => past.target == act.target)
    } else {
      not is_freed(act.target, acts)
    }

    is_optional = act.action is "read" | "write" | "recv"
    if is_there and not (is_optional and rng.chance(0.1)) { acts.push(act) }
  }
}

fn is_freed(object: Str, done: [Act]) -> Bool {
  done.any(past => past.action == "free" and past.target == object)
}

fn can_do(act: Act, done: [Act], left: [Script]) -> Bool {
  is_started =
    act.thread == "main" or done.any(past => past.action == "spawn" and past.target == act.thread)
  is_started and match act.action {
    "lock" =>
      balance(done.filter(past => past.thread != act.thread), "lock", "unlock", act.target) == 0
    "join" => not left.any(script => script.any(future => future.thread == act.target))
    else => true
  }
}

// How many more times one action than another was done to the target.
fn balance(acts: [Act], up: Str, down: Str, target: Str) -> Int {
  acts.count(act => act.action == up and act.target == target)
    - acts.count(act => act.action == down and act.target == target)
}

// Words that differ only in spelling, or that mean something else elsewhere in a log.
const odd_words: List<Text> = [
  "1", "01", "10", "11", "-1", "0x1f", "0X1F", "18446744073709551617", "é", "main", "w", "box",
  "read", "spawn", "pass", "passenger", "failure", "Fail", "#", "#1", "#2",
]

// The words that a log has given to one kind of thing, and those that it hasn't used yet.
data Numbers { given: Map<Text, Text> = Map(), unused: List<Text> }

fn shuffled(edit rng: random.Rng, words: [Text]) -> Numbers {
  Numbers { unused: rng.sample(words, words.size) }
}

fn Numbers.of(edit self, name: Str) -> Text {
  if not @given.has(name) {
    @given[name] = @unused.pop() else panic("there are enough words")
  }

  @given[name]
}

// Lets a new thing take over the word of one that the rest of the run doesn't mention.
fn Numbers.reuse(edit self, edit rng: random.Rng, name: Str, rest: [Act]) {
  finished =
    @given.keys().filter(past => not rest.any(act => act.thread == past or act.target == past))
  previous = rng.choice(finished) else return
  if rng.chance(0.8) {
    @given[name] = @given.swap_remove(previous) else panic("it's a key")
  }
}

// Lets an object with no new take over the word of another that's been freed.
fn Numbers.recycle(edit self, edit rng: random.Rng, name: Str, done: [Act]) {
  if @given.has(name) or is_declared(name) { return }
  freed = @given.keys().filter(past => not is_declared(past) and is_freed(past, done))
  previous = rng.choice(freed) else return
  @given[name] = @given.swap_remove(previous) else panic("it's a key")
}

// Writes a trace as a log in which each thread and object goes by its true name.
pub fn plain_log_of(trace: Trace) -> Text {
  written(
    trace.acts.map(act => line_of(act, act.thread, act.target.replace(" ", "_"), act.id)),
    trace,
  )
}

pub fn log_of(trace: Trace, seed: u64, recycles: Bool = false) -> Text {
  renumbered_log_of(trace, seed, odd_words, recycles)
}

// Writes each trace with other numbers than the one before.
pub fn logs_of(traces: [Trace], seed: u64) -> List<Text> {
  List.filled_by(traces.size, index => log_of(traces[index], seed +% u64(index)))
}

// The seed chooses among the words. A thread, an object and a message may share one, and each
// channel has its own IDs. Objects and messages may also be called fail. With `recycles`, a freed
// address may be handed out again with no new.
pub fn renumbered_log_of(trace: Trace, seed: u64, words: [Text], recycles: Bool = false) -> Text {
  other_words = words.filter(word => word != "fail") + ["fail"]
  var rng = random.new(seed), lines = List<Text>(), messages = Map<Text, Numbers>()
  var threads = shuffled(edit rng, words), objects = shuffled(edit rng, other_words)
  for index, act in trace.acts {
    thread = threads.of(act.thread)
    if act.action == "spawn" { threads.reuse(edit rng, act.target, trace.acts[index..]) }
    if act.action == "new" { objects.reuse(edit rng, act.target, trace.acts[index..]) }
    target = if act.action is "spawn" | "join" {
      threads.of(act.target)
    } else {
      if recycles { objects.recycle(edit rng, act.target, trace.acts[..index]) }
      objects.of(act.target)
    }

    edit channel = messages.get_or_insert(act.target, shuffled(edit rng, other_words))
    lines.push(line_of(act, thread, target, if act.id == "" { "" } else { channel.of(act.id) }))
  }

  written(lines, trace)
}

fn line_of(act: Act, thread: Str, target: Str, id: Str) -> Text {
  name = match act.action {
    "spawn" => "w"
    "new" => if act.thread == "main" { "box" } else { "pipe" }
    else => id
  }

  "{thread} {act.action} {target} {name} @ {act.place}\n"
}

// Blank lines keep a line's number from being its event's.
fn written(lines: [Text], trace: Trace) -> Text {
  verdict: Text = if trace.has_failed { "fail {trace.message}" } else { "pass" }
  var log = ""
  for index, line in lines + ["{verdict.trim_end()}\n"] {
    log.add(if index % 4 == 3 { "\n{line}" } else { line })
  }

  for line in trace.aftermath { log.add("{line}\n") }
  log
}

// The line that has this act, or the verdict if it's just past the last.
pub fn line_number(index: Int) -> Int { index + 1 + (index + 1) / 4 }

// The tests that use these programs would still pass if they lost their harder cases.
test "the logs reuse numbers, and their messages overtake each other" {
  var seen = Set<Text>()
  for seed in 0..100 {
    for trace in traces_for(u64(seed)) {
      lines = log_of(trace, u64(seed))
        .lines()
        .filter(line => line != "")
        .map(line => line.words().map(word => copy word))
      for index, act in trace.acts {
        for earlier, past in trace.acts[..index] {
          if past.target != act.target and lines[earlier][2] == lines[index][2] {
            seen.add("{act.action} after {past.action}")
          }
        }

        if act.action == "recv"
            and trace.acts.first_where(past => past.action == "send" and past.target == act.target)
              is some(oldest)
            and not trace.acts[..index].any(past => past.action == "recv")
            and oldest.id != act.id {
          seen.add("overtaking")
        }
      }
    }
  }

  expect seen.has(each("spawn after join", "new after send", "new after write", "overtaking"))
}
