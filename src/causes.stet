// Finds each event's direct causes in a log's own words, and keeps the order that they force.
part guarantees

import ./causality { Causality }
import ./entries { Action, Step }

// The last step that the thread which now has this number took, or else the one that started it.
spec fn latest(steps: [Step], number: Str) -> Int? {
  claim if result is some(at) { 0 <= at < steps.size }

  step = steps.last() else return none
  if step.thread == number or (step.action is :spawn and step.target == number) {
    return steps.size - 1
  }

  latest(steps[..steps.size - 1], number)
}

// The sends with this id that are waiting on the channel which now has this number, oldest first.
spec fn waiting(steps: [Step], channel: Str, id: Str) -> [Int] {
  claim every send in result { 0 <= send < steps.size }

  step = steps.last() else return []
  before = waiting(steps[..steps.size - 1], channel, id)
  if step.target != channel { return before }
  match step.action {
    :new => []
    :send if step.name == id => before + [steps.size - 1]
    :recv if step.name == id and before.size > 0 => before[1..]
    else => before
  }
}

// What a step waits for besides its own thread: the end of the thread that it joins, or the send
// that it receives.
spec fn source(before: [Step], step: Step) -> Int? {
  match step.action {
    :join => latest(before, step.target)
    :recv => waiting(before, step.target, step.name).first()
    else => none
  }
}

spec fn leads_to(order: Causality, earlier: Size, cause: Int?) -> Bool {
  cause is some(at)
    and 0 <= at < order.event_count()
    and earlier < order.event_count()
    and order.forces(earlier, at)
}

spec fn is_all_sent(steps: [Step]) -> Bool {
  every at, step in steps {
    if step.action is :recv { source(steps[..at], step) is not none }
  }
}

// Each step comes after its two direct causes, after all that they come after, and nothing else.
pub spec fn is_order_of(order: Causality, steps: [Step]) -> Bool {
  order.event_count() == steps.size and is_all_sent(steps) and every later in 0..steps.size {
    every earlier in 0..steps.size {
      order.forces(earlier, later)
        == (earlier == later
          or leads_to(order, earlier, latest(steps[..later], steps[later].thread))
          or leads_to(order, earlier, source(steps[..later], steps[later])))
    }
  }
}

// No run could have had this step.
pub table Impossible | message: Str {
  unknown_thread     | "no earlier line spawns this thread, so it can't be matched with other runs"
  after_join         | "this thread has already been joined"
  own_thread         | "a thread can't spawn or join itself"
  not_sent           | "no earlier line sends this message, or it has already been received"
}

// Threads are indexed in the order that they start.
type Thread { index: Size, latest: Size, is_joined: Bool = false }

// The sends that haven't been received, by channel and message id.
type Mail { channels: Map<Text, Map<Text, Deque<Size>>> = Map() }

spec fn Mail.sends(self, channel: Str, id: Str) -> [Int] {
  if @channels.get(channel) is some(ids) and ids.get(id) is some(sends) {
    sends.items()
  } else {
    []
  }
}

spec fn Mail.follows(self, steps: [Step]) -> Bool {
  every channel: Text {
    every id: Text { @sends(channel, id) == waiting(steps, channel, id) }
  }
}

fn Mail.oldest(self, step: Step) -> Size? {
  claim result == @sends(step.target, step.name).first()

  try (try (try @channels.get(step.target)).get(step.name)).first()
}

fn Mail.add(edit self, step: Step, event: Size) {
  claim every channel: Text {
    every id: Text {
      spec before = (old self).sends(channel, id)
      @sends(channel, id)
        == if step.target != channel {
          before
        } else {
          match step.action {
            :new => []
            :send if step.name == id => before + [event]
            :recv if step.name == id and before.size > 0 => before[1..]
            else => before
          }
        }
    }
  }

  match step.action {
    :new => _ = @channels.swap_remove(step.target)
    :send =>
      @channels.get_or_insert(step.target, Map()).get_or_insert(step.name, Deque()).push_back(event)
    :recv => if edit @channels.get(step.target) is some(ids)
        and edit ids.get(step.name) is some(sends) {
      sends.pop_front()
    }
    :spawn | :join | :free | :read | :write | :lock | :unlock => {}
  }
}

pub type Causes {
  pub readonly order: Causality = Causality(),
  pub readonly steps: ProofOnly<List<Step>> = proof_only([]),
  // What the log's numbers stand for just now. A spawn may use one again.
  threads: Map<Text, Thread> = Map(),
  thread_count: Size = 1,
  mail: Mail = Mail {},
}
  claim is_order_of(@order, @steps)

  // The rest say why the next step will keep that true.
  claim @mail.follows(@steps)
  claim every number: Text { @threads.get(number)?.latest == latest(@steps, number) }
  claim @thread_count > 0
    and every event in 0..@order.event_count() { @order.thread_index_of(event) < @thread_count }
  claim every _, thread in @threads {
    thread.index < @thread_count
      and thread.latest < @order.event_count()
      and every event in 0..@order.event_count() {
        if @order.thread_index_of(event) == thread.index { @order.forces(event, thread.latest) }
      }
  }
  claim every a, one in @threads {
    every b, other in @threads { a == b or one.index != other.index }
  }

pub fn Causes.new() -> Causes { Causes {} }

pub fn Causes.into_order(take self) -> Causality { take @order }

pub fn Causes.thread_index(self, number: Str) -> Size? { @threads.get(number)?.index }

pub fn Causes.has_thread_starting(self, prefix: Str) -> Bool {
  @threads.any((number, _) => number.starts_with(prefix))
}

// Adds the next step, and returns its source.
pub fn Causes.add(edit self, step: Step) -> Size? {
  claim if succeeds {
    identical(@steps, old @steps + [step]) and result == source(old @steps, step)
  }

  var actor = 0, previous: Size? = none
  if @order.event_count() > 0 {
    thread = @threads.get(step.thread) else fail Impossible.unknown_thread
    if thread.is_joined { fail Impossible.after_join }
    (actor, previous) = (thread.index, thread.latest)
  }

  if step.action is :spawn | :join and step.target == step.thread { fail Impossible.own_thread }
  var cause: Size? = none
  if step.action is :recv { cause = @mail.oldest(step) else fail Impossible.not_sent }
  if step.action is :join {
    edit joined = @threads.get(step.target) else fail Impossible.unknown_thread
    joined.is_joined = true
    cause = joined.latest
  }

  event = @order.add(actor, previous, cause)
  @threads[step.thread] = Thread { index: actor, latest: event }
  if step.action is :spawn {
    @threads[step.target] = Thread { index: @thread_count, latest: event }
    @thread_count += 1
  }

  @mail.add(step, event)
  @steps = proof_only(@steps + [step])
  cause
}
