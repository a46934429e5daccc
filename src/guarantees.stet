// What a rebuilt run's order means to someone who reads its log. These say it without the terms
// that causes.stet uses, so that a slip in one of those would show here.
part of causes

pub proof fn chains_are_followed(order: Causality, steps: [Step], a: Size, b: Size, c: Size) {
  require is_order_of(order, steps), max(a, max(b, c)) < steps.size
  require order.forces(a, b) and order.forces(b, c)
  claim order.forces(a, c)
  decreases c

  if b == c { return }
  if latest(steps[..c], steps[c].thread) is some(cause) and order.forces(b, cause) {
    chains_are_followed(order, steps, a, b, cause)
  }

  if source(steps[..c], steps[c]) is some(cause) and order.forces(b, cause) {
    chains_are_followed(order, steps, a, b, cause)
  }
}

spec fn spawns(step: Step, thread: Str) -> Bool { step.action is :spawn and step.target == thread }

// A thread's spawn, its own events and its join stay in that order, until its number is used again.
pub proof fn threads_keep_order(order: Causality, steps: [Step], thread: Str, a: Size, b: Size) {
  require is_order_of(order, steps), a < b < steps.size
  require steps[a].thread == thread or spawns(steps[a], thread)
  require steps[b].thread == thread or (steps[b].action is :join and steps[b].target == thread)
  require every at in a + 1..b { not spawns(steps[at], thread) }
  claim order.forces(a, b)
  decreases b

  latest_is_last(steps[..b], thread, a)
  if latest(steps[..b], thread) is some(last) and last > a {
    threads_keep_order(order, steps, thread, a, last)
  }
}

proof fn latest_is_last(steps: [Step], thread: Str, a: Size) {
  require a < steps.size, steps[a].thread == thread or spawns(steps[a], thread)
  claim latest(steps, thread) is some(last)
    and last >= a
    and (steps[last].thread == thread or spawns(steps[last], thread))
}

spec fn is_message(step: Step, action: Action, channel: Str, id: Str) -> Bool {
  step.action == action and step.target == channel and step.name == id
}

spec fn count_of(steps: [Step], action: Action, channel: Str, id: Str) -> Int {
  steps.count(step => is_message(step, action, channel, id))
}

// Whether the channel's number stands for one channel from `start`, where it's new, to the end.
spec fn lives_from(steps: [Step], channel: Str, start: Size) -> Bool {
  start <= steps.size
    and (start == 0 or (steps[start - 1].action is :new and steps[start - 1].target == channel))
    and every at in start..steps.size {
      not (steps[at].action is :new and steps[at].target == channel)
    }
}

// A channel's nth receive of an id comes after its nth send of that id.
pub proof fn messages_keep_order(
  order: Causality,
  steps: [Step],
  channel: Str,
  id: Str,
  start: Size,
  a: Size,
  b: Size,
) {
  require is_order_of(order, steps), start <= a < b < steps.size
  require lives_from(steps[..b], channel, start)
  require is_message(steps[a], :send, channel, id) and is_message(steps[b], :recv, channel, id)
  require count_of(steps[start..a], :send, channel, id)
    == count_of(steps[start..b], :recv, channel, id)
  claim order.forces(a, b)

  place_in_queue(steps, channel, id, start, a, b)
}

proof fn place_in_queue(steps: [Step], channel: Str, id: Str, start: Size, a: Size, end: Size) {
  require is_all_sent(steps), end <= steps.size, start <= a < steps.size
  require lives_from(steps[..end], channel, start), is_message(steps[a], :send, channel, id)

  spec queue = waiting(steps[..end], channel, id)
  spec received = count_of(steps[start..end], :recv, channel, id)
  spec place = count_of(steps[start..a], :send, channel, id) - received
  claim queue.size == count_of(steps[start..end], :send, channel, id) - received
  claim if a < end and place >= 0 { place < queue.size and queue[place] == a }

  decreases end

  if end > start { place_in_queue(steps, channel, id, start, a, end - 1) }
}
