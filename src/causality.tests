test "order is carried through a chain of threads, and no further" {
  var order = Causality()
  before_send = order.add(0, none, none)
  send = order.add(0, before_send, none)
  after_send = order.add(0, send, none)
  before_receive = order.add(1, none, none)
  relay = order.add(1, before_receive, send)
  last = order.add(2, none, relay)

  expect order.forces(before_send, last) and order.forces(before_receive, last)
  expect not order.forces(after_send, last) and not order.forces(last, after_send)
  expect not order.forces(send, before_receive)
}

type FewThreads = Int where 0 <= it < 4

test "agrees with following the causes" (steps: List<(FewThreads, u8?)>) {
  var order = Causality(), latest = Map<Int, Size>(), pasts = List<Set<Int>>()
  for event, (thread, pick) in steps {
    previous: Size? = latest.get(thread)
    source: Size? = if pick is some(n) and event > 0 { Int(n) % event } else { none }
    latest[thread] = order.add(thread, previous, source)

    var past = Set.of([event])
    if previous is some(cause) { past.add_all(pasts[cause]) }
    if source is some(cause) { past.add_all(pasts[cause]) }
    pasts.push(past)
  }

  for later, past in pasts {
    for earlier in 0..pasts.size { expect order.forces(earlier, later) == past.has(earlier) }
  }
}
