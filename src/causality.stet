// Which events of one run are forced to come before which others, kept as vector clocks.
// Events are numbered in the order they're added, and threads by small indexes. An index only means
// something within its run, unlike a ThreadId.
import ./clocks { Clock, Clocks }

// An event comes after every event of thread t whose number is below its clock's entry for t.
// It shares its predecessor's clock unless it hears from another thread, so a clock's entry
// for the event's own thread is out of date, and isn't used.
type Stamp { thread: Size, clock: Clock }

pub type Causality { stamps: List<Stamp> = [], clocks: Clocks = Clocks() }
  claim every stamp in @stamps { @clocks.has(stamp.clock) }
  claim every stamp in @stamps {
    every thread: Size { @clocks.at(stamp.clock, thread) <= @stamps.size }
  }

pub fn Causality.new() -> Causality { Causality {} }

pub fn Causality.event_count(self) -> Size { @stamps.size }

pub fn Causality.thread_index_of(self, event: Size) -> Size {
  require event < @event_count()

  @stamps[event].thread
}

// Returns true if `later` can't happen until `earlier` has, or is the same event.
pub fn Causality.forces(self, earlier: Size, later: Size) -> Bool {
  require earlier < @event_count(), later < @event_count()

  earlier < @horizon(later, @thread_index_of(earlier))
}

// Adds an event of `thread`. `previous` is that thread's last event, or else the one that started
// it. `source` is the send that the event receives, or the end of the thread that it joins.
pub fn Causality.add(edit self, thread: Size, previous: Size?, source: Size?) -> Size {
  require previous is not some(event) or event < @event_count()
  require source is not some(event) or event < @event_count()
  claim result == (old self).event_count() and @event_count() == result + 1
  claim @thread_index_of(result) == thread and @forces(result, result)

  // The new event comes after its own thread's events, after whatever its two causes come after,
  // and after nothing else. So a chain of causes is followed however long it is.
  claim every earlier in 0..result {
    @forces(earlier, result)
      == ((old self).thread_index_of(earlier) == thread
        or (previous is some(cause) and (old self).forces(earlier, cause))
        or (source is some(cause) and (old self).forces(earlier, cause)))
  }

  // What was settled stays settled, and nothing that's there already has to wait for the new event.
  claim every earlier in 0..result {
    @thread_index_of(earlier) == (old self).thread_index_of(earlier)
      and not @forces(result, earlier)
  }

  claim every earlier in 0..result {
    every later in 0..result { @forces(earlier, later) == (old self).forces(earlier, later) }
  }

  own = @heard_from(previous, thread)
  news = @heard_from(source, thread)
  @stamps.push(Stamp { thread, clock: @clocks.merged(own, news) })
  @stamps.size - 1
}

// The events of `thread` with numbers below this are forced to come no later than `event`.
fn Causality.horizon(self, event: Size, thread: Size) -> Size {
  require event < @event_count()

  stamp = @stamps[event]
  if stamp.thread == thread { event + 1 } else { @clocks.entry(stamp.clock, thread) }
}

// Returns what a cause tells `listener` of the other threads.
fn Causality.heard_from(edit self, cause: Size?, listener: Size) -> Clock {
  require cause is not some(event) or event < @event_count()
  claim @stamps == old @stamps and @clocks.keeps(old @clocks) and @clocks.has(result)
  claim every thread: Size {
    if thread == listener {
      @clocks.at(result, thread) <= @stamps.size
    } else {
      @clocks.at(result, thread)
        == if cause is some(event) { (old self).horizon(event, thread) } else { 0 }
    }
  }

  event = cause else return clocks.blank
  stamp = @stamps[event]
  if stamp.thread == listener { return stamp.clock }
  @clocks.with_entry(stamp.clock, stamp.thread, event + 1)
}
