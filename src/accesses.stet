// One run's reads, writes and frees, arranged for finding the triples of an interruption.
import ./catalog { Catalog, Site }
import ./runs { Run }

// All the triples that have these sites, on objects that have this name.
pub data Interruption { object_name: Str, a: Site, b: Site, c: Site }

// Three accesses to one object. C is the next one after A by A's thread, and B is another thread's.
// Where A's thread never accessed the object again, there's no C.
pub data Triple { a: Size, b: Size, c: Size? }

pub fn Triple.has_b_between(self) -> Bool { @a < @b and (@c is not some(c) or @b < c) }

// How far it is from the first of the events to the last.
pub fn Triple.span(self) -> Int { max(@b, @c else @a) - min(@a, @b) }

pub data Access { object_name: Str, site: Site, object: Size, thread: Size }

pub fn access_at(catalog: Catalog, run: Run, event: Size) -> Access? {
  from catalog

  id = run.history.events[event].series
  series = catalog.series(id)
  if series.action is not :read | :write | :free { return none }
  Access {
    object_name: catalog.object_name(series.target),
    site: series.site(),
    object: run.object_of(id) else panic("an access has an object"),
    thread: run.history.order.thread_index_of(event),
  }
}

// From an access to its thread's next one of that object, or else to the end of the run.
data Gap { thread: Size, a: Size, c: Size? }

// One thread's accesses to one object at one site, in order.
data Visits { thread: Size, events: [Size] }

type ByObject<T> = Map<Size, List<T>>

pub type Accesses {
  pub readonly run: read Run,
  // By object name, and the sites of A and C.
  gaps: Map<(Str, Site, Site?), ByObject<Gap>> = Map(),
  visits: Map<(Str, Site), ByObject<Visits>> = Map(),
}

pub fn Accesses.new(catalog: Catalog, run: Run) -> Accesses {
  claim identical(result.run, run)

  var accesses = Accesses { run }
  for _, track in run.history.tracks {
    access = access_at(catalog, run, track.events[0]) else continue
    edit by_object = accesses.visits.get_or_insert((access.object_name, access.site), Map())
    by_object.get_or_insert(access.object, [])
      .push(Visits { thread: access.thread, events: track.events })
  }

  // Each thread's latest access to each object.
  var latest = Map<(Size, Size), (Size, Access)>()
  for event in 0..run.history.events.size {
    access = access_at(catalog, run, event) else continue
    edit previous = latest.get_or_insert((access.thread, access.object), (event, access))
    if previous.0 < event { accesses.add_gap(previous.0, previous.1, event, access.site) }
    previous = (event, access)
  }

  for _, (event, access) in latest { accesses.add_gap(event, access, none, none) }
  accesses
}

fn Accesses.add_gap(edit self, a: Size, access: Access, c: Size?, c_site: Site?) {
  from access

  edit by_object = @gaps.get_or_insert((access.object_name, access.site, c_site), Map())
  by_object.get_or_insert(access.object, []).push(Gap { thread: access.thread, a, c })
}

// Lists each object name and site that the run has, with each site that came next there, if any
// did.
pub fn Accesses.sequels(self) -> List<(Str, Site, Site?)> { @gaps.keys() }

// Whether to look for an interruption's whole triples, or for an A that had no C.
pub type Ending = with_c | without_c

// Whether this is one of the interruption's triples, going by the accesses as they were filed.
pub spec fn Accesses.holds(
  self,
  interruption: Interruption,
  ending: Ending,
  triple: Triple,
) -> Bool {
  c_site: Site? = if ending is :with_c { interruption.c } else { none }
  @gaps.get((interruption.object_name, interruption.a, c_site)) is some(gaps)
    and @visits.get((interruption.object_name, interruption.b)) is some(visits)
    and any object, own in gaps {
      visits.get(object) is some(others) and any gap in own {
        gap.a == triple.a
          and gap.c == triple.c
          and any other in others { other.thread != gap.thread and other.events.has(triple.b) }
      }
    }
}

pub spec fn Accesses.lacks(self, interruption: Interruption) -> Bool {
  every triple: Triple { not @holds(interruption, :with_c, triple) }
}

pub fn Accesses.has_any_triple(self, interruption: Interruption) -> Bool {
  claim result or @lacks(interruption)

  gaps = @gaps.get((interruption.object_name, interruption.a, interruption.c)) else return false
  visits = @visits.get((interruption.object_name, interruption.b)) else return false
  if gaps.size < visits.size {
    gaps.any((object, own) => visits.get(object) is some(others) and has_two_threads(own, others))
  } else {
    visits.any((object, others) => gaps.get(object) is some(own) and has_two_threads(own, others))
  }
}

fn has_two_threads(own: [Gap], others: [Visits]) -> Bool {
  own.any(gap => others.any(other => other.thread != gap.thread))
}

// Offers triples to `test` until it accepts one. Two loops make far too many to offer them all, so
// these are the ones with B between, and those with a thread's nearest B on either side. A farther
// B spans more, and is forced if the nearer one is.
pub fn Accesses.has_triple(
  self,
  interruption: Interruption,
  ending: Ending,
  test: fn(Triple) -> Bool,
) -> Bool {
  c_site: Site? = if ending is :with_c { interruption.c } else { none }
  gaps = @gaps.get((interruption.object_name, interruption.a, c_site)) else return false
  visits = @visits.get((interruption.object_name, interruption.b)) else return false

  // One site may touch all the objects of a run, and the other just a few.
  for at in 0..min(gaps.size, visits.size) {
    object = if gaps.size < visits.size { gaps.key_at(at) } else { visits.key_at(at) }
    own = gaps.get(object) else continue
    others = visits.get(object) else continue
    for other in others {
      for gap in own {
        if gap.thread == other.thread { continue }
        after_a = other.events.partition_point(event => event < gap.a)
        for b in other.events[max(after_a - 1, 0)..] {
          if test(Triple { a: gap.a, b, c: gap.c }) { return true }
          if gap.c is some(c) and b > c { break }
        }
      }
    }
  }

  false
}
