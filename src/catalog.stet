// Identities that mean the same in every run. None of them holds a number from a log, so
// renumbering a log's threads or objects can't change them.
import ./entries { Action }

pub type ThreadId = distinct Int
pub type ObjectId = distinct Int
pub type PlaceId = distinct Int
pub type SeriesId = distinct Int

// A thread or an object is the nth that its creator made with this name, which is its NAME or
// else its place. Only the first thread of a run has no creator.
pub data Origin { creator: ThreadId?, name: Text, nth: Int }

// An object whose creation isn't logged can only be told by how it's used: it's the nth different
// one that this thread has done this action to, at this place.
pub type Target = thread(ThreadId) | created(ObjectId) | undeclared(nth: Int)

// The times that one thread does one thing to one target at one place. Two runs' events correspond
// if they have the same position in the same series.
pub data Series { thread: ThreadId, action: Action, place: PlaceId, target: Target }

// An action at a place in the code, whichever thread does it, and on whichever turn of a loop.
pub data Site { action: Action, place: PlaceId }

pub fn Series.site(self) -> Site { Site { action: @action, place: @place } }

// One of a series' events, counting from 0.
pub data Operation { series: SeriesId, index: Size }

// Ids count up from 0 in the order that things are first seen.
pub type Catalog {
  threads: Set<Origin> = Set(),
  objects: Set<Origin> = Set(),
  places: Set<Text> = Set(),
  all_series: Set<Series> = Set(),
}

pub fn Catalog.new() -> Catalog { Catalog {} }

pub fn Catalog.thread_id(edit self, origin: Origin) -> ThreadId {
  ThreadId(intern(edit @threads, origin))
}

pub fn Catalog.object_id(edit self, origin: Origin) -> ObjectId {
  ObjectId(intern(edit @objects, origin))
}

pub fn Catalog.place_id(edit self, place: Str) -> PlaceId {
  PlaceId(@places.position(place) else intern(edit @places, place))
}

pub fn Catalog.series_id(edit self, series: Series) -> SeriesId {
  SeriesId(intern(edit @all_series, series))
}

pub fn Catalog.series_ids(self) -> List<SeriesId> {
  List.filled_by(@all_series.size, id => SeriesId(id))
}

pub fn Catalog.series(self, id: SeriesId) -> Series { @all_series.key_at(Int(id)) }

pub fn Catalog.place(self, id: PlaceId) -> Str { @places.key_at(Int(id)) }

pub fn Catalog.creator(self, id: ThreadId) -> ThreadId? { @threads.key_at(Int(id)).creator }

// Names a thread by its line of creators, as in main/worker#2/helper.
pub fn Catalog.thread_name(self, id: ThreadId) -> Text {
  var names = List<Text>(), next: ThreadId? = id
  while next is some(thread) {
    origin = @threads.key_at(Int(thread))
    names.push(origin.numbered_name())
    next = origin.creator
  }

  names.reversed().join("/")
}

// Tells one object from all others, as in `box#2 of main/worker`. The creator is left out if it's
// the first thread.
pub fn Catalog.describe_object(self, id: ObjectId) -> Text {
  origin = @objects.key_at(Int(id))
  if origin.creator is some(thread) and @creator(thread) is not none {
    return "{origin.numbered_name()} of {@thread_name(thread)}"
  }

  origin.numbered_name()
}

// README.md's object name, which has no creator or `#2`. All that have no `new` share one.
pub fn Catalog.object_name(self, target: Target) -> Str {
  from self

  if target is :created(id) { @objects.key_at(Int(id)).name } else { "an object" }
}

fn Origin.numbered_name(self) -> Text {
  if @nth == 1 { @name } else { "{@name}#{@nth}" }
}

// Returns the key's position in the set, adding it if it's new.
pub fn intern<K: Key>(edit set: Set<K>, take key: K) -> Int {
  if set.position(key) is some(position) { return position }
  set.put(key)
  set.size - 1
}
