import ./catalog { PlaceId }
import ./helpers { study_of }

// Lists the triples of a read at `a`, a write at `b` and a write at `c`. Events are counted from 0,
// after the spawns of threads 2 and 3.
fn triples(short: Str, object_name: Str = "an object", ending: Ending = :with_c) -> List<Text> {
  study = study_of(["1 spawn 2 @ a; 1 spawn 3 @ b; {short}; 1 send q @ c; pass"])
  var known = copy study.catalog, found = List<Text>()
  interruption = Interruption {
    object_name,
    a: Site { action: :read, place: known.place_id("a") },
    b: Site { action: :write, place: known.place_id("b") },
    c: Site { action: :write, place: known.place_id("c") },
  }

  _ = Accesses(study.catalog, study.runs[0]).has_triple(interruption, ending, triple => {
    found.push("{triple.a - 2} {triple.b - 2}{if triple.c is some(c) { " {c - 2}" } else { "" }}")
    false
  })

  found.sorted()
}

test "B may come before, between or after" {
  expect triples("3 write x @ b; 2 read x @ a; 2 write x @ c") == ["1 0 2"]
  expect triples("2 read x @ a; 3 write x @ b; 2 write x @ c") == ["0 1 2"]
  expect triples("2 read x @ a; 2 write x @ c; 3 write x @ b") == ["0 2 1"]
}

test "B is another thread's, on the same object" {
  expect triples("2 read x @ a; 2 write x @ c; 2 write x @ b").is_empty()
  expect triples("2 read x @ a; 3 write y @ b; 2 write x @ c").is_empty()
}

test "C is the thread's next access to that object, whatever else it does" {
  expect triples("2 read x @ a; 3 write x @ b; 2 read x; 2 write x @ c").is_empty()
  expect triples("2 read x @ a; 3 write x @ b; 2 read y; 2 lock x; 2 write x @ c") == ["0 1 4"]
}

test "a new makes another object of the same number" {
  expect triples("1 new x n; 2 read x @ a; 3 write x @ b; 1 new x n; 2 write x @ c", "n").is_empty()
}

test "objects go by their NAME or the place of their new, whoever made them" {
  update = "2 read x @ a; 3 write x @ b; 2 write x @ c"
  expect triples("1 new x n; {update}; 3 new y n; 3 new x n; {update}", "n") == ["1 2 3", "6 7 8"]
  expect triples("1 new x @ make; {update}", "(make)") == ["1 2 3"]
  expect triples("1 new x n; {update}").is_empty()
}

test "of the Bs that aren't between, only each thread's nearest are offered" {
  twice = "3 write x @ b; 3 write x @ b"
  expect triples("1 write x @ b; {twice}; 2 read x @ a; {twice}; 2 write x @ c; {twice}")
    == ["3 0 6", "3 2 6", "3 4 6", "3 5 6", "3 7 6"]
}

test "only a thread's last access to an object has no C" {
  expect triples("2 read x @ a; 3 write x @ b; 2 read x @ a; 3 write x @ b", ending: :without_c)
    == ["2 1", "2 3"]
}

expect Triple { a: 1, b: 2, c: 3 }.has_b_between()
  and Triple { a: 1, b: 2, c: none }.has_b_between()

expect not Triple { a: 1, b: each(0, 4), c: 3 }.has_b_between()
expect [0, 2, 7].map(b => Triple { a: 1, b, c: 3 }.span()) == [3, 2, 6]
