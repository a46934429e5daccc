import ./helpers { log }

fn outcome_of(bytes: [u8], text: Str) -> Text {
  var known = Catalog()
  kept = rebuild_if_kept(edit known, "a", bytes, text) catch e {
    return "refused at {e.line else 0}"
  }

  run = kept else return "left out"
  :failed(first) = run.verdict else return "passed"
  picked = run.later_match?.failure else first
  "{picked.line}: {picked.message}"
}

fn outcome(short: Str, text: Str) -> Text { outcome_of(log(short), text) }

test "a message matches if it contains the text exactly" {
  short = "1 read x; fail error: no db (x.y)"
  expect outcome(short, each("no db", "o d", " ", "(x.y)", "error: no db (x.y)"))
    == "2: error: no db (x.y)"
  expect outcome(short, each("No db", "no  db", "no.db", ".*", "(x.y)!")) == "left out"
}

test "only a failure's message is searched" {
  expect outcome("1 read x; fail no db", each("fail", "l no", " no", "read")) == "left out"
  expect outcome("fail; # fail db; failed db; 1 read db; fail d; fail b", "db") == "left out"
  expect outcome("# fail db; 1 read db; pass", "db") == "passed"
}

test "the first matching line is picked, wherever it is" {
  expect outcome("pass; fail a; nonsense; fail b 1; pass; fail b 2", "b") == "4: b 1"
  expect outcome(each("pass; fail a", "fail a; pass"), "b") == "left out"
}

test "odd bytes don't hide a match" {
  expect outcome_of("\u{feff}fail né", "é") == "1: né"
  expect outcome_of(concat(["fail\r\n", [0xff], "\r\n \tfail\tb", [0xff], " \r\n"]), "b")
    == "3: b\u{fffd}"
}

test "a run's events end at its first failure, even if a later one matches" {
  var known = Catalog()
  kept = rebuild_if_kept(edit known, "a", log("1 read x; fail a; 1 write x; fail b"), "b")
  expect kept is some(run) and run.verdict.line() == 2 and run.history.events.size == 1
  expect kept?.later_match
    == LaterMatch { failure: Failure { line: 4, message: "b" }, has_gap: true }
  expect known.series_ids().size == 1
}

test "a run that's left out adds nothing to the catalog" {
  var known = Catalog()
  expect rebuild_if_kept(edit known, "a", log("1 read x; fail a"), "b") is none
  expect known.series_ids().is_empty()
}

test "a bad log is refused, whatever its message" {
  expect outcome("1 read x; 2 read x; {each("fail a", "fail b", "pass")}", "b") == "refused at 2"
  expect outcome("1 read x", "b") == "refused at 0"
}

test "an event of a thread called fail doesn't get a run kept" {
  expect outcome("1 read x; fail a; 1 spawn 2; 2 read x @ db.c:1", "db") == "left out"
  expect outcome("1 read x; fail a; 1 spawn fail; fail read x @ db.c:1", "db") == "refused at 3"
  expect outcome("1 read x; fail a; 1 spawn fail @ a @ b; fail read x @ db @ c", "db")
    == "refused at 3"
  expect outcome("1 read x; fail a; 1 spawn fail; fail no db", "db") == "4: no db"
  expect outcome("1 read x; fail a; 1 read fail; fail lock db @ p", "db") == "4: lock db @ p"
}
