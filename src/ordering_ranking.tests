import ./catalog { Operation }
import ./helpers { study_of }

// Ranks runs that each begin by starting threads 2 and 3. A finding is written as the action, the
// place and the position of its two operations, and then its separation.
fn findings(shorts: List<Text>) -> List<Text> {
  study = study_of(shorts.map(short => "1 spawn 2; 1 spawn 3; {short}"))
  rank_orderings(study.catalog, study.runs).map(found => {
    first = brief(study.catalog, found.ordering.first)
    "{first} < {brief(study.catalog, found.ordering.second)}: {found.separation()}"
  })
}

fn brief(known: Catalog, operation: Operation) -> Text {
  series = known.series(operation.series)
  "{series.action.name} {known.place(series.place)}{operation.index}"
}

test "the order that breaks it outranks one that only goes with it" {
  (good, bad) = ("2 write x @ a; 3 read x @ b", "3 read x @ b; 2 write x @ a")
  (early, late) = ("2 send q @ c; 3 send q @ d", "3 send q @ d; 2 send q @ c")
  expect findings(["{early}; {good}; pass", "{late}; {good}; pass", "{late}; {bad}; fail"])
    == ["read b0 < write a0: 2", "send d0 < send c0: 1"]
}

test "a read that fails before the write can happen is found" {
  expect findings(["2 write x; 3 read x; pass", "3 read x; fail"]) == ["read p0 < write p0: 1"]
}

test "a use after free is found" {
  expect findings(["1 new x; 2 lock x; 3 free x; pass", "1 new x; 3 free x; 2 lock x; fail"])
    == ["free p0 < lock p0: 1"]
}

test "a free that gets ahead of a use is found without a new, if the use never came" {
  expect findings(["2 lock x; 3 free x; pass", "3 free x; fail"]) == ["free p0 < lock p0: 1"]
}

test "a deadlock is found from the locks that were never taken" {
  one = "2 lock m @ a; 2 lock n @ b; 2 unlock n; 2 unlock m"
  other = "3 lock n @ c; 3 lock m @ d; 3 unlock m; 3 unlock n"
  expect findings([
    "{one}; {other}; pass",
    "{other}; {one}; pass",
    "2 lock m @ a; 3 lock n @ c; fail",
  ]) == ["lock a0 < lock d0: 1", "lock c0 < lock b0: 1"]
}

test "work under a lock can still be in the wrong order, and outranks the lock" {
  (set, get) = ("2 lock m; 2 write x; 2 unlock m", "3 lock m; 3 read x; 3 unlock m")
  expect findings(["{set}; {get}; pass", "{get}; {set}; fail"])
    == ["read p0 < write p0: 1", "lock p0 < lock p0: 1"]
}

test "a loop gives one finding, for the turn that matters" {
  expect findings([
    "2 write x; 2 write x; 3 read x; 2 write x; pass",
    "2 write x; 2 write x; 2 write x; 3 read x; pass",
    "2 write x; 3 read x; 2 write x; 2 write x; fail",
    "3 read x; 2 write x; 2 write x; 2 write x; fail",
  ]) == ["read p0 < write p1: 4"]
}

test "two reads don't race, and nor do different objects" {
  expect findings(["2 read x; 3 read x; pass", "3 read x; 2 read x; fail"]).is_empty()
  expect findings(["2 write x; 3 write y; pass", "3 write y; 2 write x; fail"]).is_empty()
}

test "a pair that messages or thread creation force isn't a race, however well it separates" {
  expect findings([
    "2 write x; 2 send q; 3 recv q; 3 read x; pass",
    "3 read x; 3 send q; 2 recv q; 2 write x; fail",
  ]).is_empty()
  expect findings(["2 spawn 4; 4 write x; 2 read x; pass", "2 read x; 2 spawn 4; 4 write x; fail"])
    .is_empty()
  expect findings(["2 spawn 4; 4 write x; 2 read x; pass", "2 read x; fail"]).is_empty()
}

test "a lock that's taken before its setup is found, if it's logged as README.md says" {
  (setup, use) = ("2 write m @ init", "3 read m @ use; 3 lock m @ use")
  expect findings(["1 new m; {setup}; {use}; pass", "1 new m; {use}; fail"])
    == ["read use0 < write init0: 1"]
}

test "an unbuffered channel forces order on its sender, if it's logged as README.md says" {
  early = "2 read x @ get; fail"
  expect findings(["3 write x @ set; 2 send q; 3 recv q; 2 read x @ get; pass", early]).size == 1
  expect findings([
    "3 write x @ set; 3 send reply; 2 send q; 2 recv reply; 3 recv q; 2 read x @ get; pass",
    early,
  ]).is_empty()
}

test "an order that only differs after the failure isn't a cause" {
  expect findings(["2 write x; 3 read x; pass", "fail; 3 read x; 2 write x"]).is_empty()
}

test "an event that only failing runs have isn't an ordering" {
  expect findings(["2 write x; pass", "3 write x; 2 write x; fail"]).is_empty()
}

test "a one-off outranks a turn of a loop that fits just as well" {
  (start, set, get) = ("2 write n; 3 write n; 2 write n", "2 write x @ set", "3 read x @ get")
  expect findings([
    "{start}; 2 write n; {set}; 3 write n; {get}; pass",
    "{start}; 3 write n; {get}; fail",
  ]) == ["read get0 < write set0: 1", "write p1 < write p2: 1"]
}

test "of two threads that tie at the same places, the one with fewer repeats is shown" {
  (start, get) = ("1 spawn 4; 2 read x @ get", "2 read x @ get; 3 read x @ get")
  expect findings(["{start}; 4 write x @ set; {get}; pass", "{start}; {get}; fail"])
    == ["read get0 < write set0: 1"]
}

// Threads 2 and 3 use an object of each of these names, through one setter and one getter.
type Name = cfg | stats | unnamed | undeclared

data Use { name: Name, is_write: Bool }

fn findings_on(names: [Name], runs: [(List<Use>, Bool)]) -> List<Text> {
  findings(runs.map(((uses, has_failed)) => {
    lines = uses.filter(use => names.has(use.name)).map(use => {
      if use.is_write { "2 write {use.name} @ set; " } else { "3 read {use.name} @ get; " }
    })

    verdict = if has_failed { "fail" } else { "pass" }
    "1 new cfg cfg; 1 new stats stats; 1 new unnamed; {lines.join("")}{verdict}"
  }))
}

test "objects of other names never cost an object its findings" (runs: List<(List<Use>, Bool)>) {
  expect findings_on(Name.all, runs).size == Name.all.sum(name => findings_on([name], runs).size)
}
