import random
import ./helpers { Study, study_of }
import ./sweep { columns_of, sweep }

// Threads 2 and 3 write x, and in some studies y. A few runs are far longer than the rest. With
// `is_plain`, they're all short, nothing is forced, and there's no y.
fn study_for(seed: u64, is_plain: Bool) -> Study {
  var rng = random.new(seed), shorts = List<Text>()
  (y_chance, message_chance) = if is_plain { (0.0, 0.0) } else { (0.2 * F64(rng.below(2)), 0.1) }
  may_open_with_y = not is_plain and rng.chance(0.3)  // Then x is only sometimes its 2nd object.
  start = "1 spawn 2; 1 spawn 3; {if rng.chance(0.5) { "1 new x; " } else { "" }}"
  for number in 0..rng.between(2, 40) {
    var short = copy start
    if may_open_with_y and rng.chance(0.7) { short.add("2 write y; ") }
    longest = if rng.chance(0.1) { 60 } else { 4 }
    length = if is_plain { rng.between(4, 8) } else { rng.below(longest) }
    for _ in 0..length {
      thread = rng.between(2, 3)
      short.add("{thread} write {if rng.chance(y_chance) { "y" } else { "x" }}; ")
      if rng.chance(message_chance) { short.add("{thread} send q; {5 - thread} recv q; ") }
    }

    has_failed = number == 0 or (number > 1 and rng.chance(0.3))
    shorts.push(short + if has_failed { "fail" } else { "pass" })
  }

  study_of(shorts)
}

// Two threads' writes, and the best score that the sweep finds for them, or 0.
data Pair { first: Grid, second: Grid, best: Int }

fn pairs_of(study: Study) -> List<Pair> {
  (known, layout) = (study.catalog, Layout(study.runs))
  writes =
    columns_of(known, study.runs).filter(column => known.series(column.series).action is :write)
  var pairs = List<Pair>()
  for one in writes {
    for other in writes {
      if known.series(one.series).thread == known.series(other.series).thread { continue }
      first = grid_of(known, study.runs, layout, one) else continue
      second = grid_of(known, study.runs, layout, other) else continue
      var best = 0
      sweep(known, study.runs, one, other, 1, (_, separation) => {
        best = max(best, separation)
        1
      })

      pairs.push(Pair { first, second, best })
    }
  }

  pairs
}

test "a pair is never ruled out at a score that it reaches" (seed: u64) {
  study = study_for(seed, is_plain: each(false, true))
  for pair in pairs_of(study) {
    if pair.best > 0 {
      expect may_reach(Layout(study.runs), pair.first, pair.second, pair.best)
    }
  }
}

// The test above would still pass if the screen ruled nothing out, or the studies were too simple.
test "most plain pairs are ruled out just above their best, and the others have the hard cases" {
  var ruled_out = 0, total = 0, cut = 0, apart = 0
  for seed in 0..100 {
    study = study_for(u64(seed), is_plain: true)
    for pair in pairs_of(study) {
      total += 1
      ruled_out += Int(not may_reach(Layout(study.runs), pair.first, pair.second, pair.best + 1))
    }

    for pair in pairs_of(study_for(u64(seed), is_plain: false)).filter(pair => pair.best > 0) {
      cut += Int(pair.first.is_cut or pair.second.is_cut)
      apart += Int(touch_different_objects(pair.first.objects, pair.second.objects))
    }
  }

  expect ruled_out > total / 2 and cut > 10 and apart > 10
}
