import ./helpers { study_of }

type Move = read_x | write_x | write_y | signal | reply

// Thread 2 reads and thread 3 writes.
fn short_log(moves: [Move], has_failed: Bool) -> Text {
  lines = moves.map(move => match move {
    :read_x => "2 read x; "
    :write_x => "3 write x; "
    :write_y => "3 write y; "
    :signal => "2 send q; 3 recv q; "
    :reply => "3 send r; 2 recv r; "
  })

  "1 spawn 2; 1 spawn 3; {lines.join("")}{if has_failed { "fail" } else { "pass" }}"
}

test "proposes just the changes of score that asking each run would find" (
  drawn: List<(List<Move>, Bool)>,
) {
  sample = short_log([:write_x, :read_x], false)
  study = study_of([sample] + drawn.map(((moves, has_failed)) => short_log(moves, has_failed)))
  events = study.runs[0].history.events
  (writes, reads) = (events[2].series, events[3].series)
  columns = columns_of(study.catalog, study.runs)
  var proposed = Map<Ordering, Int>()
  sweep(
    study.catalog,
    study.runs,
    columns[Int(reads)],
    columns[Int(writes)],
    1,
    (ordering, separation) => {
      proposed[ordering] = separation
      1
    },
  )

  longest = study.runs.map(run => run.history.events.size).max() else 0
  for read_index in 0..longest {
    var previous: Int? = none
    for write_index in 0..longest {
      ordering = Ordering {
        first: Operation { series: reads, index: read_index },
        second: Operation { series: writes, index: write_index },
      }

      var score: Int? = none
      if orderings.weigh_ordering(study.catalog, study.runs, ordering) is some(found)
          and found.separation() > 0 {
        score = found.separation()
      }

      expect proposed.get(ordering) == if score == previous { none } else { score }
      previous = score
    }
  }
}
