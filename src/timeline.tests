import ./helpers { study_of }
import ./ordering_ranking { rank_orderings }

fn best_timelines(shorts: List<Text>) -> Text {
  study = study_of(shorts.map(short => "1 spawn 2 a; 1 spawn 3 b; {short}"))
  ordering_timelines(
    study.catalog,
    study.runs,
    rank_orderings(study.catalog, study.runs)[0].ordering,
  ).join("\n")
}

test "a timeline has the two events, their neighbors and the locks that are held" {
  set = "2 lock k; 2 lock m; 2 unlock k; 2 write x @ set; 2 unlock m"
  get = "3 read x @ get; 3 read y; 3 read z"
  expect best_timelines([
    "1 new m guard; {set}; {get}; pass",
    "1 new m guard; {get}; {set}; fail no x",
  ]) == """

    Failing run 1.log:
         line  thread  event                           place
      A     4  main/b  reads object 1                  get
            5  main/b  reads object 2                  p
            9  main/a  unlocks object 3                p
      B    10  main/a  writes object 1, holding guard  set
           11  main/a  unlocks guard                   p
      It failed on line 12: no x

    Passing run 0.log:
         line  thread  event                           place
            6  main/a  unlocks object 2                p
      B     7  main/a  writes object 1, holding guard  set
            8  main/a  unlocks guard                   p
      A     9  main/b  reads object 1                  get
           10  main/b  reads object 3                  p
      It passed on line 12.
    """
}

test "a failing timeline shows how far the late thread got, and nothing after the failure" {
  expect best_timelines([
    "2 write x @ set; 3 read x @ get; pass",
    "1 send q; 2 recv q; 3 read x @ get; fail; 2 write x @ set",
  ])
    .starts_with("""

      Failing run 1.log:
           line  thread  event                                           place
              4  main/a  receives from object 2, sent by main on line 3  p
        A     5  main/b  reads object 1                                  get
        It failed on line 6.
        B had not happened by then.

      """)
}

test "the runs that are shown have both events, as close together as can be" {
  text = best_timelines([
    "2 write x; 1 read y; 3 read x; pass",
    "2 write x; 3 read x; pass",
    "3 read x; fail",
    "3 read x; 1 read y; 2 write x; fail",
  ])

  expect text.contains("Failing run 3.log:") and text.contains("Passing run 1.log:")
}

test "a lock that nests keeps its place among those that are held" {
  set = "1 new m outer; 1 new k inner; 2 lock m; 2 lock k; 2 lock m; 2 unlock m; 2 write x"
  expect best_timelines(["{set}; 3 read x; pass", "3 read x; fail"])
    .contains("holding outer and inner")
}
