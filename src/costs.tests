// Checks that the cost of a report stays in proportion to its logs. A test counts the bytes that
// are allocated and the steps that are taken, so these limits don't depend on the machine.
import tasks
import ./catalog { Catalog }
import ./ranking { rank }
import ./rebuild { rebuild }
import ./report { Limits, report }
import ./runs { Run }

fn report_on(logs: [Text]) -> Text {
  var known = Catalog(), rebuilt = List<Run>()
  for index, log in logs { rebuilt.push(rebuild(edit known, "{index}.log", log)) }
  report(known, rebuilt, rank(known, rebuilt), Limits { findings: 5, counterexamples: 3 })
}

const bytes_per_line = 1500

fn report_in_proportion(logs: [Text]) -> Text {
  lines = logs.sum(log => log.count("\n"))
  tasks.isolated(limits: tasks.Limits { memory: lines * bytes_per_line }, () => report_on(logs))
}

test "a thread for each of 5,000 tasks" {
  var log = ""
  for task in 1..=5000 {
    log.add("0 spawn {task} @ a\n{task} write x{task} @ b\n0 join {task} @ c\n")
  }

  expect report_in_proportion([log + "pass\n", log + "fail\n"]).starts_with("2 runs")
}
