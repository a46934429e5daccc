// Puts the findings into words. Threads and objects go by their names in the catalog, so a report
// is the same however the logs number them.
import printf
import unicode
import ./catalog { Catalog }
import ./descriptions { describe_interruption, describe_ordering }
import ./findings { Finding }
import ./interruptions { InterruptionEvidence, InterruptionRow }
import ./orderings { OrderingEvidence, OrderingRow, ordering_row }
import ./runs { Run }
import ./timeline { ordering_timelines, triple_timeline }

// How much to show. `counterexamples` is the most runs of each kind to name.
pub data Limits { findings: Count, counterexamples: Count }
pub type Count = Int where it >= 1

// `left_out` is the number of runs that --failure kept out of `runs`. The findings are best first.
pub fn report(
  catalog: Catalog,
  runs: [Run],
  left_out: Int,
  findings: [Finding],
  limits: Limits,
) -> Text {
  failing = runs.count(run => run.has_failed())
  var text = "{runs.size.with_noun("run")}: {failing.with_commas()} failing, {(runs.size - failing).with_commas()} passing.\n"
  if left_out > 0 {
    text.add("Left out {left_out.with_noun("run")} that failed in another way.\n")
  }

  if findings.is_empty() {
    return text + "No order of two racing events goes with the failures.\n"
  }

  pairs = failing * (runs.size - failing)
  shown = findings.first_items(limits.findings)
  text.add(findings.size.with_noun("suspect ordering"))
  text.add(if shown.size < findings.size { ", of which this shows {shown.size}.\n" } else { ".\n" })
  for index, finding in shown {
    (title, lines) = match finding {
      :ordering(found) => ("A with no earlier B", ordering_details(catalog, runs, found, limits))
      :interruption(found) =>
        ("B between A and C", interruption_details(catalog, runs, found, limits))
    }

    text.add("\n{index + 1}. {title}: separation {percentage(finding.separation(), pairs)}\n")
    for line in lines {
      text.add(if line.is_empty() { "\n" } else { "   {printf.replace_control_chars(line)}\n" })
    }
  }

  text
}

fn ordering_details(
  catalog: Catalog,
  runs: [Run],
  found: OrderingEvidence,
  limits: Limits,
) -> List<Text> {
  var lines = describe_ordering(catalog, found.ordering)
  lines.push("")
  lines += counts_table(
    OrderingRow.all.map(row => (row.label, found.failing.of(row), found.passing.of(row)))
  )
  lines.push("")
  if found.forced > 0 {
    lines.push("A and B are forced into order in {found.forced.with_noun("run")}.")
  }

  have_order = runs.map(run => ordering_row(catalog, run, found.ordering).has_order)
  lines += counterexamples(runs, have_order, limits.counterexamples)
  lines + ordering_timelines(catalog, runs, found.ordering)
}

fn interruption_details(
  catalog: Catalog,
  runs: [Run],
  found: InterruptionEvidence,
  limits: Limits,
) -> List<Text> {
  var lines = describe_interruption(catalog, found.interruption)
  lines.push("")
  lines += counts_table(
    InterruptionRow.all.map(row => (row.label, found.failing.of(row), found.passing.of(row)))
  )
  lines.push("")
  lines += counterexamples(runs, found.rows.map(row => row.has_order), limits.counterexamples)
  for example in [found.failing_example, found.passing_example] {
    lines += triple_timeline(catalog, runs[example.run], example.triple)
  }

  lines
}

// This rounds down, so that 100% means that there's no exception.
fn percentage(separation: Int, pairs: Int) -> Text {
  tenths = separation * 1000 / pairs
  if tenths == 0 { "under 0.1%" } else { "{tenths / 10}.{tenths % 10}%" }
}

// Each row has its label, and its numbers of failing and passing runs.
fn counts_table(counts: [(Str, Int, Int)]) -> List<Text> {
  var rows: List<List<Text>> = [["", "failing", "passing"]]
  for (label, failed, passed) in counts {
    if failed + passed > 0 {
      rows.push([label, failed.with_commas(), passed.with_commas()])
    }
  }

  unicode.format_table(rows, [:left, :right, :right]).lines().map(line => copy line)
}

fn counterexamples(runs: [Run], have_order: [Bool], most: Count) -> List<Text> {
  var passed_with = List<Text>(), failed_without = List<Text>()
  for at, run in runs {
    if have_order[at] and not run.has_failed() { passed_with.push(run.name) }
    if run.has_failed() and not have_order[at] { failed_without.push(run.name) }
  }

  if passed_with.is_empty() and failed_without.is_empty() { return ["No counterexamples."] }
  var lines: List<Text> = ["Counterexamples:"]
  for (what, names) in [("passed with", passed_with), ("failed without", failed_without)] {
    if not names.is_empty() {
      lines.push("  {names.size.with_commas()} {what} this order: {some_of(names, most)}")
    }
  }

  lines
}

fn some_of(names: [Text], most: Count) -> Text {
  listed = names.first_items(most).join(", ")
  if names.size > most { "{listed} and {(names.size - most).with_commas()} more" } else { listed }
}
