import ./helpers { Study, run_of, study_of, study_of_bytes, unpadded }
import ./programs { log_of, logs_of, plain_log_of, renumbered_log_of, traces_for }
import ./rebuild { BadLog }
import ./report_model { Request, expected_report }

const good = "2 write x @ set; 3 read x @ get"
const bad = "3 read x @ get; 2 write x @ set"

fn report_on(shorts: List<Text>) -> Text {
  study = study_of(shorts.map(short => "1 spawn 2 a; 1 spawn 3 b; {short}"))
  study.report(Limits { findings: 1, counterexamples: 2 })
}

test "a finding has its counts and its counterexamples" {
  text = report_on(
    List.filled(3, "{bad}; pass")
      + List.filled(5, "{good}; pass")
      + ["{bad}; fail", "3 read x @ get; fail", "fail"]
  )

  expect text.starts_with("""
    11 runs: 3 failing, 8 passing.
    1 suspect ordering.

    1. A with no earlier B: separation 41.6%
       A: main/b reads an object at get
       B: main/a writes an object at set

                    failing  passing
       A, then B          1        3
       A, and no B        1        0
       B, then A          0        5
       no evidence        1        0

       Counterexamples:
         3 passed with this order: 0.log, 1.log and 1 more
         1 failed without this order: 10.log

    """)
}

test "findings past the limit are counted" {
  text = report_on(["{good}; 2 send q; 3 send q; pass", "{bad}; 3 send q; 2 send q; fail"])
  expect text.contains("2 suspect orderings, of which this shows 1.\n")
    and not text.contains("\n2. ")
  expect text.contains("separation 100.0%") and text.contains("No counterexamples.")
}

test "it says so when nothing separates the runs" {
  expect report_on(["{good}; pass", "{good}; fail"])
    == "2 runs: 1 failing, 1 passing.\nNo order of two racing events goes with the failures.\n"
}

test "the runs that are left out are counted, even with no findings" {
  study = study_of(["pass", "fail"])
  limits = Limits { findings: 1, counterexamples: 1 }
  expect report(study.catalog, study.runs, left_out: 1200, findings: [], limits: limits) == """
    2 runs: 1 failing, 1 passing.
    Left out 1,200 runs that failed in another way.
    No order of two racing events goes with the failures.

    """
}

test "separation is rounded down, at both ends" {
  expect report_on(List.filled(2000, "{good}; pass") + ["{bad}; pass", "{bad}; fail"])
    .contains("separation 99.9%")
  expect report_on(List.filled(2000, "pass") + ["{good}; pass", "{bad}; fail"])
    .contains("separation under 0.1%")
}

test "the runs that force the pair are counted" {
  forced = "2 write x @ set; 2 send q; 3 recv q; 3 read x @ get; pass"
  expect report_on(List.filled(1200, forced) + ["{good}; pass", "{bad}; fail"])
    .contains("\n\n   A and B are forced into order in 1,200 runs.\n   No counterexamples.\n")
}

test "a repeated operation says which time it is" {
  start = "2 write y @ set; 2 write x @ set"
  expect report_on(["{start}; {good}; pass", "{start}; {bad}; fail"])
    .contains("B: main/a writes its 2nd object at set, for the 2nd time\n")
}

test "a log can't send control codes to the terminal" {
  text = report_on(["2 write x @ \u{1b}[2J; 3 read x; pass", "3 read x; fail \u{1b}[2J"])
  expect text.contains("[2J") and not text.contains("\u{1b}")
}

type Few = Int where 1 <= it <= 4

test "the whole report agrees with the model" (seed: u64, top: Few?, counterexamples: Few) {
  traces = traces_for(seed)
  limits = Limits { findings: top else 1000, counterexamples }
  printed = Study(traces.map(trace => log_of(trace, seed))).report(limits)
  request = Request { top: limits.findings, most_names: counterexamples }
  expect unpadded(printed) == unpadded(expected_report(traces, request))
}

// Each log has its own numbers and goes on after its failure, and the model sees neither.
test "the whole report with interruptions agrees with the model" (
  seed: u64,
  top: Few?,
  counterexamples: Few,
) {
  traces = traces_for(seed, is_busy: true)
  limits = Limits { findings: top else 1000, counterexamples }
  var logs = List<Text>()
  for index, trace in traces {
    logs.push(
      log_of(trace, seed +% u64(index))
        + if trace.has_failed { log_of(traces[1], seed) } else { "" }
    )
  }

  request = Request { top: limits.findings, most_names: counterexamples, between: true }
  expect unpadded(Study(logs).report(limits, between: true))
    == unpadded(expected_report(traces, request))
}

test "the model's reports have every kind of line" {
  request = Request { top: 1000, most_names: 1 }
  reports = List
    .filled_by(150, seed => unpadded(expected_report(traces_for(u64(seed)), request)))
    .join("\n")
  for part in [
    "A, then B", "A, and no B", "B, then A", "B, and no A", "no evidence", "No counterexamples",
    "passed with", "failed without", " more", "2nd object", "2nd time", "sent by",
    "holding box and", "B had not happened", "No order", "order in 1 run.", "order in 2 runs.",
  ] {
    expect reports.contains(part)
  }
}

test "renumbering each run's threads, objects and messages changes nothing" (
  seed: u64,
  numbering: u32,
) {
  traces = traces_for(seed)
  expect Study(logs_of(traces, numbering)).report() == Study(traces.map(plain_log_of)).report()
}

// Returns the number of logs that were refused, which are left out of the comparison.
fn compare_recycled(seed: u64, numbering: u32) -> Int {
  var plain = List<Text>(), recycled = List<Text>(), refused = 0
  for index, trace in traces_for(seed) {
    log = log_of(trace, u64(numbering) + u64(index), recycles: true)
    _ = run_of(log) catch _ {
      refused += 1
      continue
    }

    plain.push(plain_log_of(trace))
    recycled.push(log)
  }

  expect Study(recycled).report() == Study(plain).report()
  refused
}

test "handing out freed addresses again changes nothing, in the logs that are accepted" (
  seed: u64,
  numbering: u32,
) {
  _ = compare_recycled(seed, numbering)
}

test "many of the made-up programs hand out a freed address again" {
  expect List.filled_by(100, seed => compare_recycled(u64(seed), 0)).count(size => size > 0) > 10
}

test "any word will do as a number, except that a thread called fail is refused" (
  seed: u64,
  numbering: u32,
  text: Text,
) {
  drawn = text.replace("@", " ").words().map(word => copy word)
  words = Set.of(drawn + ["fail", "0", "1", "2", "3", "4", "5", "6", "7"]).keys()
  var plain = List<Text>(), renumbered = List<Text>()
  for index, trace in traces_for(seed) {
    log = renumbered_log_of(trace, u64(numbering) + u64(index), words)
    if log.starts_with("fail ")
        or log.lines().any(line => line.words().list() is [_, "spawn", "fail", ..]) {
      expect run_of(log) fails BadLog { line: some(_), .. }
    } else {
      plain.push(plain_log_of(trace))

      // A text that begins with U+FEFF can only be saved after a byte-order mark.
      renumbered.push(if log.starts_with("\u{feff}") { "\u{feff}{log}" } else { log })
    }
  }

  expect Study(renumbered).report() == Study(plain).report()
}

test "what follows a failure changes nothing" (seed: u64, junk: Text) {
  traces = traces_for(seed)
  more = log_of(traces[1], 0) + junk
  longer = traces.map(trace => log_of(trace, 0) + if trace.has_failed { more } else { "" })
  expect Study(longer).report() == Study(traces.map(trace => log_of(trace, 0))).report()
}

// A log is damaged by changing one of its bytes, or by losing one of its lines.
test "a damaged log is refused or reported on" (seed: u64, position: u16, new_byte: u8?) {
  traces = traces_for(seed)
  var logs = traces.map(trace => log_of(trace, 0).into_bytes())
  edit log = logs[Int(position) % logs.size]
  at = Int(position) % log.size
  if new_byte is some(byte) {
    log[at] = byte
  } else {
    log.remove_range((log[..at].find_last('\n') else -1) + 1, at + log[at..].find_or_end('\n'))
  }

  study = study_of_bytes(logs.map(bytes => bytes[..])) catch _ { return }
  expect study.report(between: true) != ""
}
