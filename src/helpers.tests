// What the tests of several modules share: writing a log, rebuilding runs, and reporting on them.
import ./catalog { Catalog }
import ./findings { rank_findings }
import ./rebuild { rebuild }
import ./report { Limits, report }
import ./runs { Run }

// Writes a log from a short form, with ; between its lines. An event with no place gets the place
// p.
pub fn log(short: Str) -> Text {
  short.split(';').map(line => with_place(line.trim())).join("\n")
}

fn with_place(line: Str) -> Text {
  if line.contains("@") or line == "pass" or line.starts_with("fail") { line } else { "{line} @ p" }
}

pub data Study { catalog: Catalog, runs: List<Run> }

// Rebuilds runs into one catalog. They're named 0.log, 1.log and so on.
pub fn study_of_bytes(logs: [[u8]]) -> Study {
  var known = Catalog(), rebuilt = List<Run>()
  for index, bytes in logs { rebuilt.push(rebuild(edit known, "{index}.log", bytes)) }
  Study { catalog: known, runs: rebuilt }
}

pub fn Study.new(logs: [Text]) -> Study { study_of_bytes(logs.map(text => text.bytes)) }

// The same, from the short form.
pub fn study_of(shorts: [Text]) -> Study { Study(shorts.map(short => log(short))) }

// Rebuilds a run that's matched with no others.
pub fn run_of(bytes: [u8]) -> Run {
  var known = Catalog()
  rebuild(edit known, "a", bytes)
}

const show_all = Limits { findings: 1000, counterexamples: 9 }

pub fn Study.report(self, limits: Limits = show_all, between: Bool = false) -> Text {
  report(@catalog, @runs, 0, rank_findings(@catalog, @runs, between), limits)
}

// The model's reports don't line up their columns.
pub fn unpadded(text: Str) -> Text {
  text.lines()
    .filter(line => not line.is_blank())
    .map(line => line.words().list().join(" "))
    .join("\n")
}
