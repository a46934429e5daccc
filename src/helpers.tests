import ./catalog { Catalog }
import ./rebuild { rebuild }
import ./runs { Run }

// Writes a log from a short form, with ; between its lines. An event with no place gets the place
// p.
pub fn log(short: Str) -> Text {
  short.split(';').map(line => with_place(line.trim())).join("\n")
}

fn with_place(line: Str) -> Text {
  if line.contains("@") or line == "pass" or line.starts_with("fail") { line } else { "{line} @ p" }
}

pub data Study { catalog: Catalog, runs: List<Run> }

// Rebuilds runs from the short form. They're named 0.log, 1.log and so on.
pub fn study_of(shorts: [Text]) -> Study {
  var known = Catalog(), rebuilt = List<Run>()
  for index, short in shorts { rebuilt.push(rebuild(edit known, "{index}.log", log(short))) }
  Study { catalog: known, runs: rebuilt }
}

// The model's reports don't line up their columns.
pub fn unpadded(text: Str) -> Text {
  text.lines()
    .filter(line => not line.is_blank())
    .map(line => line.words().list().join(" "))
    .join("\n")
}
