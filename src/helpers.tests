// Writes a log from a short form, with ; between its lines. An event with no place gets the place
// p.
pub fn log(short: Str) -> Text {
  short.split(';').map(line => with_place(line.trim())).join("\n")
}

fn with_place(line: Str) -> Text {
  if line.contains("@") or line == "pass" or line.starts_with("fail") { line } else { "{line} @ p" }
}
