// Picks out the runs that failed in one way, for --failure.
import ./catalog { Catalog }
import ./entries { failure_message, parse_step, reads_as_event }
import ./rebuild { BadLog, Impossible, byte_order_mark, rebuild }
import ./runs { Run }

// Rebuilds a run that passed, or that has a failure whose message contains `text`, and returns none
// for any other. The first such failure is its verdict, but its events still end at the first of
// all.
pub fn rebuild_if_kept(edit catalog: Catalog, name: Str, log: [u8], text: Str) -> Run? {
  lines = (log.strip_prefix(byte_order_mark) else log).split('\n').list()
  if lines.all(line => failure_message(line) is none) { return rebuild(edit catalog, name, log) }

  chosen = lines.find_where(line => is_match(line, text)) else {
    // The log may still be refused. It gets its own catalog, since the order of ids settles ties.
    var scratch = Catalog()
    _ = rebuild(edit scratch, name, log)
    return none
  }

  run = rebuild(edit catalog, name, log)

  // `rebuild` only refuses a thread called fail up to the first failure.
  if reads_as_event(lines[chosen]) and lines[..chosen].find_where(spawns_fail) is some(at) {
    fail BadLog { line: at + 1, message: Impossible.called_fail.message }
  }

  message = failure_message(lines[chosen]) else panic("only a failure matches")
  has_gap = lines[run.verdict_line - 1..chosen].any(line => {
    failure_message(line) is none and reads_as_event(line)
  })

  Run { ..run, verdict: :failed(message), verdict_line: chosen + 1, has_gap }
}

fn is_match(line: [u8], text: Str) -> Bool {
  failure_message(line) is some(message) and message.contains(text)
}

fn spawns_fail(line: [u8]) -> Bool {
  step = parse_step(line) catch _ { return false }
  step.action is :spawn and step.target == "fail"
}
