// Picks out the runs that failed in one way, for --failure.
import ./catalog { Catalog }
import ./entries { failure_message }
import ./rebuild { byte_order_mark, rebuild }
import ./runs { Run }

// Rebuilds a run that passed, or that has a failure whose message contains `text`, and returns none
// for any other. The first such failure is its verdict, but its events still end at the first of
// all.
pub fn rebuild_if_kept(edit catalog: Catalog, name: Str, log: [u8], text: Str) -> Run? {
  lines = (log.strip_prefix(byte_order_mark) else log).split('\n').list()
  if lines.all(line => failure_message(line) is none) { return rebuild(edit catalog, name, log) }

  chosen = lines.find_where(line => is_match(line, text)) else {
    // The log may still be refused. It gets its own catalog, since the order of ids settles ties.
    var scratch = Catalog()
    _ = rebuild(edit scratch, name, log)
    return none
  }

  run = rebuild(edit catalog, name, log)
  message = failure_message(lines[chosen]) else panic("only a failure matches")
  Run { ..run, verdict: :failed(message), verdict_line: chosen + 1 }
}

fn is_match(line: [u8], text: Str) -> Bool {
  failure_message(line) is some(message) and message.contains(text)
}
