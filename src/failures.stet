// Picks out the runs that failed in one way, for --failure.
import ./catalog { Catalog }
import ./entries { failure_message, reads_as_event, says_fail, says_pass, split_step }
import ./rebuild { BadLog, Impossible, byte_order_mark, lines_of, rebuild }
import ./runs { Failure, Run }

spec fn says_fail_with(line: [u8], text: Str) -> Bool {
  line.size <= 1 << 48 and failure_message(line) is some(message) and message.contains(text)
}

// Rebuilds a run that passed, or that has a failure whose message contains `text`, and returns none
// for any other. The first such failure is its verdict, but its events still end at the first of
// all.
pub fn rebuild_if_kept(edit catalog: Catalog, name: Str, log: [u8], text: Str) -> Run? {
  spec all_lines = lines_of(log)
  spec first_failure = all_lines.find_where(line => says_fail(line))
  spec first_match = all_lines.find_where(line => says_fail_with(line, text))

  // A log that's refused without --failure is still refused.
  claim if succeeds { rebuild(_, name, log) returned _ and rebuild never failed }

  // Just the runs that failed with no match are left out, and nothing is learned from them.
  claim if succeeds {
    (result is none) == (first_failure is not none and first_match is none)
  }

  claim if succeeds and result is none { identical(catalog, old catalog) }

  // A run that failed is never counted as passing.
  claim if succeeds and result is some(kept) {
    kept.has_failed() == (first_failure is not none)
      and (kept.has_failed() or any line in all_lines { says_pass(line) })
  }

  // A failing run's verdict is its first match.
  claim if succeeds and result is some(kept) and kept.verdict is :failed(said) {
    first_match is some(at)
      and kept.verdict_line == at + 1
      and failure_message(all_lines[at]) == said
      and said.contains(text)
  }

  // It names its first failure too, exactly when that isn't its verdict.
  claim if succeeds and result is some(kept) {
    match kept.earlier_failure {
      some(earlier) => first_failure != first_match
        and first_failure == earlier.line - 1
        and failure_message(all_lines[earlier.line - 1]) == earlier.message
      none => first_failure == first_match
    }
  }

  // Its events and their order are what they'd be without --failure.
  claim if succeeds and result is some(kept) {
    last rebuild(_, name, log) returned plain and identical(kept.history, plain.history)
  }

  // Whichever failure matches, the run has no event from after its first.
  claim if succeeds and result is some(kept) and first_failure is some(at) {
    every event in kept.history.events { event.line <= at }
  }

  lines = (log.strip_prefix(byte_order_mark) else log).split('\n').list()
  if lines.all(line => failure_message(line) is none) { return rebuild(edit catalog, name, log) }

  chosen = lines.find_where(line => is_match(line, text)) else {
    // The log may still be refused. It gets its own catalog, since the order of ids settles ties.
    var scratch = Catalog()
    _ = rebuild(edit scratch, name, log)
    return none
  }

  run = rebuild(edit catalog, name, log)

  // `rebuild` only refuses a thread called fail up to the first failure.
  if reads_as_event(lines[chosen]) and lines[..chosen].find_where(spawns_fail) is some(at) {
    fail BadLog { line: at + 1, message: Impossible.called_fail.message }
  }

  first = run.verdict_line - 1
  first_message = failure_message(lines[first]) else panic("the run has failed")
  earlier_failure: Failure? = if first < chosen {
    Failure { line: first + 1, message: first_message }
  } else {
    none
  }

  message = failure_message(lines[chosen]) else panic("only a failure matches")
  has_gap =
    lines[first..chosen].any(line => { failure_message(line) is none and reads_as_event(line) })

  Run { ..run, verdict: :failed(message), verdict_line: chosen + 1, earlier_failure, has_gap }
}

fn is_match(line: [u8], text: Str) -> Bool {
  claim result == says_fail_with(line, text)

  failure_message(line) is some(message) and message.contains(text)
}

fn spawns_fail(line: [u8]) -> Bool {
  step = split_step(line) catch _ { return false }
  step.action is :spawn and step.target == "fail"
}
