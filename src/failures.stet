// Picks out the runs that failed in one way, for --failure.
import ./catalog { Catalog }
import ./entries {
  failure_message, max_line_size, reads_as_event, says_fail, says_pass, split_step,
}
import ./rebuild { BadLog, Unclear, is_failure_at, lines_of, rebuild, split_lines }
import ./runs { Failure, LaterMatch, Run }

spec fn says_fail_with(line: [u8], text: Str) -> Bool {
  line.size <= max_line_size and failure_message(line) is some(message) and message.contains(text)
}

// Rebuilds a run that passed, or that has a failure whose message contains `text`, and returns none
// for any other. Its verdict is still its first failure, whichever one matches.
pub fn rebuild_if_kept(edit catalog: Catalog, name: Str, log: [u8], text: Str) -> Run? {
  spec all_lines = lines_of(log)
  spec first_failure = all_lines.find_where(line => says_fail(line))
  spec first_match = all_lines.find_where(line => says_fail_with(line, text))

  // A log that's refused without --failure is still refused.
  claim if succeeds { rebuild(_, name, log) returned _ and rebuild never failed }

  // Just the runs that failed with no match are left out, and nothing is learned from them.
  claim if succeeds {
    (result is none) == (first_failure is not none and first_match is none)
  }

  claim if succeeds and result is none { identical(catalog, old catalog) }

  // A run that failed is never counted as passing.
  claim if succeeds and result is some(kept) {
    kept.has_failed() == (first_failure is not none)
      and (kept.has_failed() or any line in all_lines { says_pass(line) })
  }

  // A failing run's verdict is its first failure, and it has a later match exactly when that isn't
  // the first to match.
  claim if succeeds and result is some(kept) and kept.verdict is :failed(first) {
    is_failure_at(first, all_lines, first_failure)
  }

  claim if succeeds and result is some(kept) {
    (kept.later_match is none) == (first_match == first_failure)
  }

  // So either that or the verdict is the first match.
  claim if succeeds and result is some(kept) and kept.verdict is :failed(first) {
    spec picked = kept.later_match?.failure else first
    is_failure_at(picked, all_lines, first_match) and picked.message.contains(text)
  }

  // Its verdict, its events and their order are what they'd be without --failure.
  claim if succeeds and result is some(kept) {
    last rebuild(_, name, log) returned plain
      and kept.verdict == plain.verdict
      and identical(kept.history, plain.history)
  }

  // Whichever failure matches, the run has no event from after its first.
  claim if succeeds and result is some(kept) and first_failure is some(at) {
    every event in kept.history.events { event.line <= at }
  }

  match choose(split_lines(log).list(), text) {
    :keep(later_match) => Run { ..rebuild(edit catalog, name, log), later_match }
    :leave_out => {
      check(name, log)
      none
    }
    :refuse(bad) => {
      check(name, log)  // Any line that this refuses is the one to name.
      fail bad
    }
  }
}

// Fails as `rebuild` would. The log gets a catalog of its own, since the order of ids settles ties.
fn check(name: Str, log: [u8]) {
  var scratch = Catalog()
  _ = rebuild(edit scratch, name, log)
}

// What to do with a log. That has to be known before it's rebuilt, which changes the catalog.
type Choice = keep(LaterMatch?) | leave_out | refuse(BadLog)

fn choose(lines: [[u8]], text: Str) -> Choice {
  first = lines.find_where(line => failure_message(line) is not none) else return :keep(none)
  matching = lines.find_where(line => is_match(line, text)) else return :leave_out
  if unclear_spawn(lines, matching) is some(at) {
    return :refuse(BadLog { line: at + 1, message: Unclear.called_fail.message })
  }

  if matching == first { return :keep(none) }
  message = failure_message(lines[matching]) else panic("only a failure matches")
  :keep(LaterMatch {
    failure: Failure { line: matching + 1, message },
    has_gap: has_events(lines[first..matching]),
  })
}

fn is_match(line: [u8], text: Str) -> Bool {
  claim result == says_fail_with(line, text)

  failure_message(line) is some(message) and message.contains(text)
}

fn has_events(lines: [[u8]]) -> Bool {
  lines.any(line => failure_message(line) is none and reads_as_event(line))
}

// Finds the spawn of a thread called fail, if the matching line could be an event of that thread.
// `rebuild` refuses such a thread too, but only reads up to the first failure.
fn unclear_spawn(lines: [[u8]], matching: Size) -> Size? {
  if not reads_as_event(lines[matching]) { return none }
  lines[..matching].find_where(spawns_fail)
}

fn spawns_fail(line: [u8]) -> Bool {
  step = split_step(line) catch _ { return false }
  step.action is :spawn and step.target == "fail"
}
