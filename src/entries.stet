// Reads one line of a log. README.md describes the format.

// What a thread can do. `verb` is how a report says it.
pub table Action | verb: Str       | may_be_named: Bool = false {
  spawn          | "starts"        | true
  join           | "joins"
  new            | "creates"       | true
  free           | "frees"
  read           | "reads"
  write          | "writes"
  lock           | "locks"
  unlock         | "unlocks"
  send           | "sends to"      | true
  recv           | "receives from" | true
}

// An event as its line spells it. `thread` and `target` only mean something within one log.
// `name` is the name of a new thread or object, or the id of a message, and may be empty.
pub data Step { thread: Str, action: Action, target: Str, name: Str, place: Str }

// A thread's number may begin with # too, so the rest of the log has the last word on a `comment`.
pub type Entry = blank | comment | passed | failed(message: Text) | step(Step)

pub table Malformed | message: Str {
  not_utf8          | "the line isn't UTF-8"
  not_an_event      | "expected THREAD ACTION TARGET @ PLACE, or pass, or fail"
  unknown_action    | "the action isn't spawn, join, new, free, read, write, lock, unlock, send or recv"
  extra_words       | "there are too many words before the @"
  no_place          | "the event has no @ PLACE, which is needed to find it in other runs"
  second_at         | "the line has a second @, so it may be two events, or a number may have an @ in it"
}

// Stet's own limit on the size of a list, which every line in memory meets. A proof's lists have no
// limit, so a spec function has to say this of a line before it passes that to ordinary code.
pub const max_line_size = 1 << 48

pub spec fn says_pass(line: [u8]) -> Bool { line.trim() == "pass".bytes }

pub spec fn says_fail(line: [u8]) -> Bool {
  words = line.trim().word_list()
  words.size > 0 and words[0] == "fail".bytes
}

// Whether a line has to be an event, or else is damaged.
pub spec fn must_be_event(line: [u8]) -> Bool {
  line.trim().size > 0 and line.trim()[0] != '#' and not says_pass(line) and not says_fail(line)
}

// Whether some @ after the line's first is a word by itself. The place could then begin at either.
spec fn is_ambiguous(line: [u8]) -> Bool {
  any at in 1..line.size {
    line[at] == '@'
      and line[..at].has('@')
      and line[at - 1].is_space()
      and (at + 1 == line.size or line[at + 1].is_space())
  }
}

pub spec fn spells(line: [u8], step: Step) -> Bool {
  line.size <= max_line_size
    and not is_ambiguous(line)
    and parse_step(line) returns parsed
    and identical(parsed, step)
}

pub fn parse(line: [u8]) -> Entry {
  claim (succeeds and result is :passed) == says_pass(line)
  claim (succeeds and result is :failed(_)) == says_fail(line)
  claim if succeeds and result is :failed(message) { failure_message(line) == message }
  claim (fails or result is :step(_)) == must_be_event(line)
  claim if succeeds and result is :step(step) { spells(line, step) }

  trimmed = line.trim()
  if trimmed.is_empty() { return :blank }
  if trimmed.starts_with("#") { return :comment }
  if trimmed == "pass".bytes { return :passed }
  if failure_message(line) is some(message) { return :failed(message) }
  :step(parse_step(line))
}

// A dying program may print anything, and that mustn't cost us its run.
pub fn failure_message(line: [u8]) -> Text? {
  claim (result is not none) == says_fail(line)

  trimmed = line.trim()
  if trimmed.words().first() != "fail".bytes { return none }
  trimmed["fail".size..].trim().utf8_lossy()
}

// Whether a line has the form of an event, even if it begins with # or fail. One with a second @
// does too, so that it's refused as a bad event, and isn't taken for a comment or a failure.
pub fn reads_as_event(line: [u8]) -> Bool {
  _ = split_step(line) catch _ { return false }
  true
}

// Reads a line as an event, whatever its first word is.
pub fn parse_step(line: [u8]) -> Step {
  claim if succeeds { not is_ambiguous(line) }
  claim if fails Malformed.second_at { is_ambiguous(line) }

  step = split_step(line)
  for at in line.find_or_end('@') + 1..line.size {
    if line[at] != '@' or not line[at - 1].is_space() { continue }
    if at + 1 == line.size or line[at + 1].is_space() { fail Malformed.second_at }
  }

  step
}

// Splits a line into an event's parts, with all that follows its first @ as the place.
pub fn split_step(line: [u8]) -> Step {
  text = line.utf8() else fail Malformed.not_utf8
  (head, tail) = text.cut('@')
  var words = head.words()
  thread = words.next() else fail Malformed.not_an_event
  action_word = words.next() else fail Malformed.not_an_event
  action = Action.from_name(action_word) else fail Malformed.unknown_action
  target = words.next() else fail Malformed.not_an_event
  name = if action.may_be_named { words.next() else "" } else { "" }
  if words.next() is not none { fail Malformed.extra_words }

  place = (tail else "").trim()
  if place.is_empty() { fail Malformed.no_place }
  Step { thread, action, target, name, place }
}
