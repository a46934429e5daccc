test "an event has a thread, an action, a target and a place" {
  expect parse(" 7\twrite 0x10 @ bank.c:14 in f@plt\r") == :step(Step {
    thread: "7",
    action: :write,
    target: "0x10",
    name: "",
    place: "bank.c:14 in f@plt",
  })
}

test "threads, objects and messages can be named" {
  action = each(Action.spawn, Action.new, Action.send, Action.recv)
  expect parse("1 {action.name} 2 x @ a") is :step(step) and step.name == "x"
}

test "verdicts, comments and blank lines" {
  expect parse("pass\r") == :passed
  expect parse("fail") == :failed("")
  expect parse("fail  expected 2 @ here ") == :failed("expected 2 @ here")
  expect parse(concat(["fail a", [0xff]])) == :failed("a\u{fffd}")
  expect parse(each("", " \t")) == :blank
  expect parse(each("# fail", " #2 read x @ a")) == :comment
}

test "a malformed line says what's wrong" {
  expect parse([0xff]) fails Malformed.not_utf8
  expect parse(each("passed", "failure", "1 read @ a", "@ a")) fails Malformed.not_an_event
  expect parse("1 peek x @ a") fails Malformed.unknown_action
  expect parse(each("1 read x y @ a", "1 send q m n @ a")) fails Malformed.extra_words
  expect parse(each("1 read x", "1 read x @ ")) fails Malformed.no_place
}

test "any bytes are read or refused" (line: List<u8>) {
  _ = parse(line) catch _ { Entry.blank }
}

type Piece = at | space | tab | letter

test "a place is read whole, unless an @ in it is a word by itself" (pieces: List<Piece>) {
  rest = pieces
    .map(piece => match piece {
      :at => "@"
      :space => " "
      :tab => "\t"
      :letter => "é"
    })
    .join("")

  line = "1 read x{each("@", " @")}{rest}"
  if rest.is_blank() {
    expect parse(line) fails Malformed.no_place
  } else if "@{rest}".words().list()[1..].has("@") {
    expect parse(line) fails Malformed.second_at
  } else {
    expect parse(line) is :step(step) and step.place == rest.trim()
  }
}
