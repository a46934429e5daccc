// Checks that the cost of a report stays in proportion to its logs. A test counts the bytes that
// are allocated and the steps that are taken, so these limits don't depend on the machine.
import random
import tasks
import ./helpers { Study }
import ./interruption_ranking { rank_interruptions }
import ./report { Limits }

const default_limits = Limits { findings: 5, counterexamples: 3 }

fn line_count(logs: [Text]) -> Int { logs.sum(log => log.count("\n")) }

const bytes_per_line = 1500

fn report_in_memory(logs: [Text]) -> Text {
  memory = bytes_per_line * line_count(logs)
  tasks.isolated(limits: tasks.Limits { memory }, () => Study(logs).report(default_limits))
}

test "a thread for each of 5,000 tasks" {
  var log = ""
  for task in 1..=5000 {
    log.add("0 spawn {task} @ a\n{task} write x{task} @ b\n0 join {task} @ c\n")
  }

  expect report_in_memory([log + "pass\n", log + "fail\n"]).starts_with("2 runs")
}

type Family = flat | tree | chain

// How a thread and its creator hear from each other.
type Contact = detached | joined | reply | barrier

fn creator_of(thread: Int, family: Family) -> Int {
  match family {
    :flat => 0
    :tree => (thread - 1) / 3
    :chain => thread - 1
  }
}

// Threads start in batches, and each does some work of its own.
fn crowded_log(threads: Int, batch_size: Int, family: Family, contact: Contact) -> Text {
  var log = "", rng = random.new(1)
  for first in 1..=threads by batch_size {
    var batch =
      List.filled_by(batch_size, index => (creator_of(first + index, family), first + index))
    for (creator, thread) in batch { log.add("{creator} spawn {thread} @ a\n") }
    rng.shuffle(edit batch)
    for (creator, thread) in batch {
      log.add("{thread} write x{thread} @ b\n")
      if contact is :reply | :barrier { log.add(message(thread, creator)) }
    }

    rng.shuffle(edit batch)
    for (creator, thread) in batch {
      if contact is :barrier { log.add(message(creator, thread)) }
    }

    // A thread that has been joined can't start any more.
    if contact is :joined and family is :flat {
      for (creator, thread) in batch { log.add("{creator} join {thread} @ e\n") }
    }
  }

  if contact is :joined and family is not :flat {
    for thread in reverse 1..threads + 1 {
      log.add("{creator_of(thread, family)} join {thread} @ e\n")
    }
  }

  log
}

fn message(from: Int, to: Int) -> Text {
  "{from} send {from}-{to} @ c\n{to} recv {from}-{to} @ d\n"
}

test "many threads, however they start and wait for each other" {
  log = crowded_log(4000, each(1, 4000), each(Family.all), each(Contact.all))
  expect report_in_memory([log + "pass\n", "fail\n"]).starts_with("2 runs")
}

const time_per_line = 20us

fn report_in_time(logs: [Text]) -> Text {
  cpu = time_per_line * line_count(logs)
  tasks.isolated(
    limits: tasks.Limits { cpu: :total(cpu) },
    () => Study(logs).report(default_limits),
  )
}

test "two threads that each count to 10,000" {
  start = "0 spawn 1 @ a\n0 spawn 2 @ a\n"
  one = "1 read n @ b\n1 write n @ b\n".repeat(10_000)
  other = "2 read n @ b\n2 write n @ b\n".repeat(10_000)
  expect report_in_time(["{start}{one}{other}pass\n", "{start}{other}{one}fail\n"])
    .contains("separation 100.0%")
}

// Threads 1 and 2 take turns at a loop, each for up to `burst` steps at a time. After a turn, one
// may send the other a message, which forces all that went before.
fn looping_log(edit rng: random.Rng, steps: Int, burst: Int, message_chance: F64) -> Text {
  var log = "0 spawn 1 @ a\n0 spawn 2 @ a\n", left = [steps, steps], turn = rng.below(2)
  while left.sum() > 0 {
    count = min(left[turn], rng.between(1, burst))
    left[turn] -= count
    log.add("{turn + 1} write n @ b\n".repeat(count))
    if rng.chance(message_chance) { log.add(message(turn + 1, 2 - turn)) }
    turn = 1 - turn
  }

  log
}

test "long loops, however far they drift apart and whatever forces them" (seed: u64) {
  (burst, message_chance) = (each(1, 100, 5000, 100_000), each(0.0, 0.2, 1.0))
  var rng = random.new(seed), logs = List<Text>()
  for verdict in ["pass", "fail", "pass", "fail"] {
    logs.push("{looping_log(edit rng, 5000, burst, message_chance)}{verdict}\n")
  }

  expect report_in_time(logs).starts_with("4 runs")
}

// Each worker takes its number of turns, in random order.
fn working_log(edit rng: random.Rng, counts: [Int], turn: fn(Int) -> Text) -> Text {
  var log = "0 new n n @ a\n", workers = List<Int>()
  for index, count in counts {
    log.add("0 spawn {index + 1} @ a\n")
    workers += List.filled(count, index + 1)
  }

  rng.shuffle(edit workers)
  for worker in workers { log.add(turn(worker)) }
  log
}

// In a long run, all the workers may keep going, or just one while the rest stop early or on time.
// If the short runs are alike, nothing scores well enough to rule the long runs' turns out.
test "a few long runs among many short ones, whichever they are and whoever spins" {
  (long_runs, others, are_alike) =
    (each([0, 0], [1, 1], [0, 1]), each(1, 3, 3000), each(false, true))
  var rng = random.new(1), logs = List<Text>()
  for number in 0..400 {
    if are_alike { rng = random.new(1) }
    var counts = List.filled(6, 3)
    if long_runs.has(number) {
      counts.fill(if number == 0 { others } else { max(others, 3) })
      counts[0] = 10_000
    }

    log = working_log(edit rng, counts, worker => "{worker} write n @ b\n")
    logs.push(log + if number % 10 == 0 { "fail\n" } else { "pass\n" })
  }

  expect report_in_time(logs).starts_with("400 runs")
}

test "an object that many threads use at many places, whatever they do to it" {
  (action, object) = (each("lock", "write"), each("n", "undeclared"))
  var rng = random.new(1), places = random.new(2), logs = List<Text>()
  for number in 0..60 {
    log = working_log(edit rng, List.filled(24, 60), worker => {
      step = "{worker} {action} {object} @ b{places.below(20)}\n"
      if action == "lock" { "{step}{worker} unlock {object} @ c\n" } else { step }
    })

    logs.push(log + if number % 10 == 0 { "fail\n" } else { "pass\n" })
  }

  expect report_in_time(logs).starts_with("60 runs")
}

// Returns how many interruptions are ranked. Orderings are left out, so they can't hide the cost.
fn interruptions_within_limits(logs: [Text]) -> Int {
  (cpu, memory) = (time_per_line * line_count(logs), bytes_per_line * line_count(logs))
  tasks.isolated(limits: tasks.Limits { cpu: :total(cpu), memory }, () => {
    study = Study(logs)
    rank_interruptions(study.catalog, study.runs).size
  })
}

test "an interruption in long loops, however far they drift apart and whatever forces them" {
  (burst, message_chance) = (each(1, 100, 100_000), each(0.0, 0.2, 1.0))
  var rng = random.new(1)
  loops =
    looping_log(edit rng, 5000, burst, message_chance).replace("1 write", "1 read n @ e\n1 write")
  kept = "1 read n @ e\n1 write n @ b\n2 write n @ b\n"
  lost = "1 read n @ e\n2 write n @ b\n1 write n @ b\n"
  expect interruptions_within_limits(["{loops}{kept}pass\n", "{loops}{lost}fail\n"]) == 1
}

test "thousands of interruptions, each on one of the objects that share a name" {
  var passing = "0 spawn 1 @ a\n0 spawn 2 @ a\n", failing = copy passing
  for n in 0..10_000 {
    passing.add("1 read x{n} @ e\n1 write x{n} @ b\n2 write x{n} @ b{n}\n")
    failing.add("1 read x{n} @ e\n2 write x{n} @ b{n}\n1 write x{n} @ b\n")
  }

  expect interruptions_within_limits([passing + "pass\n", failing + "fail\n"]) == 10_000
}

test "an object that one thread uses at thousands of places" {
  var log = "0 spawn 1 @ a\n0 spawn 2 @ a\n"
  for n in 0..10_000 { log.add("1 read x @ e{n}\n1 write x @ b{n}\n") }
  expect interruptions_within_limits([log + "pass\n", log + "fail\n"]) == 0
}
