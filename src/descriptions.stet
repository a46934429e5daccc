// The lines that open a finding, and say which events it's about.
import ./accesses { Interruption }
import ./catalog { Catalog, Operation }
import ./orderings { Ordering }

pub fn describe_ordering(catalog: Catalog, ordering: Ordering) -> List<Text> {
  [
    "A: {describe_operation(catalog, ordering.first)}",
    "B: {describe_operation(catalog, ordering.second)}",
  ]
}

// These lines also settle a tie between interruptions, so rewording them may change a ranking.
pub fn describe_interruption(catalog: Catalog, interruption: Interruption) -> List<Text> {
  Interruption { object_name, a, b, c } = interruption
  [
    "A: a thread {a.action.verb} {object_name} at {catalog.place(a.place)}",
    "B: another thread {b.action.verb} it at {catalog.place(b.place)}",
    "C: A's thread {c.action.verb} it at {catalog.place(c.place)}",
  ]
}

fn describe_operation(catalog: Catalog, operation: Operation) -> Text {
  series = catalog.series(operation.series)
  target: Text = match series.target {
    :thread(id) => catalog.thread_name(id)
    :created(id) => catalog.describe_object(id)
    :undeclared(1) => "an object"
    :undeclared(nth) => "its {ordinal(nth)} object"
  }

  repeat: Text = if operation.index == 0 {
    ""
  } else {
    ", for the {ordinal(operation.index + 1)} time"
  }

  "{catalog.thread_name(series.thread)} {series.action.verb} {target} at {catalog.place(series.place)}{repeat}"
}

fn ordinal(n: Int) -> Text { "{n}{ordinal_suffix(n / 10 % 10, n % 10)}" }

table ordinal_suffix(tens: Int, units: Int) -> Str {
  1 | _ => "th"
  _ | 1 => "st"
  _ | 2 => "nd"
  _ | 3 => "rd"
  _ | _ => "th"
}

expect [1, 3, 4, 11, 12, 21, 113].map(ordinal).join(" ") == "1st 3rd 4th 11th 12th 21st 113th"
