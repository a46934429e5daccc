// When two events can race. Orderings and interruptions both go by this.
import ./entries { Action }
import ./runs { Run }

// Whether it can matter which of two actions on one object comes first.
pub table conflicts(a: Action, b: Action) -> Bool {
  :spawn or :join or :new | _                       => false
  _                       | :spawn or :join or :new => false
  :free                   | _                       => true
  _                       | :free                   => true
  :write                  | :read or :write         => true
  :read                   | :write                  => true
  :lock                   | :lock                   => true
  :send                   | :send                   => true
  :recv                   | :recv                   => true
  _                       | _                       => false
}

claim every a: Action {
  every b: Action { conflicts(a, b) == conflicts(b, a) }
}

pub fn forces_either_way(run: Run, a: Size, b: Size) -> Bool {
  run.history.order.forces(a, b) or run.history.order.forces(b, a)
}
