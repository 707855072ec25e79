// Visits each state of a system once, for the tests that try its messages in every order.

// States are filed under a key that equal ones share, and few others do, which saves comparing most
// of them. A `Trail` is whatever goes with a state without being part of it, and the first is kept.
pub type Explorer<K: Key + Copy, State: Equal + Copy, Trail> {
  seen: Map<K, List<State>>,
  to_visit: List<(State, Trail)>,
}

pub fn Explorer.new() -> Explorer<K, State, Trail> { Explorer { seen: Map(), to_visit: [] } }

pub fn Explorer.reach(edit self, take key: K, take state: State, take trail: Trail) {
  edit alike = @seen.get_or_insert(key, [])
  if alike.has(state) { return }
  alike.push(state)
  @to_visit.push((state, trail))
}

pub fn Explorer.next(edit self) -> (State, Trail)? { @to_visit.pop() }

// A state knows each message in flight by its position in `known`. They're sorted, since the order
// of sending makes no difference.
pub fn put_in_flight<M: Key + Copy>(sent: [M], edit known: Set<M>, edit in_flight: List<Int>) {
  from sent

  for message in sent {
    known.add(message)
    in_flight.push(known.position(message) else panic("it was just added"))
  }

  in_flight.sort()
}

test "each state is visited once, even if others share its key" {
  var explorer = Explorer<Int, Int, Int>(), visited = List<Int>()
  explorer.reach(0, 0, 0)
  while explorer.next() is some((state, steps)) {
    visited.push(state)
    for next in [(state + 2) % 6, (state + 3) % 6] { explorer.reach(next % 2, next, steps + 1) }
  }

  expect visited.sorted() == [0, 1, 2, 3, 4, 5]
}
