import ./farm { estate_of }
import ./geometry { Bearing }

fn turned_to(bearing: Bearing) -> Layout { estate_of(["...."], :one_way, bearing).layout() }

// Each is a date, and the bearing that the one field is given then. It begins at 0.
fn history_of(turns: [(Date, Bearing)]) -> History {
  var history = History.new(turned_to(0))
  for (date, bearing) in turns { history.record(date, turned_to(bearing)) }
  history
}

fn turns_of(history: History) -> List<(Date, Bearing)> {
  history.changes.map(change => (change.date, change.layout.plans[0].bearing))
}

test "changes at the same moment count as one" {
  expect turns_of(history_of([(Date(3, 5), 10), (Date(3, 5), 20)])) == [(Date(3, 5), 20)]
}

test "changes that cancel out count as none, but only at the same moment" {
  expect turns_of(history_of([(Date(3, 5), 10), (Date(3, 5), 20), (Date(3, 5), 0)])).is_empty()
  expect turns_of(history_of([(Date(1, 0), 10), (Date(3, 5), 20), (Date(3, 5), 10)]))
    == [(Date(1, 0), 10)]
  expect turns_of(history_of([(Date(3, 5), 10), (Date(3, 6), 0)]))
    == [(Date(3, 5), 10), (Date(3, 6), 0)]
}
