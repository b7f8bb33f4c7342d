// What waiting from Year 1, and making a history's changes at their dates, would give. World claims
// to be just this, however it came to its date. It's only for proofs, and none of it runs.
import ./dates { Date, first_date }
import ./estate { Estate, Layout }
import ./history { Change, History }
import ./land { Land }
import ./model { plowed_to }
import ./soil { Soils }

part replay_lemmas

// The hedges and plans are those of the last change by then, even one at that very moment.
pub spec fn estate_at(history: History, date: Date) -> Estate? { built(history.layout_at(date)) }

pub spec fn land_at(soils: Soils, history: History, date: Date) -> Land? {
  replayed(soils, history.first, history.changes, date)
}

// The land is plowed by each layout from its own date until the next one's.
spec fn replayed(soils: Soils, first: Frozen<Layout>, changes: [Change], date: Date) -> Land? {
  decreases changes.size

  if date <= first_date { return untouched(soils) }
  last = changes.last()
    else return plowed_to(try untouched(soils), try built(first), 0, date.year, date.tick)
  earlier = changes[..changes.size - 1]
  if date <= last.date { return replayed(soils, first, earlier, date) }
  at_change = try replayed(soils, first, earlier, last.date)
  plowed_to(at_change, try built(last.layout), last.date.year, date.year, date.tick)
}

// As in the model, these are none only where the real call would panic.
fn untouched(soils: Soils) -> Land? { Land.new(soils) }

fn built(layout: Frozen<Layout>) -> Estate? { layout.estate() }
