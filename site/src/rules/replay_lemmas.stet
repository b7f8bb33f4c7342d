// Lemmas about a replay, which go by induction over the changes.
part of replay

// A change can't move any soil until the date has gone past it.
pub proof fn later_changes_move_nothing(soils: Soils, one: History, other: History, date: Date) {
  spec count = one.count_before(date)

  require one.first == other.first and count == other.count_before(date)
  require one.changes[..count] == other.changes[..count]

  claim land_at(soils, one, date) == land_at(soils, other, date)

  stops_short(soils, one.first, one.changes, count, date)
  stops_short(soils, other.first, other.changes, count, date)
}

proof fn stops_short(
  soils: Soils,
  first: Frozen<Layout>,
  changes: [Change],
  count: Size,
  date: Date,
) {
  require count <= changes.size and every at in count..changes.size { date <= changes[at].date }
  claim replayed(soils, first, changes, date) == replayed(soils, first, changes[..count], date)
  decreases changes.size

  if count < changes.size {
    stops_short(soils, first, changes[..changes.size - 1], count, date)
  }
}

// From any date up to the next change, the land is just plowed by the estate that stands.
pub proof fn waiting_plows(land: Land, estate: Estate, history: History, from: Date, to: Date) {
  spec made = history.count_at_or_before(from)

  require first_date <= from < to
    and every at in made..history.changes.size { to <= history.changes[at].date }
  require land == land_at(land.first, history, from)
  require estate_at(history, from) is some(standing) and identical(standing, estate)

  claim land_at(land.first, history, to) == plowed_to(land, estate, from.year, to.year, to.tick)

  stops_short(land.first, history.first, history.changes, made, from)
  stops_short(land.first, history.first, history.changes, made, to)
  if made == 0 {
    if untouched(land.first) is some(start) {
      model.the_pace_makes_no_difference(start, estate, 0, from, to)
    }
  } else {
    since = history.changes[made - 1].date
    if replayed(land.first, history.first, history.changes[..made - 1], since) is some(start) {
      model.the_pace_makes_no_difference(start, estate, since.year, from, to)
    }
  }
}

// An estate can be made again from its layout.
pub proof fn layouts_lose_nothing(estate: Estate) {
  claim built(Frozen.of(estate.layout())) is some(again) and identical(again, estate)
}
