// Lemmas for the world's loops, which go on a step at a time.
part of world

// What holds after any number of steps.
spec fn has_gone_on(before: World, after: World) -> Bool {
  after.history == before.history
    and after.is_altered == before.is_altered
    and after.farm.land.first == before.farm.land.first
    and after.latest_year == max(before.latest_year, after.farm.year)
    and (identical(after, before) or has_waited(before, after))
}

proof fn waits_add_up(first: World, second: World, third: World) {
  require has_gone_on(first, second) and has_gone_on(second, third)
  claim has_gone_on(first, third)

  model.the_pace_makes_no_difference(
    first.farm.land,
    first.farm.estate,
    first.farm.year,
    second.date(),
    third.date(),
  )
}
