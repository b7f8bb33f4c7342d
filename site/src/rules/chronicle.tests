import ./fields { covers_of }
import ./geometry { Bearing }
import ./lineage { Identity }

data Field { name: Text, plan: Plan }

fn field(name: Str, pattern: Pattern = :ridges, bearing: Bearing = 10) -> Field {
  Field { name, plan: Plan { pattern, bearing } }
}

fn laid_out(drawing: Str, row: [Field]) -> Layout {
  Layout {
    covers: covers_of([drawing]),
    identities: row.map(it => Identity { name: it.name }),
    plans: row.map(it => it.plan),
  }
}

fn two_fields(west: Field = field("West"), east: Field = field("East")) -> Layout {
  laid_out("...#.....", [west, east])
}

// What the list says once the two fields have been changed to each of these, all in one year.
fn account_after(layouts: [Layout]) -> Text {
  var history = History.new(two_fields())
  for tick, layout in layouts { history.record(Date(4, tick), layout) }
  [line] = lines_of(history) else panic("one year has one line")
  line.account
}

test "each year with a change has a line, which is dated by its last one" {
  var history = History.new(two_fields())
  expect lines_of(history).is_empty()
  history.record(Date(2, 5), two_fields(west: field("West", bearing: 11)))
  history.record(Date(2, 9), two_fields(west: field("West", bearing: 12)))
  history.record(Date(3, 0), two_fields())
  expect lines_of(history) == [
    Line { date: Date(2, 9), account: "West turned from 10° to 12°." },
    Line { date: Date(3, 0), account: "West turned from 12° to 10°." },
  ]
}

test "a line names each field whose plan has changed, even if it then changed back" {
  (grassed, crossed) = (field("West", pattern: :pasture), field("East", pattern: :crossed))
  expect account_after([two_fields(west: grassed, east: crossed)])
    == "West went from ridges to pasture. East went from ridges to crosswise furrows at 10°."
  expect account_after([two_fields(west: grassed), two_fields()])
    == "West changed, and changed back."
  expect account_after([two_fields(east: field("Other"))]) == "Other is new, in ridges at 10°."

  var other_crop = two_fields()
  other_crop.plans[1].first_crop = 2
  expect account_after([other_crop]) == "Fields given other names or crops."
}

test "a line says what was done to the hedges" {
  divided = laid_out(".#.#.....", [field("New"), field("West"), field("East")])
  expect account_after([divided]) == "Hedges planted. New is new, in ridges at 10°."
  expect account_after([divided, two_fields()]) == "Hedges planted. Hedges grubbed up."
  expect account_after([laid_out(".........", [field("East", pattern: :pasture)])]) == only_ghosts
  expect account_after([laid_out(".........", [field("East")])]) == "Hedges grubbed up."

  strips = laid_out(".#.#.#.#.", ["A", "B", "C", "D", "East"].map(name => field(name)))
  expect account_after([strips]) == "Hedges planted. 4 fields are new."
}

fn heavy(light: Field) -> Field { Field { ..light, plan: Plan { ..light.plan, plow: :heavy } } }

test "a line says which plow a field went to, whatever else was done to it" {
  (west, east) = (heavy(field("West")), heavy(field("East")))
  expect account_after([two_fields(west: west)]) == "West went to the heavy plow."
  expect account_after([two_fields(west: west, east: east)])
    == "West and East went to the heavy plow."
  expect account_after([two_fields(east: heavy(field("East", bearing: 20)))])
    == "East turned from 10° to 20°. East went to the heavy plow."
  expect account_after([two_fields(west: west), two_fields(east: east)])
    == "West went to the heavy plow, and back to the light one. East went to the heavy plow."
}

test "a line is silent about a plow that stayed, and says when one went back to the light" {
  var history = History.new(two_fields(west: heavy(field("West"))))
  history.record(Date(2, 0), two_fields(west: heavy(field("West", pattern: :pasture))))
  history.record(Date(3, 0), two_fields(west: field("West", pattern: :pasture)))
  expect lines_of(history).map(line => line.account)
    == ["West went from ridges to pasture.", "West went to the light plow."]
}

test "a switch that's flipped among the ghosts is listed with them" {
  expect account_after([laid_out(".........", [heavy(field("East", pattern: :pasture))])])
    == "{only_ghosts} East went to the heavy plow."
}

test "a new field is named for its plow only if its ground had the other, however many are new" {
  var history = History.new(two_fields(east: heavy(field("East"))))
  var row: List<Field> = [
    field("A"), field("West"), heavy(field("B")), heavy(field("C")), heavy(field("D")),
  ]
  history.record(Date(2, 0), laid_out(".#.#.#.#.", row))
  expect lines_of(history).map(line => line.account) == ["Hedges planted. 4 fields are new."]

  (row[0], row[3]) = (heavy(field("A")), field("C"))
  history.record(Date(2, 0), laid_out(".#.#.#.#.", row))
  expect lines_of(history).map(line => line.account)
    == ["Hedges planted. 4 fields are new. A went to the heavy plow. C went to the light plow."]
}
