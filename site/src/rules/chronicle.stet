// Puts a history into words, with a line for each year that has a change.
import ./crops { Date }
import ./estate { Layout }
import ./fields { Cover, Fields }
import ./grid { cell_count }
import ./history { History }
import ./land { Plow }
import ./lineage { Identity }
import ./plan { Pattern, Plan }

// `date` is that of the year's last change.
pub data Line { date: Date, account: Text }

// Any more new fields than this are counted, and not named.
const most_named = 3

const only_ghosts = "Only ghosts left, with every hedge grubbed up and the land down to grass."

pub fn lines_of(history: History) -> List<Line> {
  var lines = List<Line>(), layouts: List<Frozen<Layout>> = [history.first]
  for at, change in history.changes {
    layouts.push(change.layout)
    if history.changes.get(at + 1)?.date.0 == change.date.0 { continue }
    lines.push(Line { date: change.date, account: account_of(change.date.0, layouts) })
    layouts = [change.layout]
  }

  lines
}

// The first layout is the one that the year began with.
fn account_of(year: Size, layouts: [Frozen<Layout>]) -> Text {
  (first, last) = (layouts[0], layouts[layouts.size - 1])
  var sentences = List<Text>()
  if is_any_cell_made(:hedge, layouts) { sentences.push("Hedges planted.") }
  if is_any_cell_made(:open, layouts) {
    if not last.covers.has(:hedge) and last.is_all_pasture() {
      return ([only_ghosts] + plow_changes(year, layouts)).join(" ")
    }

    sentences.push("Hedges grubbed up.")
  }

  var new_fields = List<Text>()
  for field, plan in last.plans {
    name = last.identities[field].name
    if plan_named(name, first) is some(before) {
      if has_other_furrows(before, plan) {
        sentences.push("{name} {difference(before, plan)}.")
      } else if layouts.any(
        layout => plan_named(name, layout) is some(other) and has_other_furrows(other, plan)
      ) {
        sentences.push("{name} changed, and changed back.")
      }
    } else {
      new_fields.push("{name} is new, in {plowing_of(plan)}.")
    }
  }

  sentences += if new_fields.size > most_named {
    ["{new_fields.size} fields are new."]
  } else {
    new_fields
  }

  sentences += plow_changes(year, layouts)

  // Grubbing up and replanting a hedge at one moment, and undoing both at another, can do this.
  if sentences.is_empty() { return "Fields given other names or crops." }
  sentences.join(" ")
}

fn has_other_furrows(one: Plan, other: Plan) -> Bool {
  one.pattern != other.pattern or one.bearing != other.bearing
}

// Fields whose plows changed in the same way share a sentence.
fn plow_changes(year: Size, layouts: [Frozen<Layout>]) -> List<Text> {
  if layouts.all(layout => layout.plans.all(plan => plan.plow == :light)) { return [] }
  last = layouts[layouts.size - 1]
  var names = Map<Text, List<Text>>()
  for field, first_plow in first_plows(year, layouts[0], last) {
    (name, plan) = (last.identities[field].name, last.plans[field])
    plows = layouts.filter_map(layout => plan_named(name, layout)?.plow)
    change = if first_plow != plan.plow {
      "went to the {plan.plow.name} plow"
    } else {
      tried = plows.first_where(plow => plow != plan.plow) else continue
      "went to the {tried.name} plow, and back to the {plan.plow.name} one"
    }

    names.get_or_insert(change, []).push(name)
  }

  names.map((change, fields) => "{listed(fields)} {change}.")
}

// The plow that each of the last fields began the year with. For one that has no forebear then, as
// when Undo brings it back, it's what most of its ground had.
fn first_plows(year: Size, first: Frozen<Layout>, last: Frozen<Layout>) -> List<Plow> {
  known = last.identities.filter_map(identity => forebear(identity, year, first)?.plow)
  if known.size == last.plans.size { return known }

  old_fields = Fields.survey(first.covers)
  grounds = Fields.survey(last.covers).cells_by_field()
  List.filled_by(grounds.size, field => {
    if forebear(last.identities[field], year, first) is some(plan) { return plan.plow }
    plows = grounds[field].filter_map(cell => first.plans[try old_fields.field_of(cell)].plow)
    if 2 * plows.count(plow => plow == :heavy) > plows.size { :heavy } else { :light }
  })
}

// The field as the year began, or the one that it has been divided from since.
fn forebear(identity: Identity, year: Size, first: Frozen<Layout>) -> Plan? {
  if plan_named(identity.name, first) is some(before) { return before }
  origin = try identity.origin
  if origin.year == year { plan_named(try origin.forebear, first) } else { none }
}

fn listed(names: [Text]) -> Text {
  (others, last) = (names[..names.size - 1], names[names.size - 1])
  if others.is_empty() { last } else { "{others.join(", ")} and {last}" }
}

fn is_any_cell_made(cover: Cover, layouts: [Frozen<Layout>]) -> Bool {
  for step in 1..layouts.size {
    (before, after) = (layouts[step - 1].covers, layouts[step].covers)
    if before == after { continue }
    for cell in 0..cell_count {
      if after[cell] == cover and before[cell] != cover { return true }
    }
  }

  false
}

// A field's number changes with the hedges, but its name stays.
fn plan_named(name: Str, layout: Frozen<Layout>) -> Plan? {
  layout.plans[try layout.identities.find_where(identity => identity.name == name)]
}

table words_for(pattern: Pattern) -> Str {
  :ridges  => "ridges"
  :one_way => "one-way furrows"
  :crossed => "crosswise furrows"
  :pasture => "pasture"
}

fn plowing_of(plan: Plan) -> Text {
  if plan.pattern == :pasture { "pasture" } else { "{words_for(plan.pattern)} at {plan.bearing}°" }
}

fn difference(before: Plan, after: Plan) -> Text {
  if before.pattern == after.pattern { return "turned from {before.bearing}° to {after.bearing}°" }
  "went from {words_for(before.pattern)} to {plowing_of(after)}"
}
