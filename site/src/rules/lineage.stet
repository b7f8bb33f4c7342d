// Which field is which, as hedges come and go. A field's number changes with the hedges, so it's
// known by its name.
//
// After a change to the hedges, each field has a parent, which is the old field that it takes
// after, and which `Estate.parent_of` picks. The largest field with that parent is the same field,
// and keeps the name. Any other is new. It gets a name that hasn't been used this year, and that
// Undo can't bring back, so within a year one name always means one field. It also notes its
// origin, so that the history can tell what its ground began the year as.
import ./dates { Date }
import ./estate { Layout }
import ./fields { FieldId, Fields }
import ./grid { Cell }
import ./history { History }
import ./land { Plow }
import ./names
import ./plan { Plan }

// A field that the hill began with has no origin.
pub data Identity { name: Text, origin: Origin? = none }

// A field was made in this year, out of the one that had the name `forebear` before then. However
// often it's divided in that year, its parts share its origin. Ground that was hedge has no
// forebear.
pub data Origin { year: Size, forebear: Text? }

pub fn first_identities(count: Size) -> List<Identity> {
  names.unused(count, Set()).map(name => Identity { name })
}

// What a field is to the old ones. `rank` counts the new fields from the largest, and a field has
// no parent if all of its ground was hedge.
pub type Descent = same(parent: FieldId) | new(parent: FieldId?, rank: Size)

pub spec fn Descent.parent(self) -> FieldId? {
  match self {
    :same(parent) => parent
    :new(parent, _) => parent
  }
}

// Each field has its cells in `grounds`. They take their turns from the largest down.
pub fn descents(grounds: [List<Cell>], parents: [FieldId?]) -> List<Descent> {
  require parents.size == grounds.size
  claim result.size == parents.size
  claim every field, descent in result { descent.parent() == parents[field] }

  fields = List.filled_by(grounds.size, field => field)
  var found = parents.map(parent => Descent.new(parent, 0))
  var carried_on = Set<FieldId>(), rank = 0
  for field in fields.sorted_by(field => -grounds[field].size) {
    if parents[field] is some(parent) and not carried_on.has(parent) {
      carried_on.add(parent)
      found[field] = :same(parent)
    } else {
      found[field] = :new(parents[field], rank)
      rank += 1
    }
  }

  found
}

// The year in which the hedges are changed, and the names that no new field may have.
pub data Naming { year: Size, taken: List<Text> }

// `undoable` has each layout that Undo could bring back.
pub fn Naming.new(history: History, year: Size, undoable: [Layout]) -> Naming {
  var taken = Set.of(undoable.flat_map(layout => layout.names()))
  for count in history.count_before(Date(year, 0))..=history.changes.size {
    taken.extend(history.layout_after(count).names())
  }

  Naming { year, taken: taken.into_list() }
}

// `before` has the identities of the old fields.
pub fn Naming.identities(self, descents: [Descent], before: [Identity]) -> List<Identity> {
  claim result.size == descents.size
  claim every field, descent in descents {
    match descent {
      :same(parent) => result[field] == before[parent]
      :new(_, _) => not @taken.has(result[field].name)
    }
  }

  var used = Set.of(@taken)
  for descent in descents {
    if descent is :same(parent) { used.add(before[parent].name) }
  }

  fresh = names.unused(descents.count(descent => descent is :new(_, _)), used)
  descents.map(descent => match descent {
    :same(parent) => before[parent]
    :new(parent, rank) => Identity { name: fresh[rank], origin: @origin_of(parent, before) }
  })
}

fn Naming.origin_of(self, parent: FieldId?, before: [Identity]) -> Origin {
  field = parent else return Origin { year: @year, forebear: none }
  if before[field].origin is some(origin) and origin.year == @year { return origin }
  Origin { year: @year, forebear: before[field].name }
}

// What a field went through in one year. `first` is its plan as the year began, and is none if it's
// new. Even then it has a `first_plow`. `plans` has its plan in each layout that it stood in.
pub data Story { name: Text, first: Plan?, first_plow: Plow, plans: List<Plan>, last: Plan }

// A story for each field that ends the year. The first layout is the one that the year began with.
pub fn stories_of(year: Size, layouts: [Frozen<Layout>]) -> List<Story> {
  (first, last) = (layouts[0], layouts[layouts.size - 1])
  var first_plans = Map<Text, Plan>(), plans = Map<Text, List<Plan>>()
  for field, identity in first.identities { first_plans[identity.name] = first.plans[field] }
  for layout in layouts {
    for field, identity in layout.identities {
      plans.get_or_insert(identity.name, []).push(layout.plans[field])
    }
  }

  plows = first_plows(last.identities.map(it => it.began_as(year, first_plans)), first, last)
  List.filled_by(last.plans.size, field => {
    name = last.identities[field].name
    Story {
      name,
      first: first_plans.get(name),
      first_plow: plows[field],
      plans: plans.get(name) else panic("it stands in the last layout"),
      last: last.plans[field],
    }
  })
}

// A field began the year as itself, or as the forebear that it has been made out of since. This is
// none if Undo has brought it back from an earlier year, or if its ground was hedge.
fn Identity.began_as(self, year: Size, first_plans: Map<Text, Plan>) -> Plan? {
  if first_plans.get(@name) is some(plan) { return plan }
  origin = try @origin
  if origin.year == year { first_plans.get(try origin.forebear) } else { none }
}

// A field began the year with the plow of what it began as, or else with the one that most of its
// ground had. Finding that takes two surveys, which are only made if they could matter.
fn first_plows(began_as: [Plan?], first: Frozen<Layout>, last: Frozen<Layout>) -> List<Plow> {
  if first.plans.all(plan => plan.plow == :light) { return List.filled(began_as.size, Plow.light) }
  known = began_as.filter_map(plan => plan?.plow)
  if known.size == began_as.size { return known }

  old_fields = Fields.survey(first.covers)
  grounds = Fields.survey(last.covers).cells_by_field()
  List.filled_by(grounds.size, field => {
    began_as[field]?.plow else main_plow(grounds[field], old_fields, first.plans)
  })
}

// A tie goes to the light plow.
fn main_plow(ground: [Cell], fields: Fields, plans: [Plan]) -> Plow {
  plows = ground.filter_map(cell => plans[try fields.field_of(cell)].plow)
  if 2 * plows.count(plow => plow == :heavy) > plows.size { :heavy } else { :light }
}
