// Which field is which, as hedges come and go. A field's number changes with the hedges, so it's
// known by its name.
//
// After a change to the hedges, each field has a parent, which is the old field that it takes
// after. The largest field with that parent is the same field, and keeps the name. Any other is
// new. It gets a name that hasn't been used this year, and that Undo can't bring back, so within a
// year one name always means one field. It also notes its origin, so that the history can tell what
// its ground began the year as.
import ./estate { Layout }
import ./fields { FieldId }
import ./grid { Cell }
import ./history { History }
import ./names

// A field that the hill began with has no origin.
pub data Identity { name: Text, origin: Origin? = none }

// A field was made in this year, out of the one that had the name `forebear` before then. However
// often it's divided in that year, its parts share its origin. Ground that was hedge has no
// forebear.
pub data Origin { year: Size, forebear: Text? }

pub fn first_identities(count: Size) -> List<Identity> {
  names.unused(count, Set()).map(name => Identity { name })
}

// What a field is to the old ones. `rank` counts the new fields from the largest, and a field has
// no parent if all of its ground was hedge.
pub type Descent = same(parent: FieldId) | new(parent: FieldId?, rank: Size)

pub spec fn Descent.parent(self) -> FieldId? {
  match self {
    :same(parent) => parent
    :new(parent, _) => parent
  }
}

pub fn descents(grounds: [List<Cell>], parents: [FieldId?]) -> List<Descent> {
  require parents.size == grounds.size
  claim result.size == parents.size
  claim every field, descent in result { descent.parent() == parents[field] }

  var found = parents.map(parent => Descent.new(parent, 0))
  var carried_on = Set<FieldId>(), rank = 0
  for field in List
      .filled_by(grounds.size, field => field)
      .sorted_by(field => -grounds[field].size) {
    if parents[field] is some(parent) and not carried_on.has(parent) {
      carried_on.add(parent)
      found[field] = :same(parent)
    } else {
      found[field] = :new(parents[field], rank)
      rank += 1
    }
  }

  found
}

// The year in which the hedges are changed, and the names that no new field may have.
pub data Naming { year: Size, taken: List<Text> }

// `undoable` has each layout that Undo could bring back.
pub fn Naming.new(history: History, year: Size, undoable: [Layout]) -> Naming {
  var taken = Set.of(undoable.flat_map(layout => layout.names()))
  for count in history.count_before((year, 0))..=history.changes.size {
    taken.extend(history.layout_after(count).names())
  }

  Naming { year, taken: taken.into_list() }
}

pub fn Naming.identities(self, descents: [Descent], before: [Identity]) -> List<Identity> {
  claim result.size == descents.size
  claim every field, descent in descents {
    match descent {
      :same(parent) => result[field] == before[parent]
      :new(_, _) => not @taken.has(result[field].name)
    }
  }

  var used = Set.of(@taken)
  for descent in descents {
    if descent is :same(parent) { used.add(before[parent].name) }
  }

  fresh = names.unused(descents.count(descent => descent is :new(_, _)), used)
  descents.map(descent => match descent {
    :same(parent) => before[parent]
    :new(parent, rank) => Identity { name: fresh[rank], origin: @origin_of(parent, before) }
  })
}

fn Naming.origin_of(self, parent: FieldId?, before: [Identity]) -> Origin {
  field = parent else return Origin { year: @year, forebear: none }
  if before[field].origin is some(origin) and origin.year == @year { return origin }
  Origin { year: @year, forebear: before[field].name }
}
