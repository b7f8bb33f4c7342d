import ./fields { covers_of }
import ./land { Plow }

// A row of cells, with a name and a plan for each of its fields.
fn drawn(row: Str, fields: [(Str, Plan)]) -> Estate {
  identities = fields.map(((name, _)) => Identity { name })
  Estate.new(Fields.survey(covers_of([row])), identities, fields.map(((_, plan)) => plan))
}

// These tests have no history. telling.tests has one, and tests the names that it takes.
const nothing_taken = Naming { year: 0, taken: [] }

fn redrawn(estate: Estate, row: Str) -> Estate {
  estate.with_covers(covers_of([row]), nothing_taken)
}

fn Estate.each_field(self) -> List<(Identity, Plan)> {
  List.filled_by(@plans.size, field => (@identities[field], @plans[field]))
}

fn two_fields() -> Estate {
  drawn("..#......", [
    ("Small", Plan { pattern: :crossed, bearing: 10 }),
    ("Large", Plan { pattern: :one_way, bearing: 20 }),
  ])
}

test "joined fields take the plan of the larger" {
  expect redrawn(two_fields(), ".........").each_field() == [two_fields().each_field()[1]]
}

test "small fields that are plowed alike outweigh a larger one that they're joined to" {
  estate = drawn("....#..#...", [
    ("Large", Plan { pattern: :crossed, bearing: 10 }),
    ("Small", Plan { pattern: :one_way, bearing: 20 }),
    ("Middling", Plan { pattern: :one_way, bearing: 20 }),
  ])

  expect redrawn(estate, "...........").each_field() == [estate.each_field()[2]]
}

test "fields are only plowed alike if they have the same plow too" {
  (small, middling) = (each(Plow.all), each(Plow.all))
  estate = drawn("....#..#...", [
    ("Large", Plan { pattern: :one_way, bearing: 20 }),
    ("Small", Plan { pattern: :one_way, bearing: 20, plow: small }),
    ("Middling", Plan { pattern: :one_way, bearing: 20, plow: middling }),
  ])

  main = if small == :heavy and middling == :heavy { 2 } else { 0 }
  expect redrawn(estate, "...........").each_field() == [estate.each_field()[main]]
}

test "a plow isn't counted apart from its pattern and direction" {
  estate = drawn("....#..#...", [
    ("Large", Plan { pattern: :crossed, bearing: 10 }),
    ("Small", Plan { pattern: :one_way, bearing: 20, plow: :heavy }),
    ("Middling", Plan { pattern: :one_way, bearing: 21, plow: :heavy }),
  ])

  expect redrawn(estate, "...........").each_field() == [estate.each_field()[0]]
}

test "both parts of a divided field keep its plow" {
  estate = two_fields().with_plan(1, Plan { ..two_fields().plans[1], plow: :heavy })
  expect redrawn(estate, "..#.#....").plans.map(plan => plan.plow) == [:light, :heavy, :heavy]
}

test "both parts of a divided field are plowed as it was, and the larger keeps its name" {
  Layout { plans, identities, .. } = redrawn(two_fields(), "..#.#....").layout()
  expect identities.map(identity => identity.name) == ["Small", "Upper Linch", "Large"]
  expect plans.map(plan => plan.bearing) == [10, 20, 20]
  expect plans.map(plan => plan.first_crop) == [0, 1, 0]
}

test "the fourth field that one stroke splits off gets a new crop too" {
  whole = redrawn(two_fields(), "..........")
  plans = redrawn(whole, "..#.#.#.#.").plans
  expect plans.map(plan => plan.first_crop == whole.plans[0].first_crop)
    == [true, false, false, false, false]
}

test "a field on ground that was all hedge gets a plan of its own" {
  expect redrawn(two_fields(), "##.##").layout().names() == ["Upper Linch"]
}

test "every field has its own name, even when the old names run out" {
  names = redrawn(two_fields(), ".#".repeat(40)).layout().names()
  expect Set.of(names).size == 40
}

test "a new field doesn't get the name of a parcel that's still there" {
  many = redrawn(two_fields(), ".#".repeat(40))

  // One of the first fields is planted over, and two new ones are opened at the far end.
  names = redrawn(many, ".###" + ".#".repeat(31) + "##" + ".#".repeat(8)).layout().names()
  expect names.size == 40 and Set.of(names).size == 40
}

// A row of 40 small fields, in which these cells have been planted over or grubbed up.
fn scattered(changed: [u8]) -> Covers {
  var covers = covers_of([".#".repeat(40)])
  for cell in changed {
    covers[cell % 80] = if covers[cell % 80] == :open { :hedge } else { :open }
  }

  covers
}

type Layouts = List<List<u8>> where it.size <= 4

test "as hedges come and go, names stay distinct, and a field that's untouched keeps its plan" (
  layouts: Layouts,
) {
  var estate = two_fields().with_covers(scattered([]), nothing_taken)
  for layout in layouts {
    after = estate.with_covers(scattered(layout), nothing_taken)
    expect Set.of(after.layout().names()).size == after.plans.size
    grounds = estate.fields.cells_by_field()
    for field, ground in after.fields.cells_by_field() {
      if grounds.find(ground) is some(same) {
        expect after.each_field()[field] == estate.each_field()[same]
      }
    }

    estate = after
  }
}
