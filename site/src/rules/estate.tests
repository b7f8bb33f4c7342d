import ./fields { covers_of }
import ./land { Plow }

fn two_fields() -> Estate {
  Estate.new(Fields.survey(covers_of(["..#......"])), [
    Plan { name: "Small", pattern: :crossed, bearing: 10 },
    Plan { name: "Large", pattern: :one_way, bearing: 20 },
  ])
}

test "joined fields take the plan of the larger" {
  expect two_fields().with_covers(covers_of(["........."])).plans == [two_fields().plans[1]]
}

test "small fields that are plowed alike outweigh a larger one that they're joined to" {
  estate = Estate.new(Fields.survey(covers_of(["....#..#..."])), [
    Plan { name: "Large", pattern: :crossed, bearing: 10 },
    Plan { name: "Small", pattern: :one_way, bearing: 20 },
    Plan { name: "Middling", pattern: :one_way, bearing: 20 },
  ])

  expect estate.with_covers(covers_of(["..........."])).plans == [estate.plans[2]]
}

test "fields are only plowed alike if they have the same plow too" {
  (small, middling) = (each(Plow.all), each(Plow.all))
  estate = Estate.new(Fields.survey(covers_of(["....#..#..."])), [
    Plan { name: "Large", pattern: :one_way, bearing: 20 },
    Plan { name: "Small", pattern: :one_way, bearing: 20, plow: small },
    Plan { name: "Middling", pattern: :one_way, bearing: 20, plow: middling },
  ])

  main = if small == :heavy and middling == :heavy { 2 } else { 0 }
  expect estate.with_covers(covers_of(["..........."])).plans == [estate.plans[main]]
}

test "a plow isn't counted apart from its pattern and direction" {
  estate = Estate.new(Fields.survey(covers_of(["....#..#..."])), [
    Plan { name: "Large", pattern: :crossed, bearing: 10 },
    Plan { name: "Small", pattern: :one_way, bearing: 20, plow: :heavy },
    Plan { name: "Middling", pattern: :one_way, bearing: 21, plow: :heavy },
  ])

  expect estate.with_covers(covers_of(["..........."])).plans == [estate.plans[0]]
}

test "both parts of a divided field keep its plow" {
  estate = two_fields().with_plan(1, Plan { ..two_fields().plans[1], plow: :heavy })
  expect estate.with_covers(covers_of(["..#.#...."])).plans.map(plan => plan.plow)
    == [:light, :heavy, :heavy]
}

test "both parts of a divided field are plowed as it was, and the larger keeps its name" {
  plans = two_fields().with_covers(covers_of(["..#.#...."])).plans
  expect plans.map(plan => plan.name) == ["Small", "Upper Linch", "Large"]
  expect plans.map(plan => plan.bearing) == [10, 20, 20]
  expect plans.map(plan => plan.first_crop) == [0, 1, 0]
}

test "the fourth field that one stroke splits off gets a new crop too" {
  whole = two_fields().with_covers(covers_of([".........."]))
  plans = whole.with_covers(covers_of(["..#.#.#.#."])).plans
  expect plans.map(plan => plan.first_crop == whole.plans[0].first_crop)
    == [true, false, false, false, false]
}

test "a field on ground that was all hedge gets a plan of its own" {
  expect two_fields().with_covers(covers_of(["##.##"])).plans.map(plan => plan.name)
    == ["Upper Linch"]
}

test "every field has its own name, even when the old names run out" {
  plans = two_fields().with_covers(covers_of([".#".repeat(40)])).plans
  expect Set.of(plans.map(plan => plan.name)).size == 40
}

test "a new field doesn't get the name of a parcel that's still there" {
  many = two_fields().with_covers(covers_of([".#".repeat(40)]))

  // One of the first fields is planted over, and two new ones are opened at the far end.
  plans = many.with_covers(covers_of([".###" + ".#".repeat(31) + "##" + ".#".repeat(8)])).plans
  expect plans.size == 40 and Set.of(plans.map(plan => plan.name)).size == 40
}

// A row of 40 small fields, in which these cells have been planted over or grubbed up.
fn scattered(changed: [u8]) -> Covers {
  var covers = covers_of([".#".repeat(40)])
  for cell in changed {
    covers[cell % 80] = if covers[cell % 80] == :open { :hedge } else { :open }
  }

  covers
}

type Layouts = List<List<u8>> where it.size <= 4

test "as hedges come and go, names stay distinct, and a field that's untouched keeps its plan" (
  layouts: Layouts,
) {
  var estate = two_fields().with_covers(scattered([]))
  for layout in layouts {
    after = estate.with_covers(scattered(layout))
    expect Set.of(after.plans.map(plan => plan.name)).size == after.plans.size
    grounds = estate.fields.cells_by_field()
    for field, ground in after.fields.cells_by_field() {
      if grounds.find(ground) is some(same) { expect after.plans[field] == estate.plans[same] }
    }

    estate = after
  }
}
