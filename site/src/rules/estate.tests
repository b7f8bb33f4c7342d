import ./fields { covers_of }

fn two_fields() -> Estate {
  Estate.new(Fields.survey(covers_of(["..#......"])), [
    Plan { name: "Small", pattern: :crossed, bearing: 10 },
    Plan { name: "Large", pattern: :one_way, bearing: 20 },
  ])
}

test "joined fields take the plan of the larger" {
  expect two_fields().with_covers(covers_of(["........."])).plans == [two_fields().plans[1]]
}

test "both parts of a divided field are plowed as it was, and the larger keeps its name" {
  plans = two_fields().with_covers(covers_of(["..#.#...."])).plans
  expect plans.map(plan => plan.name) == ["Small", "Upper Linch", "Large"]
  expect plans.map(plan => plan.bearing) == [10, 20, 20]
}

test "a field on ground that was all hedge gets a plan of its own" {
  expect two_fields().with_covers(covers_of(["##.##"])).plans.map(plan => plan.name)
    == ["Upper Linch"]
}

test "every field has its own name, even when the old names run out" {
  plans = two_fields().with_covers(covers_of([".#".repeat(40)])).plans
  expect Set.of(plans.map(plan => plan.name)).size == 40
}
