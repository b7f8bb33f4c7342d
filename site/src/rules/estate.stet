// The fields, the plan for each, and the routes that follow from them. It has no soil, so nothing
// that's done to an estate can move any.
import shading { Vec2 }
import ./crops { Course, Date, course_count, course_of }
import ./fields { Covers, FieldId, Fields }
import ./grid { Cell }
import ./names
import ./plan { Origin, Plan, Plowing, cell_under }
import ./route { Route }

pub type Estate {
  pub readonly fields: Fields,
  pub readonly plans: List<Plan>,
  pub readonly routes: List<Route>,
} where plans.size == fields.count() and routes.size == course_count
  claim every course: Course { @routes[course].is_exact(@fields, @plans) }
  claim every course: Course { @routes[course].follows_plans(@fields, @plans, course) }
  // The same fields and plans always give the same routes.
  claim known_routes(@fields, @plans) is some(routes) and identical(routes, @routes)

pub fn Estate.new(take fields: Fields, take plans: List<Plan>) -> Estate {
  require plans.size == fields.count()
  claim identical(result.fields, fields) and result.plans == plans

  routes = routes_over(fields, plans)
  Estate { fields, plans, routes }
}

fn routes_over(fields: Fields, plans: [Plan]) -> List<Route> {
  List.filled_by(course_count, course => Route.new(fields, plans, course))
}

// For the claim, this is none if laying out the routes would panic.
fn known_routes(fields: Fields, plans: [Plan]) -> List<Route>? { routes_over(fields, plans) }

// All that it takes to make an estate again, in a small part of the memory.
pub data Layout { covers: Covers, plans: List<Plan> }

pub fn Estate.layout(self) -> Layout { Layout { covers: @fields.covers, plans: @plans } }

pub fn Layout.estate(self) -> Estate { Estate.new(Fields.survey(@covers), @plans) }

pub fn Layout.names(self) -> List<Text> { @plans.map(plan => plan.name) }

pub fn Layout.is_all_pasture(self) -> Bool { @plans.all(plan => plan.pattern == :pasture) }

// The only open ground that's left unplowed is pasture.
pub fn Estate.is_plowed(self, cell: Cell) -> Bool {
  claim if result { @fields.covers[cell] == :open }
  claim if @fields.covers[cell] == :open {
    @fields.field_of(cell) is some(field) and result == (@plans[field].pattern != :pasture)
  }

  route.is_plowed(@fields, @plans, cell)
}

pub fn Estate.has_plowed_field(self) -> Bool {
  claim result == any cell: Cell { @is_plowed(cell) }

  not @routes[0].order.is_empty()
}

// The first moment from this one on when a team is at work, this year or next.
pub fn Estate.next_work(self, from: Date) -> Date? {
  (year, tick) = from
  if @routes[course_of(year)].next_work(tick) is some(next) { return (year, next) }
  (year + 1, try @routes[course_of(year + 1)].next_work(0))
}

pub fn Estate.field_at(self, at: Vec2) -> FieldId? { @fields.field_of(try cell_under(at)) }

pub fn Estate.with_plan(self, field: FieldId, plan: Plan) -> Estate {
  require field < @plans.size
  claim identical(result.fields, @fields) and result.plans == @plans.with_item_at(field, plan)

  var plans = @plans
  plans[field] = plan
  Estate.new(@fields, plans)
}

// The estate once its hedges have changed. Each field is plowed as most of its ground was before.
// Where a field has been divided, the largest part keeps the name, and the others get new crops,
// and names that aren't `taken`.
pub fn Estate.with_covers(self, covers: Covers, year: Size = 0, taken: [Text] = []) -> Estate {
  claim result.fields.covers == covers
  claim every field, ground in result.fields.cells_by_field() {
    every other in @plans {
      @area_plowed_like(ground, other) <= @area_plowed_like(ground, result.plans[field])
    }
  }

  // No change to the hedges brings in a heavy plow where there was none.
  claim every plan in result.plans { plan.plow == :light or @has_heavy_plow() }

  // A field either keeps the whole plan that it comes from, or has another crop.
  claim every field, ground in result.fields.cells_by_field() {
    result.plans[field] == @main_plan(ground)
      or result.plans[field].first_crop != @main_plan(ground).first_crop
  }

  // A name that's taken is only ever kept, and never given to a new field.
  claim every field, ground in result.fields.cells_by_field() {
    result.plans[field] == @main_plan(ground) or not taken.has(result.plans[field].name)
  }

  fields = Fields.survey(covers)
  cells = fields.cells_by_field()
  inherited = cells.map(ground => @main_plan(ground))
  var plans = copy inherited, used = Set<Text>()
  var unnamed = List<FieldId>()
  for field in List.filled_by(cells.size, field => field).sorted_by(field => -cells[field].size) {
    name = plans[field].name
    if name.is_empty() or used.has(name) { unnamed.push(field) } else { used.add(name) }
  }

  used.extend(taken)
  for count, field in unnamed {
    invariant every name in taken { used.has(name) }
    invariant every at, given in plans { given == inherited[at] or not taken.has(given.name) }

    edit plan = plans[field]
    if plan.origin?.year != year { plan.origin = Origin { year, parent: plan.name } }
    plan.name = names.first_unused(used)
    plan.first_crop = (inherited[field].first_crop + 1 + count % (course_count - 1)) % course_count
    used.add(plan.name)
  }

  Estate.new(fields, plans)
}

spec fn Estate.has_heavy_plow(self) -> Bool {
  any plan in @plans { plan.plow == :heavy }
}

// How much of this ground has the plan's pattern, direction and plow, whichever fields it's in.
spec fn Estate.area_plowed_like(self, ground: [Cell], plan: Plan) -> Int {
  ground.count(cell => @fields.field_of(cell) is some(field) and @plans[field].plows_like(plan))
}

// The plan of the largest field among those that are plowed as most of this ground is.
fn Estate.main_plan(self, ground: [Cell]) -> Plan {
  claim every other in @plans {
    @area_plowed_like(ground, other) <= @area_plowed_like(ground, result)
  }

  claim result.plow == :light or @has_heavy_plow()

  var shares = List.filled(@plans.size, 0), areas = Map<Plowing, Int>()
  for done, cell in ground {
    invariant every plan in @plans {
      (areas.get(plan.plowing()) else 0) == @area_plowed_like(ground[..done], plan)
    }

    field = @fields.field_of(cell) else continue
    shares[field] += 1
    areas.get_or_insert(@plans[field].plowing(), 0) += 1
  }

  main = List
    .filled_by(@plans.size, field => field)
    .max_by(field => (areas.get(@plans[field].plowing()) else 0, shares[field]))
  if main is some(field) and not areas.is_empty() {
    @plans[field]
  } else {
    Plan { name: "", pattern: :ridges, bearing: 0 }
  }
}
