// The fields, the name and plan of each, and the routes that follow from them. It has no soil, so
// nothing that's done to an estate can move any.
import shading { Vec2 }
import ./crops { Course, course_count, course_of }
import ./dates { Date }
import ./fields { Covers, FieldId, Fields }
import ./geometry { cell_under }
import ./grid { Cell }
import ./lineage { Identity, Naming }
import ./plan { Plan, Plowing }
import ./route { Route }

pub type Estate {
  pub readonly fields: Fields,
  pub readonly identities: List<Identity>,
  pub readonly plans: List<Plan>,
  pub readonly routes: List<Route>,
} where identities.size == plans.size == fields.count() and routes.size == course_count
  claim every course: Course { @routes[course].is_exact(@fields, @plans) }
  claim every course: Course { @routes[course].follows_plans(@fields, @plans, course) }
  // The same fields and plans always give the same routes.
  claim known_routes(@fields, @plans) is some(routes) and identical(routes, @routes)

pub fn Estate.new(
  take fields: Fields,
  take identities: List<Identity>,
  take plans: List<Plan>,
) -> Estate {
  require identities.size == plans.size == fields.count()
  claim identical(result.fields, fields)
    and result.identities == identities
    and result.plans == plans

  routes = routes_over(fields, plans)
  Estate { fields, identities, plans, routes }
}

fn routes_over(fields: Fields, plans: [Plan]) -> List<Route> {
  List.filled_by(course_count, course => Route.new(fields, plans, course))
}

// For the claim, this is none if laying out the routes would panic.
fn known_routes(fields: Fields, plans: [Plan]) -> List<Route>? { routes_over(fields, plans) }

// All that it takes to make an estate again, in a small part of the memory.
pub data Layout { covers: Covers, identities: List<Identity>, plans: List<Plan> }

pub fn Estate.layout(self) -> Layout {
  Layout { covers: @fields.covers, identities: @identities, plans: @plans }
}

pub fn Layout.estate(self) -> Estate { Estate.new(Fields.survey(@covers), @identities, @plans) }

pub fn Layout.names(self) -> List<Text> { @identities.map(identity => identity.name) }

pub fn Layout.is_all_pasture(self) -> Bool { @plans.all(plan => plan.pattern == :pasture) }

// The only open ground that's left unplowed is pasture.
pub fn Estate.is_plowed(self, cell: Cell) -> Bool {
  claim if result { @fields.covers[cell] == :open }
  claim if @fields.covers[cell] == :open {
    @fields.field_of(cell) is some(field) and result == (@plans[field].pattern != :pasture)
  }

  route.is_plowed(@fields, @plans, cell)
}

pub fn Estate.has_plowed_field(self) -> Bool {
  claim result == any cell: Cell { @is_plowed(cell) }

  not @routes[0].order.is_empty()
}

// The first moment from this one on when a team is at work, this year or next.
pub fn Estate.next_work(self, from: Date) -> Date? {
  year = from.year
  if @routes[course_of(year)].next_work(from.tick) is some(next) { return Date(year, next) }
  Date(year + 1, try @routes[course_of(year + 1)].next_work(0))
}

pub fn Estate.field_at(self, at: Vec2) -> FieldId? { @fields.field_of(try cell_under(at)) }

pub fn Estate.with_plan(self, field: FieldId, plan: Plan) -> Estate {
  require field < @plans.size
  claim identical(result.fields, @fields) and result.identities == @identities
  claim result.plans == @plans.with_item_at(field, plan)

  var plans = @plans
  plans[field] = plan
  Estate.new(@fields, @identities, plans)
}

pub fn Estate.down_to_grass(self) -> Estate {
  Estate.new(@fields, @identities, @plans.map(plan => Plan { ..plan, pattern: :pasture }))
}

// The estate once its hedges have changed. Each field is plowed as most of its ground was before.
// lineage.stet says which fields are new, and those get other names and crops.
pub fn Estate.with_covers(self, covers: Covers, naming: Naming) -> Estate {
  claim result.fields.covers == covers
  claim every field, ground in result.fields.cells_by_field() {
    every other in @plans {
      @area_plowed_like(ground, other) <= @area_plowed_like(ground, result.plans[field])
    }
  }

  // No change to the hedges brings in a heavy plow where there was none.
  claim every plan in result.plans { plan.plow == :light or @has_heavy_plow() }

  // A field either keeps its parent's name and whole plan, or has another crop and a name that
  // isn't taken.
  claim every field, ground in result.fields.cells_by_field() {
    (@parent_of(ground) is some(parent)
        and result.identities[field] == @identities[parent]
        and result.plans[field] == @plans[parent])
      or (result.plans[field].first_crop != @plan_from(@parent_of(ground)).first_crop
        and not naming.taken.has(result.identities[field].name))
  }

  fields = Fields.survey(covers)
  grounds = fields.cells_by_field()
  descents = lineage.descents(grounds, grounds.map(ground => @parent_of(ground)))
  plans = descents.map(descent => match descent {
    :same(parent) => @plans[parent]
    :new(parent, rank) => @plan_from(parent).with_other_crop(rank)
  })

  Estate.new(fields, naming.identities(descents, @identities), plans)
}

// Ground that was all hedge is plowed in ridges that run north.
fn Estate.plan_from(self, parent: FieldId?) -> Plan {
  parent.map(field => @plans[field]) else Plan { pattern: :ridges, bearing: 0 }
}

spec fn Estate.has_heavy_plow(self) -> Bool {
  any plan in @plans { plan.plow == :heavy }
}

// How much of this ground has the plan's pattern, direction and plow, whichever fields it's in.
spec fn Estate.area_plowed_like(self, ground: [Cell], plan: Plan) -> Int {
  ground.count(cell => @fields.field_of(cell) is some(field) and @plans[field].plows_like(plan))
}

// The largest field among those that are plowed as most of this ground is. This is none if the
// ground was all hedge.
fn Estate.parent_of(self, ground: [Cell]) -> FieldId? {
  claim if result is some(field) { field < @plans.size }
  claim every other in @plans {
    @area_plowed_like(ground, other) <= @area_plowed_like(ground, @plan_from(result))
  }

  var shares = List.filled(@plans.size, 0), areas = Map<Plowing, Int>()
  for done, cell in ground {
    invariant every plan in @plans {
      (areas.get(plan.plowing()) else 0) == @area_plowed_like(ground[..done], plan)
    }

    field = @fields.field_of(cell) else continue
    shares[field] += 1
    areas.get_or_insert(@plans[field].plowing(), 0) += 1
  }

  if areas.is_empty() { return none }
  List
    .filled_by(@plans.size, field => field)
    .max_by(field => (areas.get(@plans[field].plowing()) else 0, shares[field]))
}
