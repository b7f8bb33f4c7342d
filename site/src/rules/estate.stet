// The fields, the plan for each, and the routes that follow from them. It has no soil, so nothing
// that's done to an estate can move any.
import ./crops { Course, course_count }
import ./fields { Covers, FieldId, Fields }
import ./grid { Cell }
import ./plan { Plan }
import ./route { Route }

pub type Estate {
  pub readonly fields: Fields,
  pub readonly plans: List<Plan>,
  pub readonly routes: List<Route>,
} where plans.size == fields.count() and routes.size == course_count
  claim every course: Course { @routes[course].is_exact(@fields, @plans) }

pub fn Estate.new(take fields: Fields, take plans: List<Plan>) -> Estate {
  require plans.size == fields.count()

  routes = List.filled_by(course_count, course => Route.new(fields, plans, course))
  Estate { fields, plans, routes }
}

pub fn Estate.is_plowed(self, cell: Cell) -> Bool { route.is_plowed(@fields, @plans, cell) }
