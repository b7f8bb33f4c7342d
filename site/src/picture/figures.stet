// Where the small things are: plow teams and their gulls, sheep, and the hamlet's cottages.
import shading { Quad, Vec2, direction, noise, random, smoothstep, vec2 }
import ../rules/crops { Course }
import ../rules/estate { Estate }
import ../rules/fields { FieldId }
import ../rules/geometry { cell_under, center_of, distance_to_line }
import ../rules/grid { cell_count }
import ../rules/hillside
import ../rules/passes { Pose }
import ./foliage { shadow_tip }
import ./scene { Scene }

// `reach` is the radius that it's drawn within, in cells, and `height` is in meters.
pub table Kind | reach: F32 | girth: F32 | height: F32 {
  team         | 3.2        | 0.6        | 1.0
  gull         | 0.8        | 0.12       | 0.0
  sheep        | 1.0        | 0.36       | 0.6
  cottage      | 5.0        | 1.9        | 3.6
}

// `side` is 1 for a team that's throwing to its right, -1 to its left, and 0 while it turns.
pub data Figure { kind: Kind, at: Vec2, facing: Vec2, seed: F32, side: F32 = 0, opacity: F32 = 1 }

// Every team that's at work, each with a few gulls after it.
pub fn teams(estate: Estate, course: Course, scene: Scene) -> List<Figure> {
  var figures = List<Figure>()
  if scene.lens != :seasons { return figures }
  for field, teams in estate.routes[course].teams {
    for number, team in teams {
      pose = team.pose_at(scene.season) else continue
      if not is_in_field(estate, field, pose.at) { continue }
      seed = random(field * 1000 + number)
      figures.push(Figure {
        kind: :team,
        at: pose.at,
        facing: pose.facing,
        seed,
        side: pose.side,
        opacity: pose.presence,
      })

      for bird in 0..number % 3 { figures.push(gull(pose, seed + F32(bird) * 0.37, scene)) }
    }
  }

  figures
}

// A pass may leave a crooked field and come back into it. The team isn't seen in between.
fn is_in_field(estate: Estate, field: FieldId, at: Vec2) -> Bool {
  [vec2(0, 0), vec2(1, 0), vec2(-1, 0), vec2(0, 1), vec2(0, -1)].any(
    step => estate.field_at(at + step) == field
  )
}

fn gull(pose: Pose, seed: F32, scene: Scene) -> Figure {
  around = direction(scene.seconds * (1.1 + seed) + seed * 40)
  Figure {
    kind: :gull,
    at: pose.at - pose.facing * 3.5 + around * (1.2 + seed),
    facing: (around.perpendicular() + pose.facing).normalize_or_zero(),
    seed,
    opacity: pose.presence,
  }
}

const flock_size = 110
const grazing_range: F32 = 3

// The places in the pastures that each sheep grazes around.
pub fn grazing_places(estate: Estate) -> List<Vec2> {
  var places = List<Vec2>()
  for cell in 0..cell_count {
    at = center_of(cell)
    if random(cell) > 0.04 * smoothstep(0.55, 0.9, noise(at * 0.09)) + 0.007 { continue }
    has_room = [vec2(1, 1), vec2(1, -1), vec2(-1, 1), vec2(-1, -1)].all(corner => {
      cell_under(at + corner * grazing_range) is some(edge)
        and estate.fields.covers[edge] == :open
        and not estate.is_plowed(edge)
    })

    if has_room { places.push(at) }
  }

  // A wide pasture doesn't get more than one flock, which would hide its earthworks.
  places.filter(at => noise(at * 0.03 + 5) < F32(flock_size) / F32(places.size))
}

pub fn sheep(home: Vec2, scene: Scene) -> Figure {
  (at, next) = (wander(home, scene.seconds), wander(home, scene.seconds + 4))
  Figure { kind: :sheep, at, facing: (next - at).normalize() else vec2(1, 0), seed: home.x }
}

fn wander(home: Vec2, seconds: F32) -> Vec2 {
  stroll = vec2(noise(home + seconds * 0.05), noise(home * 2 - seconds * 0.05))
  home + (stroll * 2 - 1) * grazing_range
}

fn cottage(east: F32, south: F32, angle: F32, seed: F32) -> Figure {
  Figure { kind: :cottage, at: hillside.hamlet + vec2(east, south), facing: direction(angle), seed }
}

pub const cottages: List<Figure> = [
  cottage(-17, 1, 0.3, 0.2),
  cottage(-8, -6, -0.1, 0.9),
  cottage(-5, 4, 1.5, 0),
  cottage(4, -5, 0.15, 0.4),
  cottage(9, 3.5, -0.2, 0.7),
  cottage(17, -3, 1.2, 0.1),
]

pub fn Figure.quad(self) -> Quad { Quad.square(@at, @kind.reach) }

// A place, in cells ahead of the figure and to its right.
pub fn Figure.local(self, at: Vec2) -> Vec2 {
  vec2((at - @at).dot(@facing), @facing.cross(at - @at))
}

pub fn Figure.shadow_quad(self, scene: Scene) -> Quad {
  Quad.stroke(@at, shadow_tip(@at, @kind.height, scene), @kind.reach)
}

// A figure's shadow is cast by three posts in a row. A team's are ahead of its plow, at the oxen.
pub fn Figure.shadow_at(self, at: Vec2, scene: Scene) -> F32 {
  middle = if @kind == :team { @at + @facing * 1.6 } else { @at }
  var nearest: F32 = 9
  for post in -1..=1 {
    foot = middle + @facing * (F32(post) * @kind.girth * 0.8)
    nearest = min(nearest, distance_to_line(at, foot, shadow_tip(foot, @kind.height, scene)))
  }

  @opacity * 0.85 * smoothstep(1.2, 0.7, nearest / @kind.girth)
}
