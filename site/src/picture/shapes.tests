import shading { Camera2d }
import ./figures { Kind }
import ./light { Sun }

const close_up = Scene {
  camera: Camera2d { top_left: Vec2.zero(), size: vec2(10, 10) },
  pixel: 0.02,
  sun: Sun.new(0, 45),
  lens: :seasons,
  season: 0.3,
  seconds: 0,
}

// How far south of an eastbound figure anything is painted, on ground that rises to the south by
// this much. For a team that's the clods, if they're thrown that way, and otherwise an ox.
fn southern_reach(kind: Kind, side: F32, slope: F32) -> F32 {
  figure = Figure { kind, at: Vec2.zero(), facing: vec2(1, 0), seed: 0, side }
  spot = Spot {
    slope: vec2(0, slope),
    hollow: 0,
    sunlight: 1,
    openness: 1,
    change: 0,
    topsoil: 0.4,
    paleness: 0,
  }

  var reach: F32 = 0
  for step in 0..3_600 {
    at = vec2(F32(step % 60) - 30, F32(step / 60)) * 0.05
    if color_at(figure, at, spot, close_up).a > 0.5 { reach = max(reach, at.y) }
  }

  reach
}

test "clods fly to the side that the team throws to, and farther downhill" {
  expect southern_reach(:team, -1, 0) < 0.8 < southern_reach(:team, 1, 0)
  expect southern_reach(:team, 1, 0) + 0.2 < southern_reach(:team, 1, -0.15)
}

test "a gull has wings" { expect 0.3 < southern_reach(:gull, 0, 0) < Kind.gull.reach }
