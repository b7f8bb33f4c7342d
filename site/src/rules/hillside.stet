// The hillside as it was before anyone plowed it: chalk downland that falls south to a stream, with
// woods all round. Places are measured in cells, and heights in meters.
import shading { Vec2, exp, noise, sin, smoothstep, vec2 }
import ./fields { Cover, Covers }
import ./geometry { center_of, map_size }
import ./grid { cell_count }
import ./soil { Soil, Soils, meter }

pub const hamlet = vec2(62, 137)

// A dry valley is a knoll with a negative height.
data Knoll { at: Vec2, radius: Vec2, height: F32 }

const knolls = [
  Knoll { at: vec2(62, 34), radius: vec2(17, 13), height: 3.6 },
  Knoll { at: vec2(192, 36), radius: vec2(20, 14), height: 4.0 },
  Knoll { at: vec2(208, 100), radius: vec2(15, 12), height: 2.8 },
  Knoll { at: vec2(34, 88), radius: vec2(14, 12), height: 2.2 },
  Knoll { at: vec2(138, 60), radius: vec2(24, 48), height: -3.5 },
]

pub fn stream_row(column: F32) -> F32 {
  147 + 3.5 * sin(column * 0.033 + 0.2) + 2.2 * sin(column * 0.13) + 0.8 * sin(column * 0.29 + 1)
}

fn height_at(at: Vec2) -> F32 {
  turned = at.rotate(vec2(0.8, 0.6))
  bumps = 1.2 * noise(turned * 0.04) + 0.4 * noise(at * 0.09 + 7) + 0.1 * noise(turned * 0.2)
  channel = 0.7 * smoothstep(4, 0, (at.y - stream_row(at.x)).abs())
  var height = 12 + 20 * smoothstep(168, -25, at.y) + bumps - channel

  // Measuring from a place that's a little astray makes the knolls lopsided.
  astray = at + vec2(noise(turned * 0.05 + 3), noise(turned * 0.05 + 11)) * 12 - 6
  for knoll in knolls {
    height += knoll.height * exp(-((astray - knoll.at) / knoll.radius).length_squared())
  }

  height
}

// The topsoil is a little deeper toward the stream.
fn soil_at(at: Vec2) -> Soil {
  topsoil = 0.38 + 0.08 * smoothstep(40, 150, at.y) + 0.05 * noise(at * 0.07 + 40)
  Soil { topsoil: units_of(topsoil), firm_subsoil: units_of(height_at(at) - topsoil) }
}

fn units_of(meters: F32) -> Size { (meters * F32(meter)).to_int_clamped(0, 100 * meter) }

pub fn soils() -> Soils { List.filled_by(cell_count, cell => soil_at(center_of(cell))) }

// How far a place is inside the woods, which is negative outside them. They go on past the map.
pub fn depth_in_woods(at: Vec2) -> F32 {
  from_edge = min(min(at.x, map_size.x - at.x), at.y)
  corners = max(26 - (at - vec2(256, 0)).length(), 18 - at.length())
  max(max(2 - from_edge, corners), at.y - stream_row(at.x) - 11) + 5 * noise(at * 0.06)
}

fn is_wild(at: Vec2) -> Bool {
  is_meadow = at.y > 139 + 3.5 * sin(at.x * 0.033 + 0.2)
  is_green = ((at - hamlet) / vec2(27, 13)).length() < 1
  is_meadow or is_green or depth_in_woods(at) > 0
}

// The ground with no hedges on it.
pub fn covers() -> Covers {
  List.filled_by(cell_count, cell => if is_wild(center_of(cell)) { Cover.wild } else { Cover.open })
}
