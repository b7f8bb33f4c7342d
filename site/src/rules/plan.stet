// How a field is to be plowed, and the lines that its furrows follow. Places are measured in cells.
import math { tau }
import shading { Vec2, clamp, direction, sin, vec2 }
import ./crops { Course, Crop, course_count }
import ./geometry { Bearing }
import ./land { Plow, Toss }
import ./soil { full_toss }

// Each team plows a strip that's this many passes wide, which is also the width of a ridge.
pub const strip_width = 6

pub type Pattern = ridges | one_way | crossed | pasture

// `first_crop` is the field's place in the rotation in the first year.
pub data Plan { pattern: Pattern, bearing: Bearing, plow: Plow = :light, first_crop: Course = 0 }

pub type Plowing = (Pattern, Bearing, Plow)

pub fn Plan.plowing(self) -> Plowing { (@pattern, @bearing, @plow) }

pub spec fn Plan.plows_like(self, other: Plan) -> Bool {
  @pattern == other.pattern and @bearing == other.bearing and @plow == other.plow
}

pub fn Plan.crop(self, course: Course) -> Crop { Crop.all[(@first_crop + course) % course_count] }

// To give pasture a direction is to plow it up.
pub fn Plan.steered_to(self, bearing: Bearing) -> Plan {
  Plan { ..self, bearing, pattern: if @pattern == :pasture { :ridges } else { @pattern } }
}

// The same plowing, with one of the other three crops. Fields of neighboring ranks get different
// ones.
pub fn Plan.with_other_crop(self, rank: Size) -> Plan {
  claim result.plows_like(self) and result.first_crop != @first_crop

  Plan { ..self, first_crop: (@first_crop + 1 + rank % (course_count - 1)) % course_count }
}

pub fn Plan.furrows(self, course: Course) -> Furrows {
  degrees = if @pattern == :crossed { @bearing + 90 * course } else { @bearing }
  Furrows { ahead: direction(F32(degrees - 90) / 360 * tau), is_ridged: @pattern == :ridges }
}

// Furrows are measured from the corner of the map, so ridges stay put when a hedge is moved.
pub data Furrows { ahead: Vec2, is_ridged: Bool }

pub fn Furrows.right(self) -> Vec2 { vec2(-@ahead.y, @ahead.x) }

// Ridges swing in a long S, as they did behind a team of oxen.
fn Furrows.swing(self, along: F32) -> F32 {
  if @is_ridged { 1.8 * sin(along * 0.07) } else { 0 }
}

pub fn Furrows.along(self, at: Vec2) -> F32 { at.dot(@ahead) }

pub fn Furrows.across(self, at: Vec2) -> F32 { at.dot(@right()) - @swing(@along(at)) }

pub fn Furrows.place(self, along: F32, across: F32) -> Vec2 {
  @ahead * along + @right() * (across + @swing(along))
}

// 1 if the pass on this line goes ahead, and -1 if it comes back.
pub fn Furrows.heading_of(self, line: Int) -> F32 {
  slot = line.floor_mod(strip_width)
  goes_ahead = if @is_ridged { slot < strip_width / 2 } else { slot % 2 == 1 }
  if goes_ahead { 1 } else { -1 }
}

// The two halves of a ridge are thrown toward each other. A cell that lies astride its crown, or
// the furrow between two, is thrown partly each way.
pub fn Furrows.toss(self, at: Vec2) -> Toss {
  strength = if @is_ridged { clamp(1.4 * sin(@across(at) / strip_width * tau), -1, 1) } else { 1 }
  aim = @right() * (strength * F32(full_toss))
  Toss {
    east: aim.x.round().to_int_clamped(-full_toss, full_toss),
    south: aim.y.round().to_int_clamped(-full_toss, full_toss),
  }
}
