// The four crops that each field grows in turn.

pub const course_count = 4
pub type Course = Int where 0 <= it < course_count

// A field's plowing starts at its crop's `plowed_from`, and is over within this much of a year.
pub const plowing_time: F32 = 0.34

pub table Crop | plowed_from: F32 {
  wheat        | 0.01
  flax         | 0.24
  sainfoin     | 0.08
  barley       | 0.18
}

// How well a crop grows in this many meters of topsoil. It's about 1 on the unplowed hillside, and
// since each extra inch helps less than the last, a deep bank doesn't make up for a bare knoll.
pub fn fertility(topsoil: F32) -> F32 { 0.1 + 1.4 * topsoil / (topsoil + 0.25) }

pub fn course_of(year: Size) -> Course { year % course_count }
