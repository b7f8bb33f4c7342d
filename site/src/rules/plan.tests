import ./geometry { center_of }
import ./grid { cell_count }

// The parts of a toss that go to the right of a compass bearing, and along it.
fn right_and_ahead(toss: Toss, bearing: Int) -> (F64, F64) {
  (angle, east, south) = (F64(bearing) * tau / 360.0, F64(toss.east), F64(toss.south))
  (east * angle.cos() + south * angle.sin(), east * angle.sin() - south * angle.cos())
}

test "one way or crosswise, a full toss goes square to the right, at every bearing" {
  (pattern, turn_each_year) = each((Pattern.one_way, 0), (Pattern.crossed, 90))
  for bearing in 0..360 {
    for course in 0..4 {
      toss = Plan { pattern, bearing }.furrows(course).toss(center_of(bearing * 100))
      (right, ahead) = right_and_ahead(toss, bearing + course * turn_each_year)

      // The two parts of a toss are rounded to whole units.
      expect (right - 1_200.0).abs() < 1.0 and ahead.abs() < 1.0
    }
  }
}

test "in ridges, soil goes to the right of the team that passes over it, at every bearing" {
  for bearing in 0..360 {
    furrows = Plan { pattern: :ridges, bearing }.furrows(bearing % 4)
    for cell in bearing..cell_count by 397 {
      across = furrows.across(center_of(cell))
      line = across.floor().to_int_clamped()
      (right, ahead) = right_and_ahead(furrows.toss(center_of(cell)), bearing)
      to_its_right = right * F64(furrows.heading_of(line))
      expect to_its_right > -1.0 and ahead.abs() < 1.0

      // The pass that's midway between the crown and the furrow throws with its full strength.
      if line.floor_mod(3) == 1 { expect to_its_right > 1_199.0 }
    }
  }
}
