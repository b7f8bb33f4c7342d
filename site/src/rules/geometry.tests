test "a drag gives the bearing that it points along" {
  for bearing in 0..360 {
    angle = F64(bearing) * tau / 360.0
    expect bearing_of(vec2(F32(angle.sin()), F32(-angle.cos())) * 25) == bearing
  }
}
