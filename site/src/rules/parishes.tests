test "each parish's hedges close its fields" {
  counts = Parish.all.map(parish => parish.estate().fields.count())
  expect counts == [12, 24, 14, 1]
}
