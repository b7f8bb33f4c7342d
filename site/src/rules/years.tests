test "a year begins in October, but for the first" {
  expect start_of("1", 2_000) == Date(0, 420_000) and start_of("2", 2_000) == Date(1, 0)
  expect start_of(each("2000", "2,000", " 2000 "), 2_000) == Date(1_999, 0)
  expect start_of("2001", 2_001) == Date(2_000, 0)
}

test "anything but a whole number in range is refused" {
  expect start_of(each("", "  "), 2_000) fails :blank
  expect start_of(each("2.5", "2,5", "1,00", ",", "soon", "1e3", "3 01"), 2_000) fails :not_whole
  expect start_of(each("0", "-4"), 2_000) fails :too_early
  expect start_of(each("2001", "99999999999999999999999"), 2_000) fails :too_late
}
