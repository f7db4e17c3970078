test "weights may be off by a millionth, and no more" {
  sign = each(1.0, -1.0)
  expect is_whole(1.0 + sign * 99e-8)
  expect not is_whole(1.0 + sign * 101e-8)
}
