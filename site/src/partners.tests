test "a clash moves on along the roster, and wraps round at its end" {
  clashing = Partners(99_999, 99_999, 99_999)
  expect (clashing.first, clashing.second) == (0, 1)

  twice = Partners(7, 6, 6)
  expect (twice.first, twice.second) == (6, 8)
}
