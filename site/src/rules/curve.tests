test "the cost runs straight between knots" {
  costs = [-1000, -250, 0, 100, 500, 750].map(grade => Curve(:typical).cost(grade))
  expect costs == [8800, 9550, 10_000, 10_340, 11_700, 13_150]
}

test "past the last knots the cost may rise, but never falls" {
  expect Curve(:typical).cost(2500) == 27_500
  expect Curve(:typical).cost(-2500) == 12_200
  expect Curve(:typical).cost(1_000_000) == greatest_cost

  var reckless = Curve(:bold)
  reckless.adjust(0, -30)
  expect reckless.cost(-9000) == 7000
}

test "adjusting stays in range, and leaves the flat alone" {
  var curve = Curve(:typical)
  curve.adjust(flat_knot, 50)
  curve.adjust(0, -99)
  curve.adjust(8, 999)
  expect curve.changes == [-40, -6, -12, -9, 0, 17, 46, 85, 200]
}
