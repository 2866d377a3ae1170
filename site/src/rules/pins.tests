import ./units

fn pin(from: Int, to: Int) -> Pin {
  Pin { span: Span { from, to }, pace: units.fastest_pace + from }
}

test "pins may touch, but not overlap" {
  var pins = Pins()
  expect pins.add(pin(10, 20))
  expect pins.add(pin(20, 30))
  expect not pins.add(pin(29, 40))
  expect not pins.replace(0, pin(10, 21))
  expect pins.replace(0, pin(5, 20))
  expect not pins.replace(2, pin(50, 60))
  expect pins.all == [pin(5, 20), pin(20, 30)]

  expect pins.pace_at(20) == pin(20, 30).pace
  expect pins.pace_at(30) is none
  pins.remove(0)
  expect pins.all == [pin(20, 30)]
}
