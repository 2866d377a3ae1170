import ./units

fn pin(from: Int, to: Int) -> Pin {
  Pin { span: Span { from, to }, pace: units.fastest_pace + from }
}

test "pins may touch, but not overlap" {
  var pins = Pins()
  expect pins.add(pin(10, 20))
  expect pins.add(pin(20, 30))
  expect not pins.add(pin(29, 40))
  expect not pins.replace(0, pin(10, 21))
  expect pins.replace(0, pin(5, 20))
  expect not pins.replace(2, pin(50, 60))
  expect pins.all == [pin(5, 20), pin(20, 30)]

  expect pins.pace_at(20) == pin(20, 30).pace
  expect pins.pace_at(30) is none
  pins.remove(0)
  expect pins.all == [pin(20, 30)]
}

// With so few places, generated pins often touch the stretch that's freed, or lie across it.
type Place = Int where 0 <= it <= 12

test "freeing a stretch leaves every other place at its pace" (ends: List<(Place, Place)>) {
  var before = Pins()
  for (from, to) in ends {
    if from < to { _ = before.add(pin(from, to)) }
  }

  for to in 1..=12 {
    for from in 0..to {
      var after = copy before
      expect after.free(Span { from, to })
      for at in 0..12 {
        expect after.pace_at(at) == if from <= at < to { none } else { before.pace_at(at) }
      }
    }
  }
}

test "a pin isn't cut in two if that would make too many" {
  var pins = Pins()
  for i in 0..max_pins { expect pins.add(pin(10 * i, 10 * i + 9)) }
  full = copy pins
  expect not pins.free(Span { from: 3, to: 6 }) and pins == full
  expect pins.free(Span { from: 0, to: 6 }) and pins.all.size == max_pins
}
