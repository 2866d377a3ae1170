import ./fixtures { one_hill }
import ./units { kilometer, meter }

test "only stops between the start and the finish count" {
  stops = [0, 1000, 4499, 4500, 9000].map(meters => Stop { at: meters * meter, seconds: 10 })
  plan = Plan { ..one_hill(), stops }
  expect [0, 999, 1000, 4500].map(meters => plan.stopped_by(meters * meter)) == [0, 0, 10, 20]
}

test "evenly spaced stops leave out the finish line" {
  var plan = one_hill()
  expect not plan.space_stops(each(0, meter, 5 * kilometer), 15)
  expect plan == one_hill()
  expect plan.space_stops(1500 * meter, 15)
  expect plan.stops.map(stop => (stop.at / meter, stop.seconds)) == [(1500, 15), (3000, 15)]
}
