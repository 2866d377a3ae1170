import ./examples { Example }
import ./fixtures { one_hill }
import ./plan { Stop }
import ./units { Unit, meter, mile }
import ./checkpoints

test "26.2 miles is a marathon's finish, but 26.1 isn't" {
  marathon = Example.marathon.plan()
  expect rounded_to_finish(marathon, 262 * mile / 10) == marathon.length
  expect rounded_to_finish(marathon, 261 * mile / 10) == 261 * mile / 10
}

test "places snap to tenths, and stay on the course" {
  places = [-70, 1249, 1251, 9000].map(meters => snapped(one_hill(), meters * meter) / meter)
  expect places == [0, 1200, 1300, 4500]
}

test "a new thing goes in the widest gap" {
  expect emptiest_place(one_hill(), [4000 * meter, 1000 * meter, 90_000 * meter]) == 2500 * meter
  expect emptiest_place(one_hill(), [500 * meter]) == 2500 * meter
}

// Where a checkpoint goes, in meters, in a race of 4,500.
fn placed_among_stops(typed: Int) -> Int {
  stops = [2004, 1998, 4487, 4497].map(at => Stop { at: at * meter, seconds: 0 })
  checkpoint_place(Plan { ..one_hill(), stops }, typed * meter) / meter
}

test placed_among_stops {
  1994 => 1994
  2000 => 1998
  2001 => 1998
  2002 => 2004
  2006 => 2006
  4490 => 4487
  4491 => 4500
  4497 => 4500
  4500 => 4500
}

test "any race has room for 100 new checkpoints that count" {
  var plan = Plan {
    ..one_hill(),
    length: each(100, 3000, 400_000) * meter,
    unit: each(Unit.mi, Unit.km),
  }

  for _ in 0..100 {
    added = checkpoints.Checkpoint { name: "New", at: new_checkpoint_place(plan) }
    expect added.counts(plan.length) and plan.checkpoints.add(added)
  }
}

test "a new checkpoint that would show the same as a stop is at the stop" {
  stops: List<Stop> = [Stop { at: 2302 * meter, seconds: 20 }]
  expect new_checkpoint_place(Plan { ..one_hill(), stops }) == 2302 * meter
}
