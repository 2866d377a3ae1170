import ./examples { Example }
import ./fixtures { one_hill }
import ./plan { Stop }
import ./random_plans { random_plan }
import ./units { meter, mile }
import ./checkpoints

test "26.2 miles is a marathon's finish, but 26.1 isn't" {
  marathon = Example.marathon.plan()
  expect rounded_to_finish(marathon, 262 * mile / 10) == marathon.length
  expect rounded_to_finish(marathon, 261 * mile / 10) == 261 * mile / 10
}

test "places snap to tenths, and stay on the course" {
  places = [-70, 1249, 1251, 9000].map(meters => snapped(one_hill(), meters * meter) / meter)
  expect places == [0, 1200, 1300, 4500]
}

test "a new thing goes in the widest gap" {
  expect emptiest_place(one_hill(), [4000 * meter, 1000 * meter, 90_000 * meter]) == 2500 * meter
  expect emptiest_place(one_hill(), [500 * meter]) == 2500 * meter
}

test "the section at any free place is worth pinning, and leaves half the race" (seed: u64) {
  plan = random_plan(seed)
  run = Schedule(plan)
  for leg in Schedule(Plan { ..plan, fade: 0 }).legs.filter(one => one.pinned is none) {
    for at in [leg.span.from, (leg.span.from + leg.span.to) / 2, leg.span.to - 1] {
      section = section_at(run, at) else panic("every place on the course has a section")
      expect section.has(at) and leg.span.covers(section)
      expect 2 * section.length() <= plan.length
      expect section == leg.span or section.length() >= min(plan.unit.length, plan.length / 2)
    }
  }
}

test "the hardest section is on a climb, or else on the longest free slope" (seed: u64) {
  run = Schedule(random_plan(seed))
  free = Schedule(Plan { ..run.plan, fade: 0 }).legs.filter(leg => leg.pinned is none)
  expect (hardest_section(run) is none) == free.is_empty()

  section = hardest_section(run) else return
  chosen = free.first_where(leg => leg.span.covers(section)) else panic("a section is on one slope")
  if free.any(leg => leg.cost > curve.flat_cost) {
    expect chosen.cost > curve.flat_cost
  } else {
    expect free.all(leg => leg.span.length() <= chosen.span.length())
  }
}

test "a fade doesn't change which section is pinned" (seed: u64) {
  plan = random_plan(seed)
  (even, faded) = (Schedule(Plan { ..plan, fade: 0 }), Schedule(Plan { ..plan, fade: 50 }))
  expect hardest_section(faded) == hardest_section(even)
  for at in [0, plan.length / 2 - 1, plan.length / 2, plan.length - 1] {
    expect section_at(faded, at) == section_at(even, at)
  }
}

// Where a checkpoint goes, in meters, in a race of 4,500.
fn placed_among_stops(typed: Int) -> Int {
  stops = [2004, 1998, 4487, 4497].map(at => Stop { at: at * meter, seconds: 0 })
  checkpoint_place(Plan { ..one_hill(), stops }, typed * meter) / meter
}

test placed_among_stops {
  1994 => 1994
  2000 => 1998
  2001 => 1998
  2002 => 2004
  2006 => 2006
  4490 => 4487
  4491 => 4500
  4497 => 4500
  4500 => 4500
}

test "any race has room for 100 new checkpoints that count" {
  var plan = Plan {
    ..one_hill(),
    length: each(100, 3000, 400_000) * meter,
    unit: each(Unit.mi, Unit.km),
  }

  for _ in 0..100 {
    added = checkpoints.Checkpoint { name: "New", at: new_checkpoint_place(plan) }
    expect added.counts(plan.length) and plan.checkpoints.add(added)
  }
}

test "a new checkpoint that would show the same as a stop is at the stop" {
  stops: List<Stop> = [Stop { at: 2302 * meter, seconds: 20 }]
  expect new_checkpoint_place(Plan { ..one_hill(), stops }) == 2302 * meter
}
