import ./random_plans { random_plan }

test "the section at any free place is worth pinning, and leaves half the race" (seed: u64) {
  plan = random_plan(seed)
  run = Schedule(plan)
  for leg in Schedule(Plan { ..plan, fade: 0 }).legs.filter(one => one.pinned is none) {
    for at in [leg.span.from, (leg.span.from + leg.span.to) / 2, leg.span.to - 1] {
      section = section_at(run, at) else panic("every place on the course has a section")
      expect section.has(at) and leg.span.covers(section)
      expect 2 * section.length() <= plan.length
      expect section == leg.span or section.length() >= min(plan.unit.length, plan.length / 2)
    }
  }
}

test "the hardest section is on a climb, or else on the longest free slope" (seed: u64) {
  run = Schedule(random_plan(seed))
  free = Schedule(Plan { ..run.plan, fade: 0 }).legs.filter(leg => leg.pinned is none)
  expect (hardest_section(run) is none) == free.is_empty()

  section = hardest_section(run) else return
  chosen = free.first_where(leg => leg.span.covers(section)) else panic("a section is on one slope")
  if free.any(leg => leg.cost > curve.flat_cost) {
    expect chosen.cost > curve.flat_cost
  } else {
    expect free.all(leg => leg.span.length() <= chosen.span.length())
  }
}

test "a fade doesn't change which section is pinned" (seed: u64) {
  plan = random_plan(seed)
  (even, faded) = (Schedule(Plan { ..plan, fade: 0 }), Schedule(Plan { ..plan, fade: 50 }))
  expect hardest_section(faded) == hardest_section(even)
  for at in [0, plan.length / 2 - 1, plan.length / 2, plan.length - 1] {
    expect section_at(faded, at) == section_at(even, at)
  }
}
