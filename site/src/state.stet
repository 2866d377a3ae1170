// The plan on the page, and what follows from it.
import ./rules/examples { Example }
import ./rules/pins { Pins }
import ./rules/plan { Plan }
import ./rules/schedule { Schedule }
import ./rules/splits { splits_of }
import ./rules/verdict { judge }

pub var plan = Example.half.plan()

pub live unit = @plan.unit
pub live schedule = Schedule(@plan)
pub live verdict = judge(@schedule)

// A schedule that misses the goal is only the closest attempt, so its paces aren't shown.
pub live has_paces = @plan.aim is :flat_pace or @schedule.finish() == @plan.goal
pub live splits = if @has_paces { splits_of(@schedule) } else { [] }

// The same plan with nothing pinned, to show what the pins change.
pub live unpinned = Schedule(Plan { ..@plan, pins: Pins() })

pub fn change<R>(make_change: fn(edit Plan) -> R) -> R { make_change(edit @plan) }
