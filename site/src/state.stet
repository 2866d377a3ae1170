// The plan on the page, and what follows from it.
import storage
import extra/undo { History }
import ./rules/examples { Example }
import ./rules/pins { Pins }
import ./rules/plan { Plan }
import ./rules/schedule { Schedule }
import ./rules/splits { splits_of }
import ./rules/verdict { judge }

var history = History<Plan>.new()

// Undoing past a change from another tab would erase that tab's work.
live slot = storage.slot("plan", Example.half.plan(), on.outside_change: @history.clear())

pub live plan = @slot.value
pub live unit = @plan.unit
pub live schedule = Schedule(@plan)
pub live verdict = judge(@schedule)

// A schedule that misses the goal is only the closest attempt, so its paces aren't shown.
pub live has_paces = @plan.aim is :flat_pace or @schedule.finish() == @plan.goal
pub live splits = if @has_paces { splits_of(@schedule) } else { [] }

// The same plan with nothing pinned, to show what the pins change.
pub live unpinned = Schedule(Plan { ..@plan, pins: Pins() })

pub live can_undo = @history.can_undo()
pub live can_redo = @history.can_redo()

// Saves a change to the plan, as one step that can be undone.
pub fn change<R>(make_change: fn(edit Plan) -> R) -> R {
  var changed = copy @slot.value
  outcome = make_change(edit changed)
  if changed != @slot.value {
    @history.record(@slot.value)
    @slot.set(changed)
  }

  outcome
}

pub fn step_back() {
  var restored = copy @slot.value
  if @history.undo(edit restored) { @slot.set(restored) }
}

pub fn step_forward() {
  var restored = copy @slot.value
  if @history.redo(edit restored) { @slot.set(restored) }
}
