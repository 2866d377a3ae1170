// The plan on the page, and what follows from it.
import storage
import extra/undo { History }
import ./rules/examples { Example }
import ./rules/pins { Pins }
import ./rules/plan { Plan }
import ./rules/results { Results }
import ./rules/schedule { Schedule }

var history = History<Plan>.new()

// While something is being dragged, this is the plan as it would be if that were let go.
var preview: Plan? = none

live slot = storage.slot("plan", Example.half.plan(), on.outside_change: follow_other_tab())

pub live plan = @preview else @slot.value
pub live unit = @plan.unit

pub live results = Results(@plan)
pub live schedule = @results.schedule
pub live verdict = @results.verdict
pub live splits = @results.splits
pub live stages = @results.stages
pub live has_paces = not @splits.is_empty()

// The same plan with nothing pinned, to show what the pins change.
pub live unpinned = Schedule(Plan { ..@plan, pins: Pins() })

pub live is_previewing = @preview is not none
pub live can_undo = @history.can_undo()
pub live can_redo = @history.can_redo()

// Saves a change to the plan, as one step that can be undone.
pub fn change<R>(make_change: fn(edit Plan) -> R) -> R {
  drop_preview()
  var changed = copy @slot.value
  outcome = make_change(edit changed)
  if changed != @slot.value {
    @history.record(@slot.value)
    @slot.set(changed)
  }

  outcome
}

pub fn step_back() {
  drop_preview()
  var restored = copy @slot.value
  if @history.undo(edit restored) { @slot.set(restored) }
}

pub fn step_forward() {
  drop_preview()
  var restored = copy @slot.value
  if @history.redo(edit restored) { @slot.set(restored) }
}

pub fn show_preview(take shown: Plan) { @preview = shown }
pub fn drop_preview() { @preview = none }

pub fn keep_preview() {
  if @preview.take() is some(kept) { change(it => it = kept) }
}

// Undoing past a change from another tab would erase that tab's work, and so would ending a drag.
fn follow_other_tab() {
  @history.clear()
  drop_preview()
}
