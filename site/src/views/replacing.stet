import widgets/dialog
import ../rules/examples { Example }
import ../rules/plan { Plan }
import ../state

// Only one plan is saved, and Undo doesn't outlast the tab. So this asks before it replaces her
// own.
pub fn replace_plan(incoming: Plan, question: Str) {
  has_nothing_to_lose = state.plan == incoming or Example.all.any(one => one.plan() == state.plan)
  may_replace = has_nothing_to_lose
    or await dialog.confirm(
      question,
      detail: "It will replace the plan that's saved in this browser.",
      accept: "Open it",
      decline: "Keep mine",
    )

  if may_replace { state.change(it => it = incoming) }
}
