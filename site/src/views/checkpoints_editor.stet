import icons { Icon }
import ../entries
import ../rules/checkpoints { Checkpoint, max_checkpoints }
import ../rules/notation { distance_text, time_of_day_text, time_text }
import ../rules/placing
import ../state
import ./entry_row { EntryRow, in_course_order }
import ./field { Field }

pub view CheckpointsEditor() {
  live all = state.plan.checkpoints.all

  <label>
    "Start time"
    <Field
      label="Start time"
      text={state.plan.start_time.map(start => time_of_day_text(start, 0)) else ""}
      unit="24-hour clock"
      placeholder="None"
      on.enter={set_start_time(value)}
    />
  </label>
  if @all.is_empty() {
    <p class="hint">
      "Add aid stations, or places to meet your crew, to see when you'll be there."
    </p>
  } else {
    <p class="hint">"A cutoff is a time since the start, not a time of day."</p>
  }
  <ul class="entries named" aria-label="Your checkpoints" tabindex="-1">
    for place, index in in_course_order(@all.map(one => one.at)) key index {
      checkpoint = @all.get(index) else continue
      <CheckpointRow label="checkpoint {place + 1}" index={index} checkpoint={checkpoint}/>
    }
  </ul>
  <div class="row">
    <button disabled={@all.size == max_checkpoints} on.click={add_checkpoint()}>
      <Icon name={icons.plus}/>"Add a checkpoint"
    </button>
  </div>
}

view CheckpointRow(label: Str, index: Int, checkpoint: Checkpoint) {
  fn replace_with(changed: Checkpoint) {
    if not state.change(it => it.checkpoints.replace(index, changed)) {
      entries.refuse("There's already a checkpoint at that distance.")
    }
  }

  fn set_cutoff(text: Str) {
    cutoff = entries.cutoff(text, checkpoint.at) else return
    replace_with(Checkpoint { ..checkpoint, cutoff })
  }

  <EntryRow
    name={label}
    warning={
      if checkpoint.counts(state.plan.length) {
        none
      } else {
        "Only checkpoints after the start, and up to the finish, count."
      }
    }
    on.remove={state.change(it => it.checkpoints.remove(index))}
  >
    <input
      aria-label="Name of {label}"
      autocomplete="off"
      value={Text(checkpoint.name)}
      on.change={
        if entries.checkpoint_name(value) is some(name) {
          replace_with(Checkpoint { ..checkpoint, name })
        }
      }
    />
    <Field
      label="Distance of {label}"
      text={distance_text(checkpoint.at, state.unit)}
      unit={state.unit.name}
      on.enter={
        if entries.checkpoint_place(value) is some(at) {
          replace_with(Checkpoint { ..checkpoint, at })
        }
      }
    />
    <Field
      label="Cutoff at {label}"
      text={checkpoint.cutoff.map(cutoff => time_text(cutoff)) else ""}
      unit="cutoff"
      placeholder="None"
      on.enter={set_cutoff(value)}
    />
  </EntryRow>
}

fn add_checkpoint() {
  var number = state.plan.checkpoints.all.size + 1
  while state.plan.checkpoints.all.any(one => one.name == "Checkpoint {number}") { number += 1 }
  added = Checkpoint { name: "Checkpoint {number}", at: placing.new_checkpoint_place(state.plan) }
  if not state.change(it => it.checkpoints.add(added)) {
    entries.refuse("There's no room for another checkpoint.")
  }
}

fn set_start_time(text: Str) {
  start = entries.start_time(text) else return
  state.change(it => it.start_time = start)
}
