import icons { Icon }
import ../entries
import ../rules/notation { distance_text, pace_text, pace_with_unit, time_text }
import ../rules/pinning
import ../rules/pins { Pin }
import ../rules/schedule { Schedule }
import ../rules/span { Span }
import ../rules/units { Position }
import ../state
import ./entry_row { EntryRow, in_course_order }
import ./field { Field }
import ./pin_actions { pin_slower }

pub view PinsEditor() {
  live pins = state.plan.pins.all
  live hardest = pinning.hardest_section(state.schedule)

  if @pins.is_empty() {
    <p class="hint">
      "A pinned section keeps the pace that you give it. "
      "With a goal time, the rest of the course makes up the difference."
    </p>
  } else {
    <div class="entry-heads three" aria-hidden="true">
      <span>"From"</span><span>"To"</span><span>"Pace"</span>
    </div>
  }
  <ul class="entries three" aria-label="Pinned sections" tabindex="-1">
    for place, index in in_course_order(@pins.map(pin => pin.span.from)) key index {
      pin = @pins.get(index) else continue
      <PinRow name="pin {place + 1}" index={index} pin={pin}/>
    }
  </ul>
  if state.has_paces and state.schedule.has_pinned_legs() and state.schedule.has_free_legs() {
    <p class="hint effect">{effect(state.unpinned, state.schedule)}</p>
  }
  <div class="row">
    <button
      disabled={@hardest is none or not state.has_paces}
      on.click={if @hardest is some(span) { pin_slower(span) }}
    >
      <Icon name={icons.pin}/>"Pin a section"
    </button>
  </div>
}

fn effect(before: Schedule, after: Schedule) -> Text {
  unit = after.plan.unit
  (what, from, to) = match after.plan.aim {
    :goal_time => (
      "flat pace",
      pace_with_unit(before.pacing.flat_pace, unit),
      pace_with_unit(after.pacing.flat_pace, unit),
    )
    :flat_pace => ("finish", time_text(before.finish()), time_text(after.finish()))
  }

  "Pinning takes your {what} from {from} to {to}. The dotted line is your pace with no pins."
}

view PinRow(name: Str, index: Int, pin: Pin) {
  fn replace_with(changed: Pin) {
    if not state.change(it => it.pins.replace(index, changed)) {
      entries.refuse("Pinned sections can't overlap.")
    }
  }

  fn move_to(from: Position, to: Position) {
    span =
      Span.between(from, to) else return entries.refuse("A section has to end after it starts.")
    replace_with(Pin { ..pin, span })
  }

  // Someone who's moving a pin further on types its start first, so then the end goes along too.
  fn start_at(from: Position) {
    slid_end = min(from + pin.span.length(), state.plan.length)
    move_to(from, if from < pin.span.to { pin.span.to } else { slid_end })
  }

  <EntryRow
    name={name}
    warning={if pin.span.from >= state.plan.length { "This is past the finish." } else { none }}
    on.remove={state.change(it => it.pins.remove(index))}
  >
    <Field
      label="Start of {name}"
      text={distance_text(pin.span.from, state.unit)}
      unit={state.unit.name}
      on.enter={if entries.position(value) is some(from) { start_at(from) }}
    />
    <Field
      label="End of {name}"
      text={distance_text(pin.span.to, state.unit)}
      unit={state.unit.name}
      on.enter={if entries.position(value) is some(to) { move_to(pin.span.from, to) }}
    />
    <Field
      label="Pace of {name}"
      text={pace_text(pin.pace, state.unit)}
      unit="/{state.unit.name}"
      on.enter={if entries.pace(value) is some(pace) { replace_with(Pin { ..pin, pace }) }}
    />
  </EntryRow>
}
