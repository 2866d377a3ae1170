// What the pin buttons do, both beside a split and under Pins.
import ../entries
import ../rules/pinning
import ../rules/pins { max_pins }
import ../rules/span { Span }
import ../state

const too_many = "A plan can have up to {max_pins} pins."

pub fn pin_slower(span: Span) {
  pin = pinning.slower_pin(state.schedule, span)
    else return entries.refuse("That section is already as slow as a pin can be.")
  if not state.change(it => it.pins.add(pin)) { entries.refuse(too_many) }
}

pub fn unpin(span: Span) {
  if not state.change(it => it.pins.free(span)) { entries.refuse(too_many) }
}
