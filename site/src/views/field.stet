import browser

// Whether the field that has the focus has been typed in since its last entry.
var has_typed = false

// A field for a number or a time, with its unit. It reports an entry once that's finished.
pub view Field(
  label: Str,
  text: Str,
  unit: Str,
  on.enter: Text,
  placeholder: Str = "",
  may_be_negative: Bool = false,
) {
  fn finish(entry: Text) {
    @has_typed = false
    on.enter(entry)
  }

  // `text` may be rounded, so typing it again is an entry too, though a browser sees no change.
  fn finish_if_retyped(entry: Text) {
    if @has_typed and entry == text { finish(entry) }
  }

  <span class="input">
    // A phone's number pad has no minus sign.
    <input
      aria-label={label}
      inputmode={if may_be_negative { "text" } else { "decimal" }}
      autocomplete="off"
      placeholder={placeholder}
      value={text}
      on.focus={@has_typed = false}
      on.change={finish(value)}
      on.keydown.enter={finish_if_retyped(value)}
      on.blur={finish_if_retyped(value)}
    />
    <span class="unit" aria-hidden="true">{unit}</span>
  </span>
}

// This isn't an `on.input`, since a field that has one doesn't report its change before a drag
// starts, and the change would then cancel the drag.
task hear_typing {
  loop {
    await Window.wait_for(["input"])
    @has_typed = true
  }
}

// Leaving a field finishes its entry. The browser can print or close the page without doing that.
task finish_last_entry {
  loop {
    await Window.wait_for(["beforeprint", "pagehide"])
    if document.active_element?.as<HTMLInputElement>() is some(field) { field.blur() }
  }
}
