import browser

// A field for a number or a time, with its unit. It reports an entry once that's finished.
pub view Field(
  label: Str,
  text: Str,
  unit: Str,
  on.enter: Text,
  placeholder: Str = "",
  may_be_negative: Bool = false,
) {
  <span class="input">
    // A phone's number pad has no minus sign.
    <input
      aria-label={label}
      inputmode={if may_be_negative { "text" } else { "decimal" }}
      autocomplete="off"
      placeholder={placeholder}
      value={text}
      on.change={on.enter(value)}
    />
    <span class="unit" aria-hidden="true">{unit}</span>
  </span>
}

// Leaving a field finishes its entry. The browser can print or close the page without doing that.
task finish_last_entry {
  loop {
    await Window.wait_for(["beforeprint", "pagehide"])
    if document.active_element?.as<HTMLInputElement>() is some(field) { field.blur() }
  }
}
