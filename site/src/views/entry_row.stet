import icons { Icon }
import ../rules/units { Position }

// A row of fields for one thing on the course. A `warning` says that it doesn't count.
pub view EntryRow(name: Str, warning: Str?, on.remove, children: view()) {
  <li>
    children()
    <button class="ghost icon small" aria-label="Remove {name}" on.click={on.remove()}>
      <Icon name={icons.x}/>
    </button>
    if warning is some(text) { <small class="warning">{text}</small> }
  </li>
}

// The indexes of these places, from the start of the course to its end.
pub fn in_course_order(places: [Position]) -> List<Int> {
  List.filled_by(places.size, i => Int(i)).sorted_by(i => places[i])
}
