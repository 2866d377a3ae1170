// Each checkpoint that counts has a line through the hills, and its name above if there's room.
import ../rules/checkpoints { Checkpoint }
import ../state
import ./frame { Frame, Scale, hills_bottom, hills_top }

// The names go in a strip that's below the readout, and above the highest ground.
const strip_top = hills_top - 4.0
const strip_height = 14.0
const least_gap = 4.0

data Label { left: F64, width: F64 }
data Mark { name: Text, x: F64, label: Label? }

// A generous guess at a name's width in pixels. A name is kept inside that, whatever its font.
fn width_of(name: Str) -> F64 {
  var width = 4.0
  for letter in name.chars {
    width += match letter {
      'm' | 'w' | 'M' | 'W' => 11.0
      ' ' | 'f' | 'i' | 'j' | 'l' | 'r' | 't' => 4.5
      'a'..='z' | '0'..='9' => 7.0
      '!'..='ӿ' => 9.0
      else => 14.0
    }
  }

  width
}

// Of two names that would overlap, the earlier is shown.
fn marks_of(checkpoints: [Checkpoint], scale: Scale) -> List<Mark> {
  var marks = List<Mark>(), free_from = scale.start
  for one in checkpoints.sorted_by(one => one.at) {
    (x, width) = (scale.pixel(one.at), width_of(one.name))
    left = min(max(x - width / 2.0, scale.start), scale.end - width)
    has_room = left >= free_from
    marks.push(Mark {
      name: one.name,
      x,
      label: if has_room { Label { left, width } } else { none },
    })

    if has_room { free_from = left + width + least_gap }
  }

  marks
}

pub view CheckpointMarks(frame: Frame) {
  live counted = state.plan.checkpoints.all.filter(one => one.counts(state.plan.length))

  <div class="marks" aria-hidden="true">
    for i, mark in marks_of(@counted, frame.distance) key i {
      // A line with no name stops short, so that it isn't taken for its neighbor's.
      top = strip_top + strip_height + if mark.label is none { 10.0 } else { 0.0 }
      <div
        class="checkpoint-line"
        style.left="{mark.x}px"
        style.top="{top}px"
        style.height="{hills_bottom - top}px"
      ></div>
      if mark.label is some(label) {
        <div
          class="checkpoint-name"
          style.left="{label.left}px"
          style.top="{strip_top}px"
          style.width="{label.width}px"
          style.line-height="{strip_height}px"
        >
          {mark.name}
        </div>
      }
    }
  </div>
}
