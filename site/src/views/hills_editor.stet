import icons { Icon }
import uploads
import widgets/toasts
import ../entries
import ../rules/gpx { GpxError }
import ../rules/notation { distance_text, whole_height }
import ../rules/placing
import ../rules/profile { Point, max_points }
import ../state
import ./entry_row { EntryRow, in_course_order }
import ./field { Field }

// The message for a loaded track is too long for a toast's usual time.
const reading_time = 12s

pub view HillsEditor() {
  live points = state.plan.profile.points

  if @points.is_empty() {
    <p class="hint">"With no elevation points, the course is flat."</p>
  } else {
    <div class="entry-heads" aria-hidden="true"><span>"At"</span><span>"Elevation"</span></div>
  }
  <ul class="entries" aria-label="Elevation points" tabindex="-1">
    for place, index in in_course_order(@points.map(point => point.at)) key index {
      point = @points.get(index) else continue
      <PointRow name="point {place + 1}" index={index} point={point}/>
    }
  </ul>
  <uploads.DropZone class="row" on.files={if value.first() is some(file) { open_gpx(file) }}>
    <button disabled={@points.size == max_points} on.click={add_point()}>
      <Icon name={icons.plus}/>"Add a point"
    </button>
    <uploads.FileButton
      multiple={false}
      on.files={if value.first() is some(file) { open_gpx(file) }}
    >
      <Icon name={icons.route}/>"Open a GPX file"
    </uploads.FileButton>
    <button disabled={not state.plan.can_fit_hills()} on.click={fit_hills()}>
      <Icon name={icons.move_horizontal}/>"Fit hills to the distance"
    </button>
  </uploads.DropZone>
}

view PointRow(name: Str, index: Int, point: Point) {
  fn move_to(moved: Point) {
    if not state.change(it => it.profile.move(index, moved)) {
      entries.refuse("There's already a point at that distance.")
    }
  }

  <EntryRow
    name={name}
    warning={if point.at > state.plan.length { "This is past the finish." } else { none }}
    on.remove={state.change(it => it.profile.remove(index))}
  >
    <Field
      label="Distance of {name}"
      text={distance_text(point.at, state.unit)}
      unit={state.unit.name}
      on.enter={if entries.position(value) is some(at) { move_to(Point { ..point, at }) }}
    />
    <Field
      label="Elevation of {name}"
      text="{whole_height(point.height, state.unit)}"
      unit={state.unit.height_name}
      may_be_negative={true}
      on.enter={if entries.height(value) is some(height) { move_to(Point { ..point, height }) }}
    />
  </EntryRow>
}

// The new point lies on the ground as it is, so no pace changes until it's moved.
fn add_point() {
  at = placing.emptiest_place(state.plan, state.plan.profile.points.map(point => point.at))
  added = Point { at, height: state.plan.profile.height_at(at) }
  if not state.change(it => it.profile.add(added)) {
    entries.refuse("There's no room for another point.")
  }
}

fn fit_hills() {
  if not state.change(it => it.fit_hills()) {
    entries.refuse("Two points would land on one place. Move or remove one of them first.")
  }
}

action open_gpx(file: File) {
  restart if running

  bytes = await Files.read_bytes(file) else return entries.refuse("That file couldn't be read.")
  course = gpx.read_course(bytes.utf8_lossy()) catch problem {
    return entries.refuse(explain(problem))
  }

  state.change(it => (it.length, it.profile) = (course.length, course.profile))
  length = "{distance_text(course.length, state.unit)} {state.unit.name}"
  loaded = "Loaded {length} of hills. Check that against the race's official distance. "
    + "If they differ, enter it and press Fit hills to the distance."
  if course.has_lost_hills {
    warning = "{loaded} Some hills didn't fit, so the climb is too low."
    toasts.show(warning, kind: :warning, duration: reading_time)
  } else {
    toasts.show(loaded, kind: :success, duration: reading_time)
  }
}

table explain(problem: GpxError) -> Str {
  :no_track        => "That file has no GPX track or route in it."
  :separate_tracks => "That file has tracks that don't join up. Open one that has just your race."
  :no_elevations   => "That track has no elevations."
  :wrong_length    => "That track is shorter than 100 m or longer than 400 km."
}
