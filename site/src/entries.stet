// Reads what's typed in a field. Each reader says what's wrong with an entry before it gives none,
// and the field then goes back to the plan's value, so the page never shows one that it isn't
// using.
import widgets/toasts
import ./rules/checkpoints { Name, longest_name }
import ./rules/notation
import ./rules/placing
import ./rules/plan { Fade, StopTime, greatest_fade }
import ./rules/units { Goal, Height, Pace, Position, RaceLength, TimeOfDay }
import ./state

pub fn refuse(reason: Str) { toasts.show(reason, kind: :error) }

fn or_refuse<T>(take entry: T?, reason: Str) -> T? {
  if entry is none { refuse(reason) }
  entry
}

// For a field that may be left blank. The outer none is a refusal, and the inner one is a blank.
fn unless_blank<T>(text: Str, read_entry: fn(Str) -> T?) -> T?? {
  if text.is_blank() { some(none) } else { some(some(try read_entry(text))) }
}

pub fn race_length(text: Str) -> RaceLength? {
  range = if state.unit is :km { "0.1 to 400 km" } else { "0.1 to 248 miles" }
  or_refuse(notation.read_length(text, state.unit), "Enter a distance from {range}.")
}

pub fn goal(text: Str, length: Position) -> Goal? {
  or_refuse(notation.read_goal(text, length), "Enter a time such as 1:55:00 or 24:30.")
}

pub fn pace(text: Str) -> Pace? {
  range = if state.unit is :km { "5:15, from 1:00 to 60:00" } else { "8:30, from 1:37 to 96:33" }
  or_refuse(notation.read_pace(text, state.unit), "Enter a pace such as {range}.")
}

pub fn limit(text: Str) -> Pace?? { unless_blank(text, pace) }

pub fn fade(text: Str) -> Fade? {
  or_refuse(notation.read_fade(text), "Enter a whole percent from 0 to {greatest_fade}.")
}

fn exact_position(text: Str) -> Position? {
  range = if state.unit is :km { "0 to 400 km" } else { "0 to 248 miles" }
  or_refuse(notation.read_position(text, state.unit), "Enter a distance from {range}.")
}

pub fn position(text: Str) -> Position? {
  placing.rounded_to_finish(state.plan, try exact_position(text))
}

pub fn height(text: Str) -> Height? {
  range = if state.unit is :km { "-500 to 9,000 m" } else { "-1,640 to 29,500 ft" }
  or_refuse(notation.read_height(text, state.unit), "Enter an elevation from {range}.")
}

pub fn stop_time(text: Str) -> StopTime? {
  or_refuse(notation.read_stop_time(text), "Enter seconds, such as 20, or a time up to 6:00:00.")
}

pub fn checkpoint_name(text: Str) -> Name? {
  or_refuse(notation.read_name(text), "Enter a name of 1 to {longest_name} characters.")
}

pub fn checkpoint_place(text: Str) -> Position? {
  placing.checkpoint_place(state.plan, try exact_position(text))
}

// A cutoff is read like the goal of a race that ends there.
pub fn cutoff(text: Str, at: Position) -> Goal?? { unless_blank(text, time => goal(time, at)) }

pub fn start_time(text: Str) -> TimeOfDay?? { unless_blank(text, time_of_day) }

fn time_of_day(text: Str) -> TimeOfDay? {
  or_refuse(notation.read_time_of_day(text), "Enter a time of day from 00:00 to 23:59.")
}
