// All that a runner enters. Everything else on the page is worked out from one of these.
import json { Json }
import ./checkpoints { Checkpoints }
import ./curve { Curve }
import ./pins { Pins }
import ./profile { Profile }
import ./span { Span }
import ./units { Goal, Pace, Position, RaceLength, TimeOfDay, Unit }

pub const max_stops = 100
pub const longest_stop = 6 * 3600
pub type StopTime = Int where 0 <= it <= longest_stop

pub data Stop { at: Position, seconds: StopTime }
pub Stop is Json

// The percent of extra time that ground takes in the second half.
pub const greatest_fade = 50
pub type Fade = Int where 0 <= it <= greatest_fade

// Whether the runner gives a finish time and wants a pace, or the other way round.
pub type Aim = goal_time | flat_pace

// Whether she wants a row of her wristband for each mile or kilometer, or for each checkpoint.
pub type BandKind = by_marker | by_checkpoint

// Points, stops, pins and checkpoints that lie past the finish are kept, so that shortening the
// race by mistake loses nothing.
pub data Plan {
  name: Text,
  unit: Unit,
  length: RaceLength,
  aim: Aim = :goal_time,
  goal: Goal,
  flat_pace: Pace,
  fade: Fade = 0,
  limit: Pace? = none,
  profile: Profile = Profile([]),
  stops: List<Stop> = [],
  pins: Pins = Pins(),
  curve: Curve = Curve(:typical),
  checkpoints: Checkpoints = Checkpoints(),
  start_time: TimeOfDay? = none,
  band: BandKind = :by_marker,
} where stops.size <= max_stops

pub Plan is Json

pub fn Plan.halfway(self) -> Position { @length / 2 }

// The fade on the ground just ahead of a runner who's at this place.
pub fn Plan.fade_at(self, at: Position) -> Fade {
  if at < @halfway() { 0 } else { @fade }
}

// Nobody stops for water on the start line or the finish line with the clock running.
pub fn Stop.is_on_course(self, length: Int) -> Bool { 0 < @at < length }

// The seconds spent at water stops by the time the runner leaves this place.
pub fn Plan.stopped_by(self, at: Int) -> Int {
  @stops.sum(stop => if stop.is_on_course(@length) and stop.at <= at { stop.seconds } else { 0 })
}

// Whether there's a stop, however short, after this stretch's start and up to its end.
pub fn Plan.has_stop_in(self, span: Span) -> Bool {
  @stops.any(stop => stop.is_on_course(@length) and span.from < stop.at <= span.to)
}

// Replaces the stops with evenly spaced ones. Returns false if there would be none or too many.
pub fn Plan.space_stops(edit self, spacing: Position, seconds: StopTime) -> Bool {
  if spacing == 0 { return false }
  count = (@length - 1) / spacing
  if not 1 <= count <= max_stops { return false }
  @stops = List.filled_by(count, i => Stop { at: (i + 1) * spacing, seconds })
  true
}

pub fn Plan.can_fit_hills(self) -> Bool {
  @profile.points.size >= 2 and @profile.furthest() != @length
}

// Returns false if two points would land on one place.
pub fn Plan.fit_hills(edit self) -> Bool {
  require @profile.points.size >= 2
  claim match (old @profile).fitted_to(@length) {
    some(profile) => result and identical(self, Plan { ..old self, profile })
    none => not result and identical(self, old self)
  }

  @profile = @profile.fitted_to(@length) else return false
  true
}
