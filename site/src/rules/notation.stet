// How times, paces, distances and heights are written, and how what a runner types is read.
import unicode
import ./checkpoints { Name }
import ./plan { Fade, StopTime }
import ./span { Span }
import ./units { Goal, Height, Pace, Position, RaceLength, TimeOfDay, Unit, minutes_a_day }

pub fn time_text(seconds: Int) -> Text {
  minutes = seconds / 60
  rest = (seconds % 60).zero_pad(2)
  if minutes < 60 { return "{minutes}:{rest}" }
  "{minutes / 60}:{(minutes % 60).zero_pad(2)}:{rest}"
}

pub fn spare_text(seconds: Int) -> Text {
  if seconds < 0 { "−{time_text(-seconds)}" } else { "+{time_text(seconds)}" }
}

// The time of day this long after the start, with any midnights counted, as in "06:30 +1".
pub fn time_of_day_text(start: TimeOfDay, seconds: Int) -> Text {
  minutes = start + seconds / 60
  clock = "{(minutes / 60 % 24).zero_pad(2)}:{(minutes % 60).zero_pad(2)}"
  if minutes < minutes_a_day { clock } else { "{clock} +{minutes / minutes_a_day}" }
}

// A pace stays in minutes and seconds even past the hour, as in 75:00.
pub fn pace_text(pace: Int, unit: Unit) -> Text {
  seconds = (pace + unit.pace_step() / 2) / unit.pace_step()
  "{seconds / 60}:{(seconds % 60).zero_pad(2)}"
}

pub fn pace_with_unit(pace: Int, unit: Unit) -> Text { "{pace_text(pace, unit)}/{unit.name}" }

pub fn distance_text(distance: Int, unit: Unit, places: Int = 2) -> Text {
  fixed = (F64(distance) / F64(unit.length)).to_fixed(places)
  var digits: Str = fixed
  while digits.strip_suffix("0") is some(shorter) { digits = shorter }
  digits.strip_suffix(".") else digits
}

// A length of ground, however short.
pub fn length_text(length: Int, unit: Unit) -> Text {
  number = distance_text(length, unit)
  if number == "0" { "under 0.01 {unit.name}" } else { "{number} {unit.name}" }
}

// Names the marker that a split ends at. A finish that's only a few steps past the one before would
// have the same number, as when 6.214 miles are shown in kilometers.
pub fn marker_text(split: Span, unit: Unit) -> Text {
  number = distance_text(split.to, unit)
  if number == distance_text(split.from, unit) { "End" } else { number }
}

pub fn span_text(span: Span, unit: Unit) -> Text {
  "{distance_text(span.from, unit)}–{distance_text(span.to, unit)} {unit.name}"
}

pub fn whole_height(height: Int, unit: Unit) -> Int {
  (F64(height) / unit.height_size).round().to_int_clamped()
}

pub fn signed(number: Int) -> Text {
  if number > 0 { "+{number}" } else if number < 0 { "−{-number}" } else { "0" }
}

// Reads "1:50:00" or "8:30" as seconds, and counts its parts. A phone's number pad has no colon, so
// a point or a comma does too. Each later part needs both digits, lest 8.5 be taken for 8:05.
fn read_clock(text: Str) -> (Int, Int)? {
  with_colons = text.trim().replace(".", ":").replace(",", ":")
  parts = with_colons.split(':').list()
  if parts.size > 3 or parts[0].size > 4 { return none }

  var total = 0
  for i, part in parts {
    number = try part.parse_digits(10)
    if i > 0 and (part.size != 2 or number >= 60) { return none }
    total = total * 60 + Int(number)
  }

  // A number by itself is minutes.
  (if parts.size == 1 { total * 60 } else { total }, parts.size)
}

// "25:00" is minutes for a 5K, and "3:30" is hours for a marathon. A goal is taken as hours if, in
// minutes, it would be faster than any pace that can be entered.
pub fn read_goal(text: Str, length: Position) -> Goal? {
  (seconds, parts) = try read_clock(text)
  is_in_hours = parts < 3 and seconds * units.ticks_per_second < units.fastest_pace * length
  Goal.of(if is_in_hours { seconds * 60 } else { seconds })
}

// Hours and minutes are written just as minutes and seconds are. "0015" isn't taken for 15:00.
pub fn read_time_of_day(text: Str) -> TimeOfDay? {
  (minutes, parts) = try read_clock(text)
  if parts == 2 or text.trim().size <= 2 { TimeOfDay.of(minutes) } else { none }
}

pub fn read_pace(text: Str, unit: Unit) -> Pace? {
  (seconds, _) = try read_clock(text)
  Pace.of(seconds * unit.pace_step())
}

// Here a number by itself is seconds.
pub fn read_stop_time(text: Str) -> StopTime? {
  if text.trim().to_int() is some(seconds) { return StopTime.of(seconds) }
  StopTime.of((try read_clock(text)).0)
}

pub fn read_fade(text: Str) -> Fade? {
  if text.is_blank() { return 0 }
  percent = text.trim().strip_suffix("%") else text
  Fade.of(Int(try percent.trim().parse_digits(10)))
}

pub fn read_position(text: Str, unit: Unit) -> Position? {
  number = try text.trim().replace(",", ".").to_float()
  Position.of(try (number * F64(unit.length)).round().to_int())
}

pub fn read_length(text: Str, unit: Unit) -> RaceLength? {
  RaceLength.of(try read_position(text, unit))
}

// In a height, a comma before three digits marks thousands, and any other is a decimal mark.
pub fn read_height(text: Str, unit: Unit) -> Height? {
  (_, after_comma) = text.trim().cut(',')
  marks_thousands = after_comma is some(digits) and digits.cut('.').0.size == 3
  number = try text.trim().replace(",", if marks_thousands { "" } else { "." }).to_float()
  Height.of(try (number * unit.height_size).round().to_int())
}

pub fn read_name(text: Str) -> Name? { Name.of(unicode.trim(text)) }
