// Small plans whose answers can be worked out by hand.
import ./checkpoints { Checkpoint, Name }
import ./pins { Pin, Pins }
import ./plan { Aim, Fade, Plan, Stop, max_stops }
import ./profile { Point, Profile }
import ./span { Span }
import ./units { Goal, Pace, Unit, kilometer, meter }
import ./notation

pub fn per_km(seconds: Int) -> Pace { seconds * Unit.km.pace_step() }

pub fn pin_km(from: Int, to: Int, seconds: Int) -> Pin {
  Pin { span: Span { from: from * kilometer, to: to * kilometer }, pace: per_km(seconds) }
}

// The points of some hills, each given as a distance and a height in meters.
pub fn hills(points: [(Int, Int)]) -> List<Point> {
  points.map(((at, height)) => Point { at: at * meter, height: height * meter })
}

// One flat kilometer, one up at 5%, one down at 5%, and a flat one and a half. That's as hard as
// 1 + 1.17 + 0.91 + 1.5 = 4.58 flat kilometers, which take 1,374 seconds at 5:00. A stop of 26
// seconds in the fourth kilometer makes 23:20.
pub fn one_hill() -> Plan {
  Plan {
    name: "One Hill",
    unit: :km,
    length: 4500 * meter,
    goal: 1400,
    flat_pace: per_km(300),
    profile: Profile(hills([(1000, 10), (2000, 60), (3000, 10)])),
    stops: [Stop { at: 3500 * meter, seconds: 26 }],
  }
}

// A race of 10 km over these hills, with a limit of 4:50.
pub fn ten_k(points: [(Int, Int)], goal: Goal) -> Plan {
  Plan {
    name: "Ten K",
    unit: :km,
    length: 10 * kilometer,
    goal,
    flat_pace: per_km(300),
    limit: per_km(290),
    profile: Profile(hills(points)),
  }
}

// The same race, predicted from 5:00 with no limit.
pub fn predicted_ten_k(points: [(Int, Int)]) -> Plan {
  Plan { ..ten_k(points, 3000), aim: :flat_pace, limit: none }
}

// A level race with no limit.
pub fn flat_race(kilometers: Int, goal: Goal, fade: Fade) -> Plan {
  Plan { ..ten_k([], goal), length: kilometers * kilometer, limit: none, fade }
}

// It climbs at 5% for all of its 10 km, and is predicted from 5:00.
pub fn steady_climb() -> Plan { predicted_ten_k([(0, 0), (10_000, 500)]) }

pub fn fading_climb() -> Plan { Plan { ..steady_climb(), fade: 20 } }

// With a pin and a stop on the way, she leaves Gate at 47:27, and finishes at 59:09.
pub fn climb_to_the_gate() -> Plan {
  var plan = Plan { ..steady_climb(), stops: [Stop { at: 7 * kilometer, seconds: 30 }] }
  expect plan.pins.add(pin_km(1, 2, 360))
  expect plan.checkpoints.add(Checkpoint { name: "Gate", at: 8 * kilometer })
  plan
}

// Two kilometers down at 5%, which cost 0.91 each, six flat ones, and two up, which cost 1.17.
pub fn valley(goal: Goal) -> Plan {
  ten_k([(0, 200), (2000, 100), (8000, 100), (10_000, 200)], goal)
}

// The valley at a flat pace of 5:00, with its descent held, two stops and three checkpoints.
pub fn staged_valley() -> Plan {
  var plan = valley(52 * 60 + 12)
  plan.stops = [Stop { at: 5 * kilometer, seconds: 30 }, Stop { at: 7 * kilometer, seconds: 20 }]

  // They aren't added in course order, since nothing may rely on that.
  expect plan.checkpoints.add(Checkpoint { name: "Gate", at: 8400 * meter })
  expect plan.checkpoints.add(Checkpoint { name: "Mill", at: 1500 * meter })
  expect plan.checkpoints.add(Checkpoint { name: "Bridge", at: 5000 * meter })
  plan
}

// Each cutoff is a checkpoint's name and a time.
pub fn with_cutoffs(plan: Plan, cutoffs: [(Str, Str)]) -> Plan {
  var changed = plan
  for (name, text) in cutoffs {
    index = plan.checkpoints.all.find_where(one => one.name == name) else panic("no {name}")
    one = plan.checkpoints.all[index]
    expect changed.checkpoints.replace(index, Checkpoint {
      ..one,
      cutoff: notation.read_goal(text, one.at),
    })
  }

  changed
}

// She leaves Bridge 10 seconds late, and Gate 50.
pub fn late_valley() -> Plan {
  with_cutoffs(staged_valley(), [("Bridge", "25:00"), ("Gate", "42:00")])
}

// It has cutoffs at the start, at the finish and past it.
pub fn valley_to_the_park() -> Plan {
  var plan = staged_valley()
  expect plan.checkpoints.add(Checkpoint { name: "Line", at: 0, cutoff: 1 })
  expect plan.checkpoints.add(Checkpoint { name: "Park", at: 10 * kilometer, cutoff: 52 * 60 })
  expect plan.checkpoints.add(Checkpoint { name: "Far", at: 12 * kilometer, cutoff: 50 * 60 })
  plan
}

// A flat 160 km at 12:00, with half an hour at Lake.
pub fn two_nights() -> Plan {
  var plan = Plan {
    name: "Two Nights",
    unit: :km,
    length: 160 * kilometer,
    goal: 32 * 3600 + 1800,
    flat_pace: per_km(720),
    stops: [Stop { at: 60 * kilometer, seconds: 1800 }],
    start_time: 18 * 60,
  }

  expect plan.checkpoints.add(Checkpoint { name: "Hut", at: 30 * kilometer })
  expect plan.checkpoints.add(Checkpoint { name: "Lake", at: 60 * kilometer })
  expect plan.checkpoints.add(Checkpoint { name: "Col", at: 150_050 * meter })
  plan
}

// The parts of a plan, in sizes small enough that generated ones fall on the course and collide.
type Hectometers = Int where 0 <= it <= 90
type Meters = Int where 0 <= it <= 150
type SecondsPerKm = Int where 180 <= it <= 600

pub data Sketch {
  unit: Unit,
  aim: Aim,
  length: Hectometers,
  pace: SecondsPerKm,
  fade: Fade?,
  limit: SecondsPerKm?,
  points: List<(Hectometers, Meters)>,
  stops: List<(Hectometers, u8)>,
  pins: List<(Hectometers, Hectometers, SecondsPerKm)>,
}

pub const hectometer = 100 * meter

pub fn Sketch.plan(self) -> Plan {
  var pins = Pins()
  for (from, to, pace) in @pins {
    span = Span.between(from * hectometer, to * hectometer) else continue
    _ = pins.add(Pin { span, pace: per_km(pace) })
  }

  var stops = @stops.map(((at, seconds)) => Stop { at: at * hectometer, seconds })
  stops.truncate(max_stops)
  Plan {
    name: "Sketch",
    unit: @unit,
    length: (@length + 10) * hectometer,
    aim: @aim,
    goal: (@length + 10) * @pace / 10,
    flat_pace: per_km(@pace),
    fade: @fade else 0,
    limit: @limit.map(per_km),
    profile: Profile(@points.map(((at, height)) => Point {
      at: at * hectometer,
      height: height * meter,
    })),
    stops,
    pins,
  }
}

// Hills with these heights in meters, at every 0.001° of latitude, which is 111.195 m.
pub fn evenly_spaced(heights: [Int]) -> List<Point> {
  List.filled_by(heights.size, i => Point { at: i * 111_195, height: heights[i] * meter })
}

// A GPX file whose track has each point that far north of the equator.
pub fn gpx_track(points: [Point]) -> Text {
  var gpx = "<gpx><trk><trkseg>"
  for point in points {
    latitude = (F64(point.at) / (6371.0 * F64(kilometer))).to_degrees().to_fixed(12)
    elevation = (F64(point.height) / F64(meter)).to_fixed(3)
    gpx.add("<trkpt lat=\"{latitude}\" lon=\"8\"><ele>{elevation}</ele></trkpt>")
  }

  gpx + "</trkseg></trk></gpx>"
}

// Adds evenly spaced checkpoints before the finish, each with the latest cutoff.
pub fn with_checkpoints(plan: Plan, count: Int, name: Name = "Aid") -> Plan {
  var changed = plan
  for i in 1..=count {
    at = plan.length * i / (count + 1)
    expect changed.checkpoints.add(Checkpoint { name, at, cutoff: units.longest_goal })
  }

  changed
}

// The longest race, with as many points, stops, pins and checkpoints as a plan can have.
pub fn largest() -> Plan {
  var plan = Plan { ..one_hill(), length: 400 * kilometer, goal: 40 * 3600, limit: per_km(330) }
  plan.profile =
    Profile(List.filled_by(100, i => Point { at: i * 4 * kilometer, height: i % 2 * 300 * meter }))
  expect plan.space_stops(3990 * meter, 60)
  for i in 0..100 { expect plan.pins.add(pin_km(4 * i + 1, 4 * i + 2, 400)) }
  with_checkpoints(plan, 100)
}
