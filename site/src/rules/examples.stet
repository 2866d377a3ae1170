// Standard distances, and some made-up races to start from.
import ./checkpoints { Checkpoint, Checkpoints, Name }
import ./plan { Plan, Stop, StopTime }
import ./profile { Point, Profile }
import ./units { Position, Unit, kilometer, mile }

pub table Distance | label: Str | length: Int {
  five_k           | "5K"       | 5 * kilometer
  ten_k            | "10K"      | 10 * kilometer
  half             | "Half"     | 21_097_500
  marathon         | "Marathon" | 42_195_000
}

const half_miles = F64(Distance.half.length) / F64(mile)
const marathon_miles = F64(Distance.marathon.length) / F64(mile)

pub table Example | label: Str {
  ten_k           | "Harbor Hill 10K"
  half            | "Ridge Road Half"
  marathon        | "Three Sisters Marathon"
  trail           | "High Pass 50K"
  blank           | "A flat course to draw on"
}

pub fn Example.plan(self) -> Plan {
  match self {
    :ten_k => harbor_hill()
    :half => ridge_road()
    :marathon => three_sisters()
    :trail => high_pass()
    :blank => Plan {
      ..ridge_road(),
      name: "My race",
      profile: hills(:mi, [(0.0, 0), (half_miles, 0)]),
      stops: [],
      limit: none,
    }
  }
}

fn harbor_hill() -> Plan {
  Plan {
    name: Example.ten_k.label,
    unit: :km,
    length: Distance.ten_k.length,
    goal: 50 * 60,
    flat_pace: 290 * Unit.km.pace_step(),
    limit: 250 * Unit.km.pace_step(),
    profile: hills(:km, [(0.0, 4), (3.0, 10), (4.5, 85), (5.5, 92), (7.5, 12), (10.0, 4)]),
    stops: water(:km, [5.5], 10),
  }
}

fn ridge_road() -> Plan {
  Plan {
    name: Example.half.label,
    unit: :mi,
    length: Distance.half.length,
    goal: 115 * 60,
    flat_pace: 510 * Unit.mi.pace_step(),
    limit: 435 * Unit.mi.pace_step(),
    profile: hills(:mi, [
      (0.0, 120), (2.0, 160), (3.5, 400), (5.0, 240), (6.0, 270), (8.0, 760), (10.5, 220),
      (11.5, 330), (half_miles, 130),
    ]),
    stops: water(:mi, [3.5, 6.5, 10.5], 20),
  }
}

fn three_sisters() -> Plan {
  Plan {
    name: Example.marathon.label,
    unit: :mi,
    length: Distance.marathon.length,
    goal: 225 * 60,
    flat_pace: 505 * Unit.mi.pace_step(),
    limit: 435 * Unit.mi.pace_step(),
    profile: hills(:mi, [
      (0.0, 480), (4.0, 200), (10.0, 240), (15.0, 90), (16.5, 290), (17.5, 200), (19.0, 390),
      (19.8, 320), (21.0, 540), (24.0, 110), (marathon_miles, 60),
    ]),
    stops: water(:mi, [4.0, 8.0, 12.0, 16.5, 21.0, 24.0], 15),
  }
}

fn high_pass() -> Plan {
  Plan {
    name: Example.trail.label,
    unit: :km,
    length: 50 * kilometer,
    goal: 390 * 60,
    flat_pace: 390 * Unit.km.pace_step(),
    limit: 300 * Unit.km.pace_step(),
    profile: hills(:km, [
      (0.0, 820), (5.0, 950), (12.0, 1650), (18.0, 1180), (23.0, 1400), (29.0, 2240), (32.0, 2150),
      (40.0, 1220), (43.0, 1430), (50.0, 820),
    ]),
    stops: water(:km, [12.0, 23.0, 32.0, 43.0], 180),
    checkpoints: aid_stations(:km, [
      ("Larch Hut", 12.0, 150), ("Tarn", 23.0, 270), ("High Pass", 32.0, 390),
      ("Last Crag", 43.0, 510),
    ]),
    start_time: 7 * 60,
  }
}

fn position(unit: Unit, at: F64) -> Position {
  (at * F64(unit.length)).round().to_int_clamped(0, units.longest_race)
}

fn hills(unit: Unit, points: [(F64, Int)]) -> Profile {
  Profile(points.map(((at, height)) => Point {
    at: position(unit, at),
    height: (F64(height) * unit.height_size).round().to_int_clamped(),
  }))
}

fn water(unit: Unit, places: [F64], seconds: StopTime) -> List<Stop> {
  places.map(at => Stop { at: position(unit, at), seconds })
}

// Each has a name, a place and a cutoff in minutes.
fn aid_stations(unit: Unit, stations: [(Name, F64, Int)]) -> Checkpoints {
  var all = Checkpoints()
  for (name, at, minutes) in stations {
    _ = all.add(Checkpoint { name, at: position(unit, at), cutoff: minutes * 60 })
  }

  all
}
