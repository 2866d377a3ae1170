// The shape of the ground. It runs straight from each elevation point to the next, and is level
// before the first and after the last.
import json { Json }
import ./curve { Grade }
import ./units { Height, Position, RaceLength }

pub data Point { at: Position, height: Height }
pub Point is Json

// A plan can come from someone else's link, so its size is limited to keep the page quick.
pub const max_points = 100

// Points stay in the order they were added, so that one keeps its index while it's being moved.
pub type Profile { pub readonly points: List<Point> } where points.size <= max_points
  // The ground has one height at each place.
  claim every i, a in @points {
    every j, b in @points { i == j or a.at != b.at }
  }

pub Profile is Json

// Of several points at one place, the first is kept.
pub fn Profile.new(points: [Point]) -> Profile {
  var profile = Profile { points: [] }
  for point in points { _ = profile.add(point) }
  profile
}

// Returns false if there's already a point at that place, or no room for another.
pub fn Profile.add(edit self, point: Point) -> Bool {
  if @points.size == max_points or @points.any(other => other.at == point.at) { return false }
  @points.push(point)
  true
}

// Returns false if there's no such point, or another is in the way.
pub fn Profile.move(edit self, index: Int, point: Point) -> Bool {
  current = @points.get(index) else return false
  if point.at != current.at and @points.any(other => other.at == point.at) { return false }
  @points[index] = point
  true
}

pub fn Profile.remove(edit self, index: Int) {
  if 0 <= index < @points.size { _ = @points.remove(index) }
}

pub fn Profile.furthest(self) -> Position? {
  claim (result is none) == @points.is_empty()
  claim if result is some(at) {
    (any point in @points { point.at == at }) and every point in @points { point.at <= at }
  }

  @points.max_by(point => point.at)?.at
}

// The same hills, stretched or shrunk so that the furthest point is at the finish. It's none if two
// points would land on one place.
pub fn Profile.fitted_to(self, length: RaceLength) -> Profile? {
  require @points.size >= 2

  spec old_end = @furthest() else 0

  // Every point is kept, with its height, and is scaled by one ratio to the nearest millimeter.
  claim if result is some(fitted) {
    fitted.points.size == @points.size and every i, point in @points {
      fitted.points[i].height == point.height
        and 2 * (fitted.points[i].at * old_end - point.at * length).abs() <= old_end
    }
  }

  claim if result is some(fitted) { fitted.furthest() == length }

  // They stay in the same order along the course.
  claim if result is some(fitted) {
    every i, a in @points {
      every j, b in @points { (a.at < b.at) == (fitted.points[i].at < fitted.points[j].at) }
    }
  }

  // It's only refused if two points would be less than a millimeter apart.
  claim if result is none {
    any a in @points {
      any b in @points { a.at < b.at and (b.at - a.at) * length < old_end }
    }
  }

  end = @furthest() else panic("there are points")
  var fitted = Profile([])
  for done, point in @points {
    invariant fitted.points.size == done
    invariant every i in 0..done {
      fitted.points[i].at == (@points[i].at * length + end / 2) / end
        and fitted.points[i].height == @points[i].height
    }

    if not fitted.add(Point { ..point, at: (point.at * length + end / 2) / end }) { return none }
  }

  fitted
}

fn Profile.point_behind(self, at: Int) -> Point? {
  @points.filter(point => point.at <= at).max_by(point => point.at)
}

fn Profile.point_ahead(self, at: Int) -> Point? {
  @points.filter(point => point.at > at).min_by(point => point.at)
}

pub fn height_between(a: Point, b: Point, at: Position) -> Height {
  a.height + (b.height - a.height) * (at - a.at) / (b.at - a.at)
}

pub fn Profile.height_at(self, at: Position) -> Height {
  match (@point_behind(at), @point_ahead(at)) {
    (some(a), some(b)) => height_between(a, b, at)
    (some(only), none) | (none, some(only)) => only.height
    (none, none) => 0
  }
}

// Point b is the next one along the course after point a.
pub spec fn Profile.are_neighbors(self, a: Point, b: Point) -> Bool {
  @points.has(a)
    and @points.has(b)
    and a.at < b.at
    and every other in @points { not a.at < other.at < b.at }
}

// The rise over the run, in whole hundredths of a percent, rounded toward level.
pub spec fn grade_between(a: Point, b: Point) -> Grade {
  require a.at < b.at

  (b.height - a.height) * 10_000 / (b.at - a.at)
}

// The grade of the ground just ahead of a runner who's at this place.
pub fn Profile.grade_at(self, at: Position) -> Grade {
  claim every a in @points {
    every b in @points {
      if @are_neighbors(a, b) and a.at <= at < b.at { result == grade_between(a, b) }
    }
  }

  claim if every point in @points { at < point.at } { result == 0 }
  claim if every point in @points { point.at <= at } { result == 0 }

  behind = @point_behind(at) else return 0
  ahead = @point_ahead(at) else return 0
  (ahead.height - behind.height) * 100 * curve.one_percent / (ahead.at - behind.at)
}

pub proof fn grade_changes_only_at_points(profile: Profile, from: Position, at: Position) {
  require from <= at and every point in profile.points { not from < point.at <= at }
  claim profile.grade_at(at) == profile.grade_at(from)
}

// The corners of the ground between two places, in order, with both ends.
pub fn Profile.outline(self, from: Position, to: Position) -> List<Point> {
  var corners = @points.filter(point => from < point.at < to).sorted_by(point => point.at)
  corners.insert(0, Point { at: from, height: @height_at(from) })
  corners.push(Point { at: to, height: @height_at(to) })
  corners
}

// How far the ground goes up between two places, and how far down.
pub fn Profile.gain_and_loss(self, from: Position, to: Position) -> (Int, Int) {
  corners = @outline(from, to)
  var gain = 0, loss = 0
  for i in 1..corners.size {
    rise = corners[i].height - corners[i - 1].height
    if rise > 0 { gain += rise } else { loss -= rise }
  }

  (gain, loss)
}
