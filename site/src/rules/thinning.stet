// Thins a track's thousands of points to the few that give its shape.
import ./profile { Point, max_points }
import ./units { meter }

// A track gets more than the usual points only while the ground is further from it than this.
const usual_points = 40
const close_enough = 20 * meter

// Smaller bumps and shorter slopes than these are more likely to be a GPS's noise than hills.
const smallest_bump = 4 * meter
const shortest_slope = 150 * meter

// Starts from the two ends, and keeps adding the point that the outline so far misses by most. It
// also says whether it ran out of room before it was close enough.
pub fn thinned(points: [Point]) -> (List<Point>, Bool) {
  var kept: List<Int> = [0, points.size - 1]
  while kept.size < usual_points {
    kept.push(worst_missed(points, kept, smallest_bump, _ => false) else break)
    kept.sort()
  }

  is_on_long_slope = on_long_slopes(points)
  while worst_missed(points, kept, close_enough, i => is_on_long_slope[i]) is some(missed) {
    if kept.size == max_points { return (kept.map(i => points[i]), true) }
    kept.push(missed)
    kept.sort()
  }

  (kept.map(i => points[i]), false)
}

// A point that's near a kept one would make a short slope, so it's passed over unless `is_sure`.
fn worst_missed(points: [Point], kept: [Int], tolerance: Int, is_sure: fn(Int) -> Bool) -> Int? {
  var worst: Int? = none, worst_miss = tolerance
  for gap in 1..kept.size {
    (from, to) = (points[kept[gap - 1]], points[kept[gap]])
    for i in kept[gap - 1]..kept[gap] {
      margin = if is_sure(i) { 1 } else { shortest_slope }
      if not from.at + margin <= points[i].at <= to.at - margin { continue }
      miss = (points[i].height - profile.height_between(from, to, points[i].at)).abs()
      if miss > worst_miss { (worst, worst_miss) = (i, miss) }
    }
  }

  worst
}

// Whether each point is on a stretch that rises, falls or stays level for too long to be noise.
fn on_long_slopes(points: [Point]) -> List<Bool> {
  var is_on_one = List.filled(points.size, false), start = 0
  for end in 1..points.size {
    if end + 1 < points.size and direction(points, end) == direction(points, end + 1) { continue }
    if points[end].at - points[start].at >= shortest_slope { is_on_one[start..end + 1].fill(true) }
    start = end
  }

  is_on_one
}

fn direction(points: [Point], to: Int) -> Int {
  (points[to].height - points[to - 1].height).clamp(-1, 1)
}
