// Thins a track's thousands of points to the few that give its shape.
import ./profile { Point, max_points }
import ./units { meter }

// A shorter slope than this is more likely to be a GPS's noise than a hill.
const shortest_slope = 150 * meter

// Each pass keeps adding the point that the outline misses by most, until it has `most_points` or
// misses none by more than `tolerance`.
//
// The first finds the course's shape, down to bumps that are little more than noise. So it keeps
// its points a slope's length apart, or it would spend them on jitter and make cliffs of that.
//
// The second is for tracks that still have big hills missing. The corner of one may be right beside
// a point that's been kept, and leaving it out would put a whole slope at the wrong height. So this
// pass takes a point however near it is, so long as it's on a slope that's too long to be noise.
table Pass  | most_points: Int | tolerance: Int | trusts_long_slopes: Bool {
  shape     | 40               | 4 * meter      | false
  big_hills | max_points       | 20 * meter     | true
}

// It has lost hills if it ran out of room while a big one was still missing.
pub data Outline { points: List<Point>, has_lost_hills: Bool }

pub fn thinned(track: [Point]) -> Outline {
  is_on_long_slope = on_long_slopes(track)
  var kept: List<Int> = [0, track.size - 1]
  for pass in Pass.all {
    while kept.size < pass.most_points {
      kept.push(worst_missed(track, is_on_long_slope, kept, pass) else break)
      kept.sort()
    }
  }

  has_lost_hills =
    kept.size == max_points and worst_missed(track, is_on_long_slope, kept, :big_hills) is not none
  Outline { points: kept.map(i => track[i]), has_lost_hills }
}

// The index of the point that this pass would add next. `kept` holds indexes too, in order.
fn worst_missed(track: [Point], is_on_long_slope: [Bool], kept: [Int], pass: Pass) -> Int? {
  var worst: Int? = none, worst_miss = pass.tolerance
  for gap in 1..kept.size {
    (from, to) = (track[kept[gap - 1]], track[kept[gap]])
    for i in kept[gap - 1]..kept[gap] {
      at = track[i].at
      may_keep = if pass.trusts_long_slopes and is_on_long_slope[i] {
        from.at < at < to.at
      } else {
        from.at + shortest_slope <= at <= to.at - shortest_slope
      }

      if not may_keep { continue }
      miss = (track[i].height - profile.height_between(from, to, at)).abs()
      if miss > worst_miss { (worst, worst_miss) = (i, miss) }
    }
  }

  worst
}

// Whether each point is on a stretch that rises, falls or stays level for too long to be noise.
fn on_long_slopes(track: [Point]) -> List<Bool> {
  var is_on_one = List.filled(track.size, false), start = 0
  for end in 1..track.size {
    if end + 1 < track.size and direction(track, end) == direction(track, end + 1) { continue }
    if track[end].at - track[start].at >= shortest_slope { is_on_one[start..end + 1].fill(true) }
    start = end
  }

  is_on_one
}

fn direction(track: [Point], to: Int) -> Int {
  (track[to].height - track[to - 1].height).clamp(-1, 1)
}
