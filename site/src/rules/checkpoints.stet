// The named places that a long race is planned by, such as its aid stations.
import json { Json }
import ./units { Goal, Position }

pub const max_checkpoints = 100
pub const longest_name = 24
pub type Name = Text where not it.is_blank() and it.char_count() <= longest_name

// A cutoff is the last second since the start at which she may leave.
pub data Checkpoint { name: Name, at: Position, cutoff: Goal? = none }
pub Checkpoint is Json

// Unlike a stop, one on the finish line counts.
pub fn Checkpoint.counts(self, length: Int) -> Bool { 0 < @at <= length }

// They stay in the order they were added, so that one keeps its index while it's being moved.
pub type Checkpoints { pub readonly all: List<Checkpoint> } where all.size <= max_checkpoints
  // No two are at one place.
  claim every i, a in @all {
    every j, b in @all { i == j or a.at != b.at }
  }

pub Checkpoints is Json

pub fn Checkpoints.new() -> Checkpoints { Checkpoints { all: [] } }

pub fn Checkpoints.has_one_at(self, at: Int) -> Bool { @all.any(one => one.at == at) }

// The first whose cutoff isn't checked, because a race of this length ends before it.
pub fn Checkpoints.first_cutoff_past(self, length: Int) -> Checkpoint? {
  claim if result is some(named) {
    @all.has(named) and named.cutoff is not none and named.at > length
  }

  // Any cutoff after the start is checked, or else it or an earlier one is named.
  claim every one in @all {
    if one.cutoff is not none and one.at > 0 and not one.counts(length) {
      result is some(named) and named.at <= one.at
    }
  }

  @all.filter(one => one.at > length and one.cutoff is not none).min_by(one => one.at)
}

// Returns false if there's already one at that place, or no room for another.
pub fn Checkpoints.add(edit self, checkpoint: Checkpoint) -> Bool {
  claim result == (old @all.size < max_checkpoints and not old @has_one_at(checkpoint.at))
  claim @all == if result { old @all + [checkpoint] } else { old @all }

  if @all.size == max_checkpoints or @has_one_at(checkpoint.at) { return false }
  @all.push(checkpoint)
  true
}

// Returns false if there's no such checkpoint, or another is in the way.
pub fn Checkpoints.replace(edit self, index: Int, checkpoint: Checkpoint) -> Bool {
  current = @all.get(index) else return false
  if checkpoint.at != current.at and @has_one_at(checkpoint.at) { return false }
  @all[index] = checkpoint
  true
}

pub fn Checkpoints.remove(edit self, index: Int) {
  if 0 <= index < @all.size { _ = @all.remove(index) }
}
