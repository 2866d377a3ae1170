// The sections that a runner has chosen to run at a set pace, whatever their slope.
import json { Json }
import ./span { Span }
import ./units { Pace }

pub const max_pins = 100

pub data Pin { span: Span, pace: Pace }
pub Pin is Json

// Pins stay in the order they were added, so that one keeps its index while it's being changed.
pub type Pins { pub readonly all: List<Pin> } where all.size <= max_pins
  // No ground is pinned to two paces.
  claim every i, a in @all {
    every j, b in @all { i == j or not a.span.overlaps(b.span) }
  }

pub Pins is Json

pub fn Pins.new() -> Pins { Pins { all: [] } }

// Returns false if another pin is in the way, or there's no room for another.
pub fn Pins.add(edit self, pin: Pin) -> Bool {
  claim result == (old @all.size < max_pins and not old @overlap(pin.span))
  claim @all == if result { old @all + [pin] } else { old @all }

  if @all.size == max_pins or @overlap(pin.span) { return false }
  @all.push(pin)
  true
}

// Returns false if there's no such pin, or another is in the way.
pub fn Pins.replace(edit self, index: Int, pin: Pin) -> Bool {
  claim result
    == (0 <= index < @all.size
      and every i, other in old @all { i == index or not other.span.overlaps(pin.span) })
  claim @all.size == old @all.size
  claim every i, other in old @all {
    @all[i] == if result and i == index { pin } else { other }
  }

  if not 0 <= index < @all.size { return false }
  for i, other in @all {
    if i != index and other.span.overlaps(pin.span) { return false }
  }

  @all[index] = pin
  true
}

pub fn Pins.remove(edit self, index: Int) {
  if 0 <= index < @all.size { _ = @all.remove(index) }
}

// Frees a stretch, and keeps the parts of pins that lie either side of it. Returns false if cutting
// one in two would make too many.
pub fn Pins.free(edit self, stretch: Span) -> Bool {
  var kept = Pins()
  for pin in @all {
    before = Span.between(pin.span.from, min(pin.span.to, stretch.from))
    after = Span.between(max(pin.span.from, stretch.to), pin.span.to)
    for side in [before, after] {
      if side is some(span) and not kept.add(Pin { span, pace: pin.pace }) { return false }
    }
  }

  self = kept
  true
}

pub fn Pins.overlap(self, span: Span) -> Bool { @all.any(pin => pin.span.overlaps(span)) }

pub fn Pins.index_at(self, at: Int) -> Int? { @all.find_where(pin => pin.span.has(at)) }

pub fn Pins.pace_at(self, at: Int) -> Pace? {
  claim every pin in @all {
    if pin.span.has(at) { result == pin.pace }
  }

  claim (result is none) == not @all.any(pin => pin.span.has(at))

  @all[try @index_at(at)].pace
}
