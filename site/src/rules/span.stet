import json { Json }
import ./units { Position }

// A stretch of the course. It has its start but not its end, so two that touch don't overlap.
pub data Span { from: Position, to: Position } where from < to
pub Span is Json

pub fn Span.length(self) -> Int { @to - @from }
pub fn Span.has(self, at: Int) -> Bool { @from <= at < @to }
pub fn Span.overlaps(self, other: Span) -> Bool { @from < other.to and other.from < @to }
pub fn Span.covers(self, other: Span) -> Bool { @from <= other.from and other.to <= @to }

// How much of this stretch lies behind a runner who's at this place.
pub fn Span.length_behind(self, at: Int) -> Int { at.clamp(@from, @to) - @from }

pub fn Span.between(from: Position, to: Position) -> Span? {
  if from < to { Span { from, to } } else { none }
}

expect [0, 3, 9].map(at => Span { from: 2, to: 6 }.length_behind(at)) == [0, 1, 4]
