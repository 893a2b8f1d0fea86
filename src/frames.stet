// Frame numbers, and ranges of them.
import json { Json }
import sql { Row }

// A pre-roll has negative frames, and a shot that's numbered by timecode has millions.
pub type Frame = Int where -1_000_000_000 <= it <= 1_000_000_000

// Both ends are included, as animators count.
pub data Frames { first: Frame, last: Frame } where first <= last, "can't end before it begins"
pub Frames is Json

pub Frames is Row {
  first as "first_frame"
  last as "last_frame"
}

pub fn Frames.new(first: Frame, last: Frame) -> Frames {
  require first <= last

  Frames { first, last }
}

pub fn Frames.has(self, frame: Frame) -> Bool { @first <= frame <= @last }

// The frames that are in both, if there are any.
pub fn Frames.overlap(self, other: Frames) -> Frames? {
  (first, last) = (max(@first, other.first), min(@last, other.last))
  if first <= last { Frames { first, last } } else { none }
}

expect Frames(1, 10).overlap(Frames(10, 20)) == Frames(10, 10)
expect Frames(1, 10).overlap(Frames(-5, 20)) == Frames(1, 10)
expect Frames(1, 10).overlap(Frames(11, 20)) is none

// The frames that are in either, if there's no gap between them.
pub fn Frames.joined(self, other: Frames) -> Frames? {
  if @last + 1 < other.first or other.last + 1 < @first { return none }
  Frames(min(@first, other.first), max(@last, other.last))
}

expect Frames(1, 10).joined(Frames(11, 20)) == Frames(1, 20)
expect Frames(1, 10).joined(Frames(12, 20)) is none

// The frames that aren't in any of the cuts, in order.
pub fn Frames.without(self, cuts: [Frames]) -> List<Frames> {
  claim every frame: Frame {
    (any part in result { part.has(frame) })
      == (@has(frame) and not any cut in cuts { cut.has(frame) })
  }

  sorted = cuts.sorted_by(cut => cut.first)
  var parts = List<Frames>(), next: Int = @first
  for at, cut in sorted {
    invariant next >= @first and every passed in sorted[..at] { passed.last < next }
    invariant every frame: Frame {
      (any part in parts { part.has(frame) })
        == (@has(frame) and frame < next and not any each in sorted { each.has(frame) })
    }

    last = min(cut.first - 1, @last)
    if next <= last { parts.push(Frames(next, last)) }
    next = max(next, cut.last + 1)
  }

  if next <= @last { parts.push(Frames(next, @last)) }
  parts
}

expect Frames(1, 10).without([Frames(8, 20), Frames(3, 5), Frames(4, 4)])
  == [Frames(1, 2), Frames(6, 7)]

expect Frames(1, 10).without([Frames(-5, 0), Frames(12, 20)]) == [Frames(1, 10)]
expect Frames(1, 10).without([Frames(1, 5), Frames(6, 1_000_000_000)]) == []

// The frames that are in just one of the two, in order.
pub fn Frames.differences(self, other: Frames) -> List<Frames> {
  claim every frame: Frame {
    (any part in result { part.has(frame) }) == (@has(frame) != other.has(frame))
  }

  both = @overlap(other)
    else return if @first < other.first { [self, other] } else { [other, self] }
  (first, last) = (min(@first, other.first), max(@last, other.last))
  var ends = List<Frames>()
  if first < both.first { ends.push(Frames(first, both.first - 1)) }
  if both.last < last { ends.push(Frames(both.last + 1, last)) }
  ends
}

expect Frames(1, 10).differences(Frames(3, 12)) == [Frames(1, 2), Frames(11, 12)]
expect Frames(20, 30).differences(Frames(1, 10)) == [Frames(1, 10), Frames(20, 30)]
expect Frames(1, 10).differences(Frames(1, 10)) == []
