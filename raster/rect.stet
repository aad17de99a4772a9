// Rectangles of dots, and clipping.

// x grows to the right and y downward. A rectangle may be anywhere, and is empty unless its width
// and its height are both positive.
pub data Rect { x: Int, y: Int, width: Int, height: Int }

pub fn Rect.new(x: Int, y: Int, width: Int, height: Int) -> Rect { Rect { x, y, width, height } }

pub spec fn Rect.covers(self, x: Int, y: Int) -> Bool {
  @x <= x < @x + @width and @y <= y < @y + @height
}

pub fn Rect.is_empty(self) -> Bool { @width <= 0 or @height <= 0 }

// Returns the dots that are in both rectangles.
pub inline fn Rect.intersection(self, other: Rect) -> Rect {
  claim never panics
  claim every x: Int, y: Int {
    result.covers(x, y) == (@covers(x, y) and other.covers(x, y))
  }

  Rect {
    x: max(@x, other.x),
    y: max(@y, other.y),
    width: overlap(@x, @width, other.x, other.width),
    height: overlap(@y, @height, other.y, other.height),
  }
}

// Returns how many dots two runs along one axis have in common.
inline fn overlap(a: Int, a_length: Int, b: Int, b_length: Int) -> Int {
  // If the distance between their starts doesn't fit in an Int, neither run is that long.
  start = max(a, b)
  into_a = start.checked_sub(a) else return 0
  into_b = start.checked_sub(b) else return 0
  if into_a >= a_length or into_b >= b_length { return 0 }
  min(a_length - into_a, b_length - into_b)
}

// What's left of a blit along one axis: `length` dots go from `from` in the source to `to` in the
// target.
pub data Span { from: Size, to: Size, length: Size }

pub spec fn Span.covers(self, dot: Int) -> Bool { @to <= dot < @to + @length }

// Returns where a dot of the target comes from.
pub spec fn Span.source_of(self, dot: Int) -> Int { dot - @to + @from }

// Clips one axis of a blit to a source and a target of the given sizes. Returns none if no dot is
// left.
pub inline fn clip(from: Int, to: Int, length: Int, source_size: Size, target_size: Size) -> Span? {
  claim never panics
  claim if result is some(span) {
    span.length > 0
      and span.to - span.from == to - from
      and span.from + span.length <= source_size
      and span.to + span.length <= target_size
  }

  // A dot is kept exactly when it was asked for, and lies in both the source and the target.
  claim every dot: Int {
    (result is some(span) and span.to <= dot < span.to + span.length)
      == (to <= dot < to + length and 0 <= dot < target_size and 0 <= dot - to + from < source_size)
  }

  // Most blits need no clipping, and for one as small as a letter, it would be much of the cost.
  if from >= 0 and to >= 0 and 0 < length <= min(source_size - from, target_size - to) {
    return Span { from, to, length }
  }

  // This works in 128 bits, so that no position or length can overflow.
  start = max(0, max(-i128(from), -i128(to)))
  end = min(i128(length), min(i128(source_size) - from, i128(target_size) - to))
  if start >= end { return none }
  Span { from: Size(from + start), to: Size(to + start), length: Size(end - start) }
}
