// Rectangles, and the ways that folding can move them.
//
// Every length is a whole number of tenths of a millimetre, so widths add up exactly. x runs to the
// right, and y runs down.

pub const mm = 10

pub type Axis = x | y

pub fn Axis.other(self) -> Axis {
  if self is :x { :y } else { :x }
}

// Writes a length in millimetres, without the unit.
pub fn in_mm(length: Int) -> Text {
  sign = if length < 0 { "-" } else { "" }
  whole = length.abs() / mm
  tenths = length.abs() % mm
  if tenths == 0 { "{sign}{whole}" } else { "{sign}{whole}.{tenths}" }
}

// It includes `start`, and stops just before `end`. It's empty unless `end` is past `start`.
pub data Span { start: Int, end: Int }

pub fn Span.length(self) -> Int { @end - @start }

pub fn Span.middle(self) -> Int { @start + @length() / 2 }

pub fn Span.has(self, at: Int) -> Bool { @start <= at < @end }

pub fn Span.contains(self, inner: Span) -> Bool { @start <= inner.start and inner.end <= @end }

pub fn Span.common(self, other: Span) -> Span {
  Span { start: max(@start, other.start), end: min(@end, other.end) }
}

pub fn Span.overlaps(self, other: Span) -> Bool { max(@start, other.start) < min(@end, other.end) }

// Slides the span the least distance into `room`, and shortens it only if it's longer than that.
pub fn Span.fitted(self, room: Span) -> Span {
  length = min(@length(), room.length())
  start = @start.clamp(room.start, room.end - length)
  Span { start, end: start + length }
}

pub data Point { x: Int, y: Int }

pub fn Point.along(self, axis: Axis) -> Int {
  if axis is :x { @x } else { @y }
}

pub data Rect { x: Span, y: Span }

pub fn Rect.at(left: Int, top: Int, width: Int, height: Int) -> Rect {
  Rect { x: Span { start: left, end: left + width }, y: Span { start: top, end: top + height } }
}

pub fn Rect.centered(middle: Point, width: Int, height: Int) -> Rect {
  Rect.at(middle.x - width / 2, middle.y - height / 2, width, height)
}

pub fn Rect.inset(self, by: Int) -> Rect {
  Rect.at(@x.start + by, @y.start + by, @x.length() - 2 * by, @y.length() - 2 * by)
}

pub fn Rect.fitted(self, room: Rect) -> Rect { Rect { x: @x.fitted(room.x), y: @y.fitted(room.y) } }

pub fn Rect.along(self, axis: Axis) -> Span {
  if axis is :x { @x } else { @y }
}

pub fn Rect.with_span(self, axis: Axis, span: Span) -> Rect {
  if axis is :x { Rect { x: span, y: @y } } else { Rect { x: @x, y: span } }
}

pub fn Rect.is_empty(self) -> Bool { @x.end <= @x.start or @y.end <= @y.start }

pub fn Rect.surface(self) -> Int {
  if @is_empty() { 0 } else { @x.length() * @y.length() }
}

pub fn Rect.middle(self) -> Point { Point { x: @x.middle(), y: @y.middle() } }

pub fn Rect.has(self, point: Point) -> Bool { @x.has(point.x) and @y.has(point.y) }

pub fn Rect.contains(self, inner: Rect) -> Bool { @x.contains(inner.x) and @y.contains(inner.y) }

pub fn Rect.common(self, other: Rect) -> Rect {
  Rect { x: @x.common(other.x), y: @y.common(other.y) }
}

pub fn Rect.overlaps(self, other: Rect) -> Bool { @x.overlaps(other.x) and @y.overlaps(other.y) }

// It isn't empty, and `outer` covers all of it.
pub spec fn Rect.is_part_of(self, outer: Rect) -> Bool {
  outer.x.start <= @x.start < @x.end <= outer.x.end
    and outer.y.start <= @y.start < @y.end <= outer.y.end
}

// The smallest rectangle that contains both.
pub fn Rect.around(self, other: Rect) -> Rect {
  Rect {
    x: Span { start: min(@x.start, other.x.start), end: max(@x.end, other.x.end) },
    y: Span { start: min(@y.start, other.y.start), end: max(@y.end, other.y.end) },
  }
}

// Returns what's left when `hole` is cut out, as rectangles that don't overlap.
pub fn Rect.without(self, hole: Rect) -> List<Rect> {
  if not @overlaps(hole) { return [self] }

  cut = @common(hole)
  pieces: List<Rect> = [
    Rect { x: Span { start: @x.start, end: cut.x.start }, y: @y },
    Rect { x: Span { start: cut.x.end, end: @x.end }, y: @y },
    Rect { x: cut.x, y: Span { start: @y.start, end: cut.y.start } },
    Rect { x: cut.x, y: Span { start: cut.y.end, end: @y.end } },
  ]
  pieces.filter(piece => not piece.is_empty())
}

// Where one axis of a piece of paper has gone: slid along, and perhaps laid end for end.
pub data Track { offset: Int = 0, is_reversed: Bool = false }

pub fn Track.apply(self, span: Span) -> Span {
  if @is_reversed {
    Span { start: @offset - span.end, end: @offset - span.start }
  } else {
    Span { start: @offset + span.start, end: @offset + span.end }
  }
}

pub fn Track.inverse(self) -> Track {
  if @is_reversed { self } else { Track { offset: -@offset } }
}

// Where a piece of paper has gone.
pub data Pose { x: Track = Track {}, y: Track = Track {} }

pub fn Pose.apply(self, rect: Rect) -> Rect { Rect { x: @x.apply(rect.x), y: @y.apply(rect.y) } }

pub fn Pose.inverse(self) -> Pose { Pose { x: @x.inverse(), y: @y.inverse() } }

pub fn Pose.along(self, axis: Axis) -> Track {
  if axis is :x { @x } else { @y }
}

// The pose after swinging right over, on a hinge that crosses `axis` at `hinge`.
pub fn Pose.swung(self, axis: Axis, hinge: Int) -> Pose {
  before = @along(axis)
  after = Track { offset: 2 * hinge - before.offset, is_reversed: not before.is_reversed }
  if axis is :x { Pose { x: after, y: @y } } else { Pose { x: @x, y: after } }
}

// A point stands for the smallest square, whose top left corner it is.
pub fn Pose.apply_to_point(self, point: Point) -> Point {
  square = @apply(Rect.at(point.x, point.y, 1, 1))
  Point { x: square.x.start, y: square.y.start }
}

test "lengths are written in millimetres" {
  expect in_mm(990) == "99" and in_mm(931) == "93.1" and in_mm(-5) == "-0.5"
}

test "rectangles that only touch don't overlap" {
  expect not Rect.at(0, 0, 10, 10).overlaps(Rect.at(10, 0, 10, 10))
  expect Rect.at(0, 0, 10, 10).overlaps(Rect.at(9, 9, 10, 10))
}
