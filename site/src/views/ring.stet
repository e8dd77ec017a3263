// The dial's geometry. Noon is at the top and midnight at the bottom, so the day goes round as the
// sun does. The center is at 0, 0.
import ../rules/clock { Span }

pub data Point { x: F64, y: F64 }

const radians_per_minute = 0.004363323129985824

pub fn point_on(minute: F64, radius: F64) -> Point {
  angle = minute * radians_per_minute
  Point { x: -radius * angle.sin(), y: radius * angle.cos() }
}

pub fn Point.pair(self) -> Text { "{@x.to_fixed(1)} {@y.to_fixed(1)}" }

pub fn middle_of(span: Span) -> F64 { F64(span.start + span.end) / 2.0 }

// The outline of a span between two radii, starting at its outer edge.
pub fn sector(span: Span, inner: F64, outer: F64) -> Text {
  (start, end) = (F64(span.start), F64(span.end))
  is_large = if span.minutes() > 720 { 1 } else { 0 }
  out =
    "M{point_on(start, outer).pair()}A{outer} {outer} 0 {is_large} 1 {point_on(end, outer).pair()}"
  back =
    "L{point_on(end, inner).pair()}A{inner} {inner} 0 {is_large} 0 {point_on(start, inner).pair()}"
  "{out}{back}Z"
}

pub fn spoke(minute: Int, inner: F64, outer: F64) -> Text {
  "M{point_on(F64(minute), inner).pair()}L{point_on(F64(minute), outer).pair()}"
}

// Lays text along the spoke at this minute, the right way up.
pub fn along_spoke(minute: F64, radius: F64) -> Text {
  degrees = minute / 4.0 + if minute < 720.0 { -90.0 } else { 90.0 }
  "translate({point_on(minute, radius).pair()}) rotate({degrees.to_fixed(1)})"
}

// Six in the morning is on the left, and noon is at the top.
expect sector(Span { start: 360, end: 720 }, 10.0, 20.0).replace("-0.0", "0.0")
  == "M-20.0 0.0A20 20 0 0 1 0.0 -20.0L0.0 -10.0A10 10 0 0 0 -10.0 0.0Z"
