// The three ways in which a point is written. A card or a poster shows its coordinates, a short
// link has those as its short text, and a long link has its exact text. Only the last isn't
// rounded.
pub module

import vectors
import ./sphere { Point }

// Such as "36.1°N 5.4°W".
pub fn coordinates(point: Point) -> Text {
  (north, east) = (sphere.latitude(point), sphere.longitude(point))
  "{degrees_text(north, "N", "S")} {degrees_text(east, "E", "W")}"
}

fn degrees_text(angle: F64, positive: Str, negative: Str) -> Text {
  degrees = angle.to_degrees().round_to(1)
  "{degrees.abs().to_fixed(1)}°{if degrees < 0.0 { negative } else { positive }}"
}

// The point at the very coordinates that a card shows.
pub fn rounded(point: Point) -> Point {
  (north, east) = (sphere.latitude(point), sphere.longitude(point))
  sphere.at_degrees(north.to_degrees().round_to(1), east.to_degrees().round_to(1))
}

// The coordinates as a link gives them, such as "36.1N5.4W".
pub fn short_text(point: Point) -> Text { coordinates(point).replace("°", "").replace(" ", "") }

// Someone may have typed this, so it takes small letters and whole degrees too.
pub fn from_short_text(text: Str) -> Point? {
  upper = text.upper_ascii()
  split = 1 + try upper.bytes.find_where(letter => letter is 'N' | 'S')
  north = try degrees_in(upper[..split], "N", "S", most: 90)
  east = try degrees_in(upper[split..], "E", "W", most: 180)
  sphere.at_degrees(north, east)
}

fn degrees_in(text: Str, positive: Str, negative: Str, most: Int) -> F64? {
  figure = text.strip_suffix(positive) else (try text.strip_suffix(negative))
  (whole, decimals) = figure.cut('.')
  [digit] = (decimals else "0").bytes else return none
  tenths = 10 * (try whole.bytes.parse_digits_max(10, most)) + (try digit.to_digit(10))
  if tenths > 10 * most { return none }

  F64(if text.ends_with(negative) { -tenths } else { tenths }) / 10.0
}

// The point to its last bit, such as "-0.6_0_0.8".
pub fn exact_text(point: Point) -> Text {
  // A negative zero prints with no sign, which would turn 180°W into 180°E.
  parts = [point.x, point.y, point.z].map(n => if n.bits() == 1 << 63 { "-0" } else { "{n}" })
  parts.join("_")
}

// This is none for a point that's farther off the globe than rounding could have put it.
pub fn from_exact_text(text: Str) -> Point? {
  [x, y, z] = text.split('_').list() else return none
  point = vectors.vec3(try x.to_float(), try y.to_float(), try z.to_float())
  if point.length().is_near(1.0, 1e-9) { point } else { none }
}
