import ./sphere { at_degrees, distance_km, north_pole, spread }

expect coordinates(at_degrees(36.14, -5.35001)) == "36.1°N 5.4°W"
expect coordinates(at_degrees(-0.01, -0.01)) == "0.0°N 0.0°E"
expect coordinates(at_degrees(-70.0, 179.0)) == "70.0°S 179.0°E"

test "a point's exact text reads back to its last bit" {
  odd: List<Point> = [vectors.vec3(-1.0, -0.0, 0.0), vectors.vec3(5e-324, 6e-17, 1.0)]
  for point in spread(2000) + odd {
    back = from_exact_text(exact_text(point)) else panic("it's on the globe")
    expect [back.x, back.y, back.z].map(n => n.bits())
      == [point.x, point.y, point.z].map(n => n.bits())
  }
}

test "a text that isn't a point of the globe isn't read" {
  for text in ["", "1_0", "1_0_0_0", "0_0_0", "1.001_0_0", "nan_0_0", "1e300_1e300_0", "1_0_"] {
    expect from_exact_text(text) is none
  }
}

expect short_text(at_degrees(36.14, -5.35001)) == "36.1N5.4W"
expect short_text(at_degrees(-0.01, -0.01)) == "0.0N0.0E"

test "any point's short text reads back as a place whose card shows the same" {
  // These take in every latitude and longitude that a card can show, and both poles.
  meridian = List.filled_by(1801, i => at_degrees(F64(i - 900) / 10.0, -179.97))
  parallels = [-90.0, 0.04, 89.96].flat_map(north => {
    List.filled_by(3601, i => at_degrees(north, F64(i - 1800) / 10.0))
  })

  for point in meridian + parallels + spread(2000) {
    back = from_short_text(short_text(point)) else panic("it's on the globe")
    expect coordinates(back) == coordinates(point) and distance_km(back, point) < 7.5
  }
}

test "a short text may have small letters and whole degrees" {
  expect from_short_text("9.2n45w") == at_degrees(9.2, -45.0)
  expect from_short_text("09s120.5e") == at_degrees(-9.0, 120.5)
  expect from_short_text("90S180W") == at_degrees(-90.0, -180.0)
  expect from_short_text("90.0N180.0E") == at_degrees(90.0, 180.0)
  expect from_short_text("0S0W") == at_degrees(0.0, 0.0)
}

test "a short text that's out of range or misspelled isn't read" {
  text = each(
    "90.1N0E",
    "91S0E",
    "0N180.1W",
    "0N181E",
    "99999999999999999999N0E",
    "-23N117W",
    "+23N117W",
    "23N-117W",
    "23N+117W",
    "",
    "N",
    "NE",
    "23N",
    "23NW",
    "23N117",
    "23117W",
    "117W23N",
    "23N117S",
    "23N117WW",
    "23NS117W",
    "23N117W.",
    "23.N117W",
    ".5N117W",
    "23.05N117W",
    "23.-N117W",
    "2.3.0N117W",
    "23,0N117W",
    "1e1N0E",
    "0N1e1E",
    "nanN0E",
    "23N 117W",
    "23°N117°W",
    "２N0E",
  )
  expect from_short_text(text) is none
}

test "whatever is typed, a place that's read is on the globe" (text: Text) {
  for typed in [text, "{text}N0E", "0N{text}E"] {
    expect (from_short_text(typed) else north_pole).length().is_near(1.0, 1e-9)
  }
}
