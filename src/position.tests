import ./samples { at }

test "distances match the published lengths of a degree" {
  // A degree of latitude is 110,574 m at the equator and 111,412 m at 60°.
  expect distance(at(0.0, 0.0), at(0.001, 0.0)) == 110_575
  expect distance(at(59.9995, 5.0), at(60.0005, 5.0)) == 111_413

  // A degree of longitude is 111,319 m at the equator and 55,800 m at 60°.
  expect distance(at(0.0, 0.0), at(0.0, 0.001)) == 111_320
  expect distance(at(60.0, 5.0), at(60.0, 5.001)) == 55_801
}

test "the date line and the poles are no obstacle" {
  expect distance(at(0.0, 179.9995), at(0.0, -179.9995)) == 111_320
  expect distance(at(70.0, 180.0), at(70.0, -180.0)) == 0
  expect distance(at(90.0, 10.0), at(90.0, -120.0)) == 0
  expect distance(at(89.9995, 0.0), at(89.9995, 180.0)) == 111_694
  expect distance(at(90.0, 0.0), at(-90.0, 0.0)) == 20_003_931_459
}

test "a distance is the same both ways, and zero to the same spot" (a: Position, b: Position) {
  expect distance(a, b) == distance(b, a)
  expect distance(a, a) == 0
}

test "rounding to thousandths of a minute moves a position less than 1.4 m" (position: Position) {
  expect distance(position, position.rounded(500)) < 1400
}

expect Position { latitude: 250, longitude: -749 }.rounded(500)
  == Position { latitude: 500, longitude: -500 }

expect "{at(68.2345, 14.5)}" == "68°14.070'N 014°30.000'E"
expect "{at(-0.9999999, -180.0)}" == "01°00.000'S 180°00.000'W"

// Vincenty's formula for the shortest way over the ellipsoid, in millimeters. It shares no code or
// constant with `distance`. It's good to 0.1 mm, except between points that are nearly opposite.
fn geodesic(from: Position, to: Position) -> F64 {
  major = 6_378_137_000.0
  flattening = 1.0 / 298.257223563
  minor = major * (1.0 - flattening)
  u1 = ((1.0 - flattening) * angle(from.latitude).tan()).atan()
  u2 = ((1.0 - flattening) * angle(to.latitude).tan()).atan()
  apart = angle(to.longitude - from.longitude)

  var lambda = apart, length = 0.0
  for _ in 0..30 {
    east = u2.cos() * lambda.sin()
    north = u1.cos() * u2.sin() - u1.sin() * u2.cos() * lambda.cos()
    sine = (east * east + north * north).sqrt()
    if sine == 0.0 { return 0.0 }

    cosine = u1.sin() * u2.sin() + u1.cos() * u2.cos() * lambda.cos()
    arc = sine.atan2(cosine)
    bearing = u1.cos() * east / sine
    tilt = 1.0 - bearing * bearing
    middle = if tilt <= 0.0 { 0.0 } else { cosine - 2.0 * u1.sin() * u2.sin() / tilt }
    swing = cosine * (2.0 * middle * middle - 1.0)
    c = flattening / 16.0 * tilt * (4.0 + flattening * (4.0 - 3.0 * tilt))
    lambda = apart + (1.0 - c) * flattening * bearing * (arc + c * sine * (middle + c * swing))

    u = tilt * (major * major - minor * minor) / (minor * minor)
    a = 1.0 + u / 16384.0 * (4096.0 + u * (-768.0 + u * (320.0 - 175.0 * u)))
    b = u / 1024.0 * (256.0 + u * (-128.0 + u * (74.0 - 47.0 * u)))
    rest = b / 6.0 * middle * (4.0 * sine * sine - 3.0) * (4.0 * middle * middle - 3.0)
    length = minor * a * (arc - b * sine * (middle + b / 4.0 * (swing - rest)))
  }

  length
}

fn angle(ticks: Int) -> F64 { (F64(ticks) / 30_000_000.0).to_radians() }

// Vincenty's own example, from Flinders Peak to Buninyong, is 54,972.271 m.
expect (
  geodesic(at(-37.95103342, 144.42486789), at(-37.65282114, 143.92649554)) - 54_972_271.0
).abs() < 5.0

type Doublings = Int where 0 <= it <= 15

test "a distance is never short of the true one, and within 2 mm of it up to 10 km" (
  from: Position,
  up: i16,
  across: i16,
  scale: Doublings,
) {
  half_turn = 180 * 30_000_000
  to = Position {
    latitude: (from.latitude + (Int(up) << scale)).clamp(-half_turn / 2, half_turn / 2),
    longitude: (from.longitude + (Int(across) << scale) + half_turn).floor_mod(2 * half_turn)
      - half_turn,
  }

  exact = geodesic(from, to)
  expect F64(distance(from, to)) >= exact - 0.1
  if exact <= 10_000_000.0 { expect F64(distance(from, to)) <= exact + 2.0 }
}
