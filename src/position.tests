fn at(latitude: F64, longitude: F64) -> Position {
  Position { latitude: ticks(latitude), longitude: ticks(longitude) }
}

fn ticks(degrees: F64) -> Int {
  (degrees * 30_000_000.0).round().to_int() else panic("an angle")
}

test "distances match the published lengths of a degree" {
  // A degree of latitude is 110,574 m at the equator and 111,412 m at 60°.
  expect distance(at(0.0, 0.0), at(0.001, 0.0)) == 110_575
  expect distance(at(59.9995, 5.0), at(60.0005, 5.0)) == 111_413

  // A degree of longitude is 111,319 m at the equator and 55,800 m at 60°.
  expect distance(at(0.0, 0.0), at(0.0, 0.001)) == 111_320
  expect distance(at(60.0, 5.0), at(60.0, 5.001)) == 55_801
}

test "the date line and the poles are no obstacle" {
  expect distance(at(0.0, 179.9995), at(0.0, -179.9995)) == 111_320
  expect distance(at(70.0, 180.0), at(70.0, -180.0)) == 0
  expect distance(at(90.0, 10.0), at(90.0, -120.0)) == 0
  expect distance(at(89.9995, 0.0), at(89.9995, 180.0)) == 111_694
  expect distance(at(90.0, 0.0), at(-90.0, 0.0)) == 20_003_931_459
}

test "a distance is the same both ways, and zero to the same spot" (a: Position, b: Position) {
  expect distance(a, b) == distance(b, a)
  expect distance(a, a) == 0
}

test "rounding to thousandths of a minute moves a position less than 1.4 m" (position: Position) {
  expect distance(position, position.rounded(500)) < 1400
}

expect Position { latitude: 250, longitude: -749 }.rounded(500)
  == Position { latitude: 500, longitude: -500 }

expect "{at(68.2345, 14.5)}" == "68°14.070'N 014°30.000'E"
expect "{at(-0.9999999, -180.0)}" == "01°00.000'S 180°00.000'W"
