import ./samples { at }

// A boat that never turns, which is followed in small steps. Its only acceleration is what keeps it
// on the ellipsoid, so this shares no formula or constant with the code that it checks.
data Boat { point: Point, heading: Point }

const major = 6_378_137_000.0
const minor = 6_356_752_314.245

fn gradient(point: Point) -> Point {
  point.over(Point { x: major * major, y: major * major, z: minor * minor })
}

fn Boat.leaving(from: Position, bearing: F64) -> Boat {
  longitude = radians(from.longitude)
  east = Point { x: -longitude.sin(), y: longitude.cos(), z: 0.0 }
  north = gradient(from.point()).normalize_or_zero().cross(east)
  Boat { point: from.point(), heading: north.scale(bearing.cos()) + east.scale(bearing.sin()) }
}

fn Boat.change(self) -> Boat {
  normal = gradient(@point)
  bend = @heading.dot(gradient(@heading)) / normal.length_squared()
  Boat { point: @heading, heading: normal.scale(-bend) }
}

fn Boat.plus(self, change: Boat, length: F64) -> Boat {
  Boat {
    point: @point + change.point.scale(length),
    heading: @heading + change.heading.scale(length),
  }
}

// Runge and Kutta's method.
fn Boat.sailed(self, meters: F64) -> Boat {
  step = meters * 1000.0 / 400.0
  var boat = self
  for _ in 0..400 {
    a = boat.change()
    b = boat.plus(a, step / 2.0).change()
    c = boat.plus(b, step / 2.0).change()
    d = boat.plus(c, step).change()
    boat = boat.plus(a, step / 6.0).plus(b, step / 3.0).plus(c, step / 3.0).plus(d, step / 6.0)
  }

  boat
}

fn Boat.turned(self, degrees: F64) -> Boat {
  starboard = @heading.cross(gradient(@point).normalize_or_zero())
  angle = degrees.to_radians()
  Boat { ..self, heading: @heading.scale(angle.cos()) + starboard.scale(angle.sin()) }
}

fn Boat.position(self) -> Position {
  up = gradient(@point)
  at(up.z.atan2(up.xy().length()).to_degrees(), up.y.atan2(up.x).to_degrees())
}

// Points that are 500 m from the leg in this direction are told from those at 499 m and 501 m.
fn check_edge(leg: [Stretch], boat: Boat) {
  expect leg.any(stretch => stretch.is_within(500_000.0, boat.sailed(499.0).point))
  expect leg.any(stretch => stretch.may_be_within(1000.0, boat.point))
  expect not leg.any(stretch => stretch.is_within(500_000.0, boat.sailed(501.0).point))
}

fn check_leg(from: Position, bearing: F64, meters: F64, share: F64) {
  first = Boat.leaving(from, bearing.to_radians())
  last = first.sailed(meters)
  for leg in [stretches(from, last.position()), stretches(last.position(), from)] {
    check_edge(leg, first.sailed(meters * share).turned(90.0))
    check_edge(leg, first.sailed(meters * share).turned(-90.0))
    check_edge(leg, first.turned(90.0 + 180.0 * share))
    check_edge(leg, last.turned(-90.0 + 180.0 * share))
  }
}

type Bearing = Int where 0 <= it < 3600
type Percent = Int where 0 <= it <= 100

// A boat that never turns is on the shortest line for at least 19,970 km.
table Length | meters: F64 {
  nothing    | 0.0
  a_step     | 0.02
  harbor     | 300.0
  fjord      | 20_000.0
  stretch    | 100_000.0
  longer     | 100_100.0
  coast      | 1_599_000.0
  ocean      | 9_000_000.0
  far_side   | 19_500_000.0
  opposite   | 19_965_000.0
}

test "distances from any leg, beside it or past its ends, are right to a meter" (
  from: Position,
  bearing: Bearing,
  length: Length,
  share: Percent,
) {
  check_leg(from, F64(bearing) / 10.0, length.meters, F64(share) / 100.0)
}

test "the equator, the date line and the poles are no obstacle" {
  from = at(each(-90.0, 0.0, 45.0, 68.0, 89.9, 90.0), 179.9)
  check_leg(from, each(0.0, 45.0, 90.0, 270.0), each(Length.all).meters, 0.5)
}

test "stops on opposite sides of the Earth are joined by an unbroken line that's no detour" {
  latitude = each(0.0, 30.0, -68.0, 90.0)
  to = at(each(0.0, 0.0000001, 0.01) - latitude, each(179.0, 179.4, 179.7, -179.99, 180.0))
  leg = stretches(at(latitude, 0.0), to)
  expect (leg[leg.size - 1].end - to.point()).length() < 10.0

  circle = Circle.joining(at(latitude, 0.0), to)
  points = List.filled_by(202, step => circle.point_at(circle.length * F64(step) / 201.0, 0.0))
  lengths = List.filled_by(201, step => (points[step + 1] - points[step]).length())
  expect lengths.all(length => 99_000_000.0 < length <= 100_000_000.0)
  expect lengths.sum() < 20_003_931_459.0
}

// Karney's example in "Algorithms for geodesics" leaves at 161.890524736°, and Vincenty's method
// alone doesn't find it.
test "a leg between stops that are nearly opposite follows the published line" {
  boat = Boat.leaving(at(-30.0, 0.0), F64(161.890524736).to_radians())
  expect boat.sailed(19_989_832.828).position() == at(29.9, 179.8)
  check_edge(stretches(at(-30.0, 0.0), at(29.9, 179.8)), boat.sailed(10_000_000.0).turned(90.0))
}

test "where two lines are as short, one of them is followed" {
  boat = Boat.leaving(at(0.0, 0.0), F64(55.966495).to_radians())
  expect (boat.sailed(19_980_861.909).point - at(0.0, 179.5).point()).length() < 10.0
  check_edge(stretches(at(0.0, 0.0), at(0.0, 179.5)), boat.sailed(10_000_000.0).turned(90.0))
}

test "the far side of the Earth isn't near a leg" {
  leg = stretches(at(68.0, 13.0), at(68.0, 13.01))
  expect not leg.any(stretch => stretch.is_within(500_000.0, at(-68.0, -166.995).point()))
}
