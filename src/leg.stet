// The shortest line over the ellipsoid between two stops, and how far a point is from it.
import math { pi }
import vectors { Vec3 }
import ./position {
  Point, Position, eccentricity_squared, equator_radius, radians, ticks_per_degree,
}

const flattening: F64 = 1.0 - (1.0 - eccentricity_squared).sqrt()

// Up to this length, a leg stays within 0.7 m of the plane through its ends and the Earth's center.
const longest_flat = 100_000_000.0

// Up to this one, it bows out of that plane by at most 170 m, and a cubic gives that to 0.3 m.
const longest_stretch = 1_600_000_000.0

// A piece of a leg. `ahead` and `up` span its plane, and `aside` is square to them.
pub type Stretch {
  start: Point,
  end: Point,
  middle: Point,
  half_length: F64,
  ahead: Point,
  aside: Point,
  up: Point,
  bow: F64 = 0.0,   // How far aside of the plane the leg is at the middle,
  skew: F64 = 0.0,  // and how that leans toward the end.
}

fn Stretch.flat(start: Point, end: Point) -> Stretch {
  middle = start.mix(end, 0.5)
  chord = end - start
  up = middle.normalize() else panic("a stretch is far from the Earth's center")

  // Two stops of different kinds can be at one spot, and then any direction will do.
  sideways = if chord.length() < 1.0 {
    up.unit_perpendicular()
  } else {
    up.cross(chord).normalize()
  }

  aside = sideways else panic("a stretch isn't upright")
  ahead = aside.cross(up)
  Stretch { start, end, middle, half_length: chord.dot(ahead).abs() / 2.0, ahead, aside, up }
}

// Returns the stretch bent to pass through two more of the leg's points.
fn Stretch.through(self, early: Point, late: Point) -> Stretch {
  (early_share, early_bow) = @bow_to(early)
  (late_share, late_bow) = @bow_to(late)
  skew = (late_bow - early_bow) / (late_share - early_share)
  Stretch { ..self, bow: early_bow - skew * early_share, skew }
}

// Returns the point's share of the way, from -1 to 1, and the even bow that would reach it.
fn Stretch.bow_to(self, point: Point) -> (F64, F64) {
  share = (point - @middle).dot(@ahead) / @half_length
  (share, (point - @middle).dot(@aside) / (1.0 - share * share))
}

// The stretch lies in a box that goes this far to each side of its middle, and up and down.
fn Stretch.half_width(self) -> F64 { @bow.abs() + @skew.abs() }
fn Stretch.half_height(self) -> F64 { @half_length / 10.0 }

// Is this point of the sea within `reach` millimeters? For a short reach, that's right to a meter.
pub fn Stretch.is_within(self, reach: F64, point: Point) -> Bool {
  offset = point - @middle
  aside = offset.dot(@aside)
  if aside.abs() > reach + @half_width() { return false }

  ahead = offset.dot(@ahead)
  if ahead.abs() >= @half_length {
    return min((point - @start).length(), (point - @end).length()) <= reach
  }

  share = ahead / @half_length
  (aside - (1.0 - share * share) * (@bow + @skew * share)).abs() <= reach
    and offset.dot(@up).abs() <= reach + @half_height()
}

// If this is false, no part of the stretch is within `reach` of the point, which can be anywhere.
pub fn Stretch.may_be_within(self, reach: F64, point: Point) -> Bool {
  offset = point - @middle
  aside = max(offset.dot(@aside).abs() - @half_width(), 0.0)
  beyond = max(offset.dot(@ahead).abs() - @half_length, 0.0)
  above = max(offset.dot(@up).abs() - @half_height(), 0.0)
  aside * aside + beyond * beyond + above * above <= reach * reach
}

// Cuts the leg into stretches, in order.
pub fn stretches(from: Position, to: Position) -> List<Stretch> {
  var start = from.point(), found = List<Stretch>()
  if (to.point() - start).length() <= longest_flat { return [Stretch.flat(start, to.point())] }

  circle = Circle.joining(from, to)
  count = (circle.length * equator_radius / longest_stretch).ceil().to_int()
    else panic("the Earth is finite")
  arc = circle.length / F64(count)
  longitude = radians(from.longitude)
  for step in 0..count {
    early = circle.point_at(arc * (F64(step) + 0.3), longitude)
    late = circle.point_at(arc * (F64(step) + 0.7), longitude)
    end = circle.point_at(arc * F64(step + 1), longitude)
    found.push(Stretch.flat(start, end).through(early, late))
    start = end
  }

  found
}

// If the ellipsoid is stretched along its axis into a unit sphere, a shortest line follows a great
// circle, except that its longitude falls behind as it goes. The circle starts at longitude 0, and
// its `length` is in radians.
type Circle { start: Vec3<F64>, heading: Vec3<F64>, length: F64 }

// Returns the point of that sphere at longitude 0 that stands for a latitude.
fn on_sphere(latitude: F64) -> Vec3<F64> {
  Vec3 { x: latitude.cos(), y: 0.0, z: (1.0 - flattening) * latitude.sin() }.normalize_or_zero()
}

// The circle has to aim past `to` by as much as it will fall behind, which depends on the circle.
// Feeding each answer back finds that in a few rounds. Between stops that are nearly opposite it
// may never settle, so then the range is halved instead.
fn Circle.joining(from: Position, to: Position) -> Circle {
  half_turn = 180 * ticks_per_degree
  apart = (to.longitude - from.longitude + half_turn).floor_mod(2 * half_turn) - half_turn
  side = if apart < 0 { -1.0 } else { 1.0 }
  short = radians(half_turn - apart.abs())
  start = on_sphere(radians(from.latitude))

  // Exactly opposite latitudes can have two shortest lines. Less than a micrometer breaks that tie.
  end = on_sphere(radians(to.latitude) + 1e-13)

  var low = max(short - flattening * pi, 0.0), high = short, aim = short
  var circle = Circle.toward(start, end, side, aim)
  for round in 0..70 {
    better = short - circle.lag(circle.length, end.z).abs()
    if (better - aim).abs() < 1e-11 { break }
    if better > aim { low = aim } else { high = aim }
    aim = if round < 5 and low < better < high { better } else { (low + high) / 2.0 }
    circle = Circle.toward(start, end, side, aim)
  }

  circle
}

// It ends at `end`'s latitude, `short` of half a turn to the east, or to the west if `side` is -1.
// Counting back from half a turn keeps the digits that matter between stops that are nearly
// opposite.
fn Circle.toward(start: Vec3<F64>, end: Vec3<F64>, side: F64, short: F64) -> Circle {
  east = side * end.x * short.sin()
  north = start.x * end.z + start.z * end.x * short.cos()
  up = start.z * end.z - start.x * end.x * short.cos()
  heading = Vec3 { x: -start.z * north, y: east, z: start.x * north }
  Circle { start, heading: heading.normalize_or_zero(), length: heading.length().atan2(up) }
}

// Returns how far the longitude has fallen behind after an arc that ends at `height` over the
// equator. This is Vincenty's series, less a term that's under 2 cm.
fn Circle.lag(self, arc: F64, height: F64) -> F64 {
  sine = @start.x * @heading.y
  tilt = 1.0 - sine * sine
  scale = flattening / 16.0 * (4.0 + flattening * (4.0 - 3.0 * tilt))
  swing = arc.sin() * (tilt * arc.cos() - 2.0 * @start.z * height)
  (1.0 - scale * tilt) * flattening * sine * (arc + scale * swing)
}

// Returns the ellipsoid's point after an arc, on a leg that starts at `longitude`.
fn Circle.point_at(self, arc: F64, longitude: F64) -> Point {
  spot = @start.scale(arc.cos()) + @heading.scale(arc.sin())
  turn = longitude - @lag(arc, spot.z)
  Point {
    x: spot.x * turn.cos() - spot.y * turn.sin(),
    y: spot.x * turn.sin() + spot.y * turn.cos(),
    z: spot.z * (1.0 - flattening),
  }.scale(equator_radius)
}
