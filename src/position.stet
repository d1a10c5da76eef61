// Positions on the WGS 84 ellipsoid, and the distance between two of them.
import vectors { Vec3 }

// Angles are counted in ticks of about 3.7 mm. Both revisions' units are a whole number of ticks,
// so reading a file never rounds a position.
pub const ticks_per_degree = 30_000_000

pub type Latitude = Int where -90 * ticks_per_degree <= it <= 90 * ticks_per_degree
pub type Longitude = Int where -180 * ticks_per_degree <= it <= 180 * ticks_per_degree
pub data Position { latitude: Latitude, longitude: Longitude }

pub type Millimeters = Size

// The ellipsoid, in millimeters.
pub const equator_radius = 6_378_137_000.0
pub const eccentricity_squared = 0.00669437999014
const tightest_radius = equator_radius * (1.0 - eccentricity_squared)
const pole_to_pole = 20_003_931_459

// Floats can put one spot, such as 180°E and 180°W, some nanometers away from itself.
const float_noise = 0.0001

// A point in space, in millimeters from the Earth's center. Unlike latitude and longitude, these
// coordinates have no special cases at the poles or the date line.
pub type Point = Vec3<F64>

pub fn radians(ticks: Int) -> F64 { (F64(ticks) / F64(ticks_per_degree)).to_radians() }

pub fn Position.point(self) -> Point {
  latitude = radians(@latitude)
  longitude = radians(@longitude)
  sine = latitude.sin()
  normal = equator_radius / (1.0 - eccentricity_squared * sine * sine).sqrt()
  from_axis = normal * latitude.cos()
  Point {
    x: from_axis * longitude.cos(),
    y: from_axis * longitude.sin(),
    z: normal * (1.0 - eccentricity_squared) * sine,
  }
}

// Returns the distance over the sea, rounded up. The straight line between the two points is bent
// by the ellipsoid's tightest curve, so any error is on the long side. It's under 1 mm at 10 km.
pub fn distance(from: Position, to: Position) -> Millimeters {
  a = from.point()
  b = to.point()
  chord = ((a.x - b.x).powi(2) + (a.y - b.y).powi(2) + (a.z - b.z).powi(2)).sqrt()
  if chord >= 2.0 * tightest_radius { return pole_to_pole }

  arc = 2.0 * tightest_radius * (chord / (2.0 * tightest_radius)).asin()
  (arc - float_noise).ceil().to_int(0, pole_to_pole) else panic("no arc is longer than a meridian")
}

// Returns the multiple of `step` that's nearest to `ticks`. A half goes away from zero.
fn round_to(ticks: Int, step: Int) -> Int {
  require step > 0
  claim result % step == 0 and 2 * (result - ticks).abs() <= step

  ticks.sign() * ((ticks.abs() + step / 2) / step) * step
}

// The size of a file's coordinate unit, in ticks.
pub type Unit = Int where it > 0 and ticks_per_degree % it == 0

// Returns the nearest position that a file with this unit can store.
pub fn Position.rounded(self, unit: Unit) -> Position {
  Position { latitude: round_to(@latitude, unit), longitude: round_to(@longitude, unit) }
}

// Degrees and decimal minutes, as on a chart.
fn angle_text(ticks: Int, degree_digits: Int, positive: Str, negative: Str) -> Text {
  thousandths = round_to(ticks.abs(), 500) / 500
  degrees = (thousandths / 60_000).zero_pad(degree_digits)
  minutes = (thousandths / 1000 % 60).zero_pad(2)
  side = if ticks < 0 { negative } else { positive }
  "{degrees}°{minutes}.{(thousandths % 1000).zero_pad(3)}'{side}"
}

pub Position is Shown {
  fn text(self) -> Text {
    "{angle_text(@latitude, 2, "N", "S")} {angle_text(@longitude, 3, "E", "W")}"
  }
}
