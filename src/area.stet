// The stretch of sea that a skipper chooses with --area. It's made of boxes, each with its
// `Bounds`.
import ./position { Latitude, Longitude, Position, ticks_per_degree }

const pole = 90 * ticks_per_degree
const half_turn = 180 * ticks_per_degree

// A box includes its edges, and runs east from `west`, even across 180°.
pub data Bounds { south: Latitude, west: Longitude, north: Latitude, east: Longitude }

// Returns how far east of `from` the meridian `to` is, which is less than a full turn.
fn eastward(from: Longitude, to: Longitude) -> Int { (to - from).floor_mod(2 * half_turn) }

// Every meridian meets a pole, so the longitude of a mark there says nothing.
pub fn Bounds.has(self, position: Position) -> Bool {
  @south <= position.latitude <= @north
    and (position.latitude.abs() == pole
      or eastward(@west, position.longitude) <= eastward(@west, @east))
}

// With no boxes, no area was chosen, and everything is inside.
pub fn is_inside(position: Position, area: [Bounds]) -> Bool {
  area.is_empty() or area.any(bounds => bounds.has(position))
}

pub fn Bounds.southwest(self) -> Position { Position { latitude: @south, longitude: @west } }
pub fn Bounds.northeast(self) -> Position { Position { latitude: @north, longitude: @east } }

// Reads an angle such as 68:10.5N, in ticks.
fn parse_angle(text: Str, positive: Str, negative: Str) -> Int? {
  sign = if text.ends_with(negative) { -1 } else { 1 }
  number = try (text.strip_suffix(positive) else text.strip_suffix(negative))
  (degree_digits, some(rest)) = number.cut(':') else return none
  (minute_digits, fraction) = rest.cut('.')
  decimals = fraction else "0"
  if minute_digits.size != 2 or not (1 <= decimals.size <= 3) { return none }

  degrees = try degree_digits.parse_digits(10)
  minutes = try minute_digits.parse_digits(10)
  thousandths = try decimals.pad_end(3, '0').parse_digits(10)
  if degrees > 180 or minutes >= 60 { return none }
  sign * Int((degrees * 60 + minutes) * 1000 + thousandths) * (ticks_per_degree / 60_000)
}

fn parse_bounds(text: Str) -> Bounds? {
  [south, west, north, east] = text.split(',').list() else return none
  bounds = Bounds {
    south: try Latitude.of(try parse_angle(south, "N", "S")),
    west: try Longitude.of(try parse_angle(west, "E", "W")),
    north: try Latitude.of(try parse_angle(north, "N", "S")),
    east: try Longitude.of(try parse_angle(east, "E", "W")),
  }

  if bounds.south < bounds.north and 0 < eastward(bounds.west, bounds.east) <= half_turn {
    bounds
  } else {
    none
  }
}

pub Bounds is FromText {
  misfit = "must be SOUTH,WEST,NORTH,EAST, as in 67:50N,13:00E,68:10.5N,14:30E, with SOUTH south of NORTH and a width above 0 and up to 180 degrees"

  fn read(text: Str) -> Bounds? { parse_bounds(text) }
}

// As it's typed on the command line.
pub Bounds is Shown {
  fn text(self) -> Text {
    "{@southwest()} {@northeast()}".replace("°", ":").replace("'", "").replace(" ", ",")
  }
}
