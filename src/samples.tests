// Short ways for tests to make their inputs.
import codec
import unicode
import ./chart { Kind, Mark, Route }
import ./plotter { Limits, Room }
import ./position { Position }

pub fn at(latitude: F64, longitude: F64) -> Position {
  Position { latitude: ticks(latitude), longitude: ticks(longitude) }
}

fn ticks(degrees: F64) -> Int {
  (degrees * 30_000_000.0).round().to_int() else panic("an angle")
}

// Returns a position this many of the old plotter's units north of 68°N 14°E. A unit is 1.859 m.
pub fn north(units: Int) -> Position {
  Position { latitude: 68 * 30_000_000 + units * 500, longitude: 14 * 30_000_000 }
}

pub fn mark(name: Str, kind: Kind, units: Int) -> Mark {
  Mark { name, kind, position: north(units) }
}

pub fn private_mark(name: Str, kind: Kind, units: Int) -> Mark {
  Mark { ..mark(name, kind, units), is_private: true }
}

pub fn mark_at(name: Str, kind: Kind, latitude: F64, longitude: F64) -> Mark {
  Mark { name, kind, position: at(latitude, longitude) }
}

// The position is in thousandths of a minute north and east of 67°N 13°E.
pub fn off_reine(name: Str, kind: Kind, north: Int, east: Int) -> Mark {
  Mark {
    name,
    kind,
    position: Position {
      latitude: (67 * 60_000 + north) * 500,
      longitude: (13 * 60_000 + east) * 500,
    },
  }
}

pub fn route(name: Str, stops: [Size]) -> Route { Route { name, stops } }

// All of a plotter that holds this much.
pub fn room_of(marks: Size, routes: Size, stops: Size) -> Room {
  Room { holds: Limits { marks, routes, stops } }
}

// Spaces may set the fields apart.
pub fn hex(text: Str) -> List<u8> {
  codec.from_hex(text.replace(" ", "")) else panic("that's hex")
}

// Returns every character of one of Unicode's categories, such as "P" for punctuation.
pub fn characters_in(category: Str) -> List<Char> {
  var characters = List<Char>()
  for range in (unicode.category_ranges(category) else panic("that's a category")).chunks(2) {
    for code in range[0]..=range[1] {
      characters.push(Char.of(u32(code)) else panic("that's a character"))
    }
  }

  characters
}
