// Short ways for tests to make positions, marks and routes.
import ./chart { Kind, Mark, Route }
import ./position { Position }

pub fn at(latitude: F64, longitude: F64) -> Position {
  Position { latitude: ticks(latitude), longitude: ticks(longitude) }
}

fn ticks(degrees: F64) -> Int {
  (degrees * 30_000_000.0).round().to_int() else panic("an angle")
}

// Returns a position this many of the old plotter's units north of 68°N 14°E. A unit is 1.859 m.
pub fn north(units: Int) -> Position {
  Position { latitude: 68 * 30_000_000 + units * 500, longitude: 14 * 30_000_000 }
}

pub fn mark(name: Str, kind: Kind, units: Int) -> Mark {
  Mark { name, kind, position: north(units) }
}

pub fn private_mark(name: Str, kind: Kind, units: Int) -> Mark {
  Mark { ..mark(name, kind, units), is_private: true }
}

pub fn route(name: Str, stops: [Size]) -> Route { Route { name, stops } }
