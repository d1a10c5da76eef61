// The marks and routes that a plotter holds, whichever revision they came from.
import ./position { Position }

// When room is short, a kind that's higher in this table is kept before one that's lower.
pub table Kind | code: u8 | is_hazard: Bool | label: Str {
  wreck        | 1        | true            | "wreck"
  snag         | 2        | true            | "snagged gear"
  rock         | 3        | true            | "rock"
  approach     | 4        | false           | "harbor approach"
  anchorage    | 5        | false           | "anchorage"
  ground       | 6        | false           | "fishing ground"
  turn         | 7        | false           | "turning point"
}

pub data Mark { name: Text, kind: Kind, position: Position, is_private: Bool = false }

// Each stop is an index into the marks of the route's chart.
pub data Route { name: Text, stops: List<Size> }

pub data Chart { marks: List<Mark>, routes: List<Route> }
  where routes.all(route => route.stops.all(stop => stop < marks.size))
