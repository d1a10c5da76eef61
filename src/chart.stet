// The marks and routes that a plotter holds, whichever revision they came from.
import ./position { Position }

// When room is short, a kind that's higher in this table is kept before one that's lower. `word` is
// what a skipper calls it in a name.
pub table Kind | code: u8 | is_hazard: Bool | label: Str        | word: Str {
  wreck        | 1        | true            | "wreck"           | "Vrak"
  snag         | 2        | true            | "snagged gear"    | "Heft"
  rock         | 3        | true            | "rock"            | "Skjær"
  approach     | 4        | false           | "harbor approach" | "Innseiling"
  anchorage    | 5        | false           | "anchorage"       | "Ankring"
  ground       | 6        | false           | "fishing ground"  | "Felt"
  turn         | 7        | false           | "turning point"   | "Punkt"
}

pub data Mark { name: Text, kind: Kind, position: Position, is_private: Bool = false }

// Each stop is an index into the marks of the route's chart.
pub data Route { name: Text, stops: List<Size> }

pub data Chart { marks: List<Mark>, routes: List<Route> }
  where routes.all(route => route.stops.all(stop => stop < marks.size))

// The stops in the same order, with each run of one stop cut to a single visit.
pub spec fn without_repeats(stops: [Size]) -> [Size] {
  claim result.last() == stops.last()
  claim every stop in stops { result.has(stop) }

  last = stops.last() else return []
  before = without_repeats(stops[..stops.size - 1])
  if before.last() == last { before } else { before + [last] }
}

// Returns the route over the places that its marks were merged into. Stops in a row that have
// become one place are visited once, but a later return to a place stays.
pub fn Route.relinked(self, place_of: [Size]) -> Route {
  require @stops.all(stop => stop < place_of.size)
  claim result.name == @name
  claim result.stops == without_repeats(@stops.map(stop => place_of[stop]))

  // No stop is skipped, and none is added.
  claim every stop in @stops { result.stops.has(place_of[stop]) }
  claim every place in result.stops {
    any stop in @stops { place_of[stop] == place }
  }

  var stops = List<Size>()
  for stop in @stops {
    if stops.last() != place_of[stop] { stops.push(place_of[stop]) }
  }

  Route { name: @name, stops }
}

test "a relinked route loses its legs of no length, and keeps its way back" {
  route = Route { name: "round trip", stops: [0, 1, 2, 3, 0] }
  expect route.relinked([7, 7, 5, 6]).stops == [7, 5, 6, 7]
  expect route.relinked([4, 4, 4, 4]).stops == [4]
}
