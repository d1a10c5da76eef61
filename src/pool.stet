// Gathers what the boats' files have that may be shared. Everything that makes the combined file
// works from a Pool, so it never sees a private mark.
import ./chart { Chart, Mark, Route }

// `file` counts the files in the order that they were added.
pub data PooledMark { file: Size, mark: Mark }
pub data PooledRoute { file: Size, route: Route }

// What a file held back. Of its private marks, only their number is kept.
pub data Withheld { marks: Size, hazards: Size, route_names: List<Text> }

// The routes' stops are indexes into `marks`.
pub type Pool {
  pub readonly marks: List<PooledMark> = [],
  pub readonly routes: List<PooledRoute> = [],
  pub readonly withheld: List<Withheld> = [],
}
  claim every pooled in @marks { not pooled.mark.is_private }
  claim every pooled in @routes {
    every stop in pooled.route.stops { stop < @marks.size }
  }

pub fn Pool.new() -> Pool { Pool {} }

// A route is withheld whole if it uses a private mark, since skipping a stop could lead over land.
pub fn Pool.add(edit self, chart: Chart) {
  // The pool gains exactly the marks that aren't private, unchanged.
  claim @marks.map(pooled => pooled.mark)
    == (old @marks).map(pooled => pooled.mark) + chart.marks.filter(mark => not mark.is_private)

  // Each route that it gains is one of the chart's, over the same marks.
  claim @routes.starts_with(old @routes)
  claim every pooled in @routes[(old @routes).size..] {
    any route in chart.routes { has_same_marks(pooled.route, @marks, route, chart.marks) }
  }

  file = @withheld.size
  pool_index = add_shared_marks(edit @marks, chart.marks, file)
  var route_names = List<Text>()
  for route in chart.routes {
    if route.stops.any(stop => chart.marks[stop].is_private) {
      route_names.push(route.name)
      continue
    }

    stops = route.stops.map(stop => pool_index[stop] else panic("that mark is shared"))
    @routes.push(PooledRoute { file, route: Route { name: route.name, stops } })
  }

  @withheld.push(Withheld {
    marks: chart.marks.count(mark => mark.is_private),
    hazards: chart.marks.count(mark => mark.is_private and mark.kind.is_hazard),
    route_names,
  })
}

spec fn has_same_marks(
  copied: Route,
  pooled: [PooledMark],
  original: Route,
  marks: [Mark],
) -> Bool {
  copied.stops.size == original.stops.size and every at, stop in copied.stops {
    stop < pooled.size
      and original.stops[at] < marks.size
      and pooled[stop].mark == marks[original.stops[at]]
  }
}

// Returns each mark's index in `pooled`, or none for a private one.
fn add_shared_marks(edit pooled: List<PooledMark>, marks: [Mark], file: Size) -> List<Size?> {
  claim pooled
    == old pooled + marks.filter(mark => not mark.is_private).map(mark => PooledMark { file, mark })
  claim result.size == marks.size
  claim every index, found in result {
    if found is some(at) { at < pooled.size and pooled[at].mark == marks[index] }
  }

  var indexes = List<Size?>()
  for mark in marks {
    if mark.is_private {
      indexes.push(none)
    } else {
      indexes.push(pooled.size)
      pooled.push(PooledMark { file, mark })
    }
  }

  indexes
}
