// Gathers what the boats' files have that may be shared. Everything that makes the combined file
// works from a Pool, so it never sees a private mark.
import ./chart { Chart, Mark, Route }

// `file` counts the files in the order that they were added.
pub data PooledMark { file: Size, mark: Mark }
pub data PooledRoute { file: Size, route: Route }

// What a file held back. Of its private marks, only their number is kept.
pub data Withheld { marks: Size, hazards: Size, route_names: List<Text> }

// The routes' stops are indexes into `marks`.
pub type Pool {
  pub readonly marks: List<PooledMark> = [],
  pub readonly routes: List<PooledRoute> = [],
  pub readonly withheld: List<Withheld> = [],
}
  claim every pooled in @marks { not pooled.mark.is_private }
  claim every pooled in @routes {
    every stop in pooled.route.stops { stop < @marks.size }
  }

pub fn Pool.new() -> Pool { Pool {} }

// A route is withheld whole if it uses a private mark, since skipping a stop could lead over land.
pub fn Pool.add(edit self, chart: Chart) {
  // The pool gains exactly the marks that aren't private, unchanged.
  claim @marks.map(pooled => pooled.mark)
    == (old @marks).map(pooled => pooled.mark) + chart.marks.filter(mark => not mark.is_private)

  file = @withheld.size
  var pool_index = List<Size?>()
  for mark in chart.marks {
    if mark.is_private {
      pool_index.push(none)
    } else {
      pool_index.push(@marks.size)
      @marks.push(PooledMark { file, mark })
    }
  }

  var route_names = List<Text>()
  for route in chart.routes {
    stops = route.stops.filter_map(stop => pool_index[stop])
    if stops.size == route.stops.size {
      @routes.push(PooledRoute { file, route: Route { name: route.name, stops } })
    } else {
      route_names.push(route.name)
    }
  }

  @withheld.push(Withheld {
    marks: chart.marks.count(mark => mark.is_private),
    hazards: chart.marks.count(mark => mark.is_private and mark.kind.is_hazard),
    route_names,
  })
}
