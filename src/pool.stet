// Gathers what the boats' files have that may be shared. Everything that makes the combined file
// works from a Pool, so it never sees a private mark.
import ./chart { Chart, Mark, Route }

// `file` counts the files in the order that they were added.
pub data PooledMark { file: Size, mark: Mark }
pub data PooledRoute { file: Size, route: Route }

// What a file held back. It has no names, which could give a place away: private marks are only
// counted, and `routes` are indexes into that file's own routes.
pub data Withheld { marks: Size, hazards: Size, routes: List<Size> }

// The routes' stops are indexes into `marks`. `charts` has what each file held, private marks and
// all, so that claims can speak of it. Code can't read it, and it takes no memory.
pub type Pool {
  pub readonly marks: List<PooledMark> = [],
  pub readonly routes: List<PooledRoute> = [],
  pub readonly withheld: List<Withheld> = [],
  pub readonly charts: ProofOnly<List<Chart>> = proof_only([]),
}
  claim every pooled in @marks { not pooled.mark.is_private }
  claim every pooled in @routes {
    every stop in pooled.route.stops { stop < @marks.size }
  }

  // All that's in the pool is from the file that it names.
  claim every pooled in @marks {
    pooled.file < @charts.size and @charts[pooled.file].marks.has(pooled.mark)
  }

  claim every pooled in @routes {
    pooled.file < @charts.size and any route in @charts[pooled.file].routes {
      is_copy(pooled.route, @marks, route, @charts[pooled.file].marks)
    }
  }

  // All that a file may share is in the pool.
  claim every file, chart in @charts {
    every mark in chart.marks {
      mark.is_private or any pooled in @marks { pooled.file == file and pooled.mark == mark }
    }
  }

  claim every file, chart in @charts {
    every route in chart.routes {
      uses_private_mark(route, chart.marks) or any pooled in @routes {
        pooled.file == file and is_copy(pooled.route, @marks, route, chart.marks)
      }
    }
  }

  // The rest is accounted for.
  claim @withheld.size == @charts.size
  claim every file, chart in @charts { is_withheld_from(@withheld[file], chart) }

pub spec fn uses_private_mark(route: Route, marks: [Mark]) -> Bool {
  any stop in route.stops { stop < marks.size and marks[stop].is_private }
}

// The copy has the original's name, and the same marks in the same order.
pub spec fn is_copy(copied: Route, pooled: [PooledMark], original: Route, marks: [Mark]) -> Bool {
  copied.name == original.name
    and copied.stops.size == original.stops.size
    and every at, stop in copied.stops {
      stop < pooled.size
        and original.stops[at] < marks.size
        and pooled[stop].mark == marks[original.stops[at]]
    }
}

pub spec fn is_withheld_from(withheld: Withheld, chart: Chart) -> Bool {
  withheld.marks == chart.marks.count(mark => mark.is_private)
    and withheld.hazards == chart.marks.count(mark => mark.is_private and mark.kind.is_hazard)
    and withheld.routes == private_routes(chart)
}

spec fn private_routes(chart: Chart) -> [Int] {
  range_list(0, chart.routes.size)
    .filter(index => uses_private_mark(chart.routes[index], chart.marks))
}

pub fn Pool.new() -> Pool { Pool {} }

// A route is withheld whole if it uses a private mark, since skipping a stop could lead over land.
pub fn Pool.add(edit self, chart: Chart) {
  claim @charts == old @charts + [chart]

  // The pool gains exactly the marks that aren't private, unchanged.
  claim @marks.map(pooled => pooled.mark)
    == (old @marks).map(pooled => pooled.mark) + chart.marks.filter(mark => not mark.is_private)

  // Each route that it gains is one of the chart's, over the same marks.
  claim @routes.starts_with(old @routes)
  claim every pooled in @routes[(old @routes).size..] {
    any route in chart.routes { is_copy(pooled.route, @marks, route, chart.marks) }
  }

  file = @withheld.size
  pool_index = add_shared_marks(edit @marks, chart.marks, file)
  routes = add_shared_routes(edit @routes, chart, file, pool_index)
  @withheld.push(Withheld {
    marks: chart.marks.count(mark => mark.is_private),
    hazards: chart.marks.count(mark => mark.is_private and mark.kind.is_hazard),
    routes,
  })

  @charts = proof_only(@charts + [chart])
}

// Returns each mark's index in `pooled`, or none for a private one.
fn add_shared_marks(edit pooled: List<PooledMark>, marks: [Mark], file: Size) -> List<Size?> {
  claim pooled
    == old pooled + marks.filter(mark => not mark.is_private).map(mark => PooledMark { file, mark })
  claim result.size == marks.size
  claim every index, found in result {
    if found is some(at) { at < pooled.size and pooled[at].mark == marks[index] }
  }

  var indexes = List<Size?>()
  for mark in marks {
    if mark.is_private {
      indexes.push(none)
    } else {
      indexes.push(pooled.size)
      pooled.push(PooledMark { file, mark })
    }
  }

  indexes
}

// Returns the indexes of the routes that it withholds.
fn add_shared_routes(
  edit pooled: List<PooledRoute>,
  chart: Chart,
  file: Size,
  pool_index: [Size?],
) -> List<Size> {
  claim result == private_routes(chart)
  claim pooled.starts_with(old pooled)
  claim every added in pooled[(old pooled).size..] {
    added.file == file
      and any route in chart.routes { is_renumbered(added.route, route, pool_index) }
  }

  claim every route in chart.routes {
    uses_private_mark(route, chart.marks) or any added in pooled {
      added.file == file and is_renumbered(added.route, route, pool_index)
    }
  }

  var withheld = List<Size>()
  for index, route in chart.routes {
    if route.stops.any(stop => chart.marks[stop].is_private) {
      withheld.push(index)
      continue
    }

    stops = route.stops.map(stop => pool_index[stop] else panic("that mark is shared"))
    pooled.push(PooledRoute { file, route: Route { name: route.name, stops } })
  }

  withheld
}

spec fn is_renumbered(copied: Route, original: Route, pool_index: [Size?]) -> Bool {
  copied.name == original.name
    and copied.stops.size == original.stops.size
    and every at, stop in original.stops {
      stop < pool_index.size and pool_index[stop] == copied.stops[at]
    }
}
