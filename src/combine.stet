// Turns a pool into the chart for one plotter: merge, relink, fit, and then name what's kept.
import ./area { Bounds, is_inside }
import ./chart { Chart, Mark, Route, without_repeats }
import ./fit {
  Fitted, RouteFate, Selection, TooManyHazards, fit, has_all_for, is_due, kept_route_needs,
}
import ./merge { Merged, TooCoarse, merge }
import ./names { Wish, are_distinct, distinct_names, is_name_for }
import ./plotter { Plotter, Room }
import ./pool { Pool, PooledMark, is_copy }
import ./position { Millimeters, distance }
import ./promises {
  has_only_shared_marks, has_only_whole_routes, is_made_from, is_named_after, is_near, keeps_marks,
  stand_for, visits_every_stop,
}
import ./waters { Candidate, Waters }

part combine_claims, proofs/combine

pub data Combined {
  chart: Chart,
  merged: Merged,
  waters: Waters,                    // It has a candidate for each of the merged places.
  selection: Selection,              // A place's slot is its index in the chart.
  route_fates: List<RouteFate>,      // There's one for each of the pool's routes.
  kept_routes: List<Size>,           // The pool's route that each of the chart's routes came from.
  relinked: ProofOnly<List<Route>>,  // The pool's routes, over the merged places.
}

pub data NothingInside {}

// Returns the index in the chart of what one of the pool's marks became, unless it was left out.
pub fn Combined.slot_of(self, mark: Size) -> Size? {
  claim (result is none) == @leaves_out(mark)

  @selection.slot_of[@merged.place_of[mark]]
}

pub spec fn Combined.leaves_out(self, mark: Int) -> Bool {
  @merged.place_of.get(mark) is some(place) and @selection.slot_of.get(place) is some(none)
}

// Is this one of the pool's marks at a place that's inside the area?
pub fn Combined.wants(self, mark: Int) -> Bool {
  @merged.place_of.get(mark) is some(place) and @waters.places.get(place)?.is_inside == true
}

// Returns the index in the chart of one of the pool's routes, unless it was left out.
pub fn Combined.route_slot_of(self, route: Size) -> Size? {
  @kept_routes.find(if @route_fates[route] is :same_as(earlier) { earlier } else { route })
}

pub fn combine(
  pool: Pool,
  plotter: Plotter,
  room: Room,
  tolerance: Millimeters,
  area: [Bounds] = [],
) -> Combined fails TooCoarse | NothingInside | TooManyHazards {
  // What a skipper relies on. The first three are in promises.stet.
  claim if succeeds {
    keeps_marks(result.chart, pool.charts, room, tolerance, area)
  }

  claim if succeeds { has_only_shared_marks(result.chart, pool.charts, plotter) }
  claim if succeeds {
    has_only_whole_routes(result.chart, pool.charts, plotter, tolerance)
  }

  claim if succeeds {
    fits_in(result.chart, room) and has_distinct_names(result.chart)
  }

  // It refuses only if a mark can't be stored within the tolerance, the area has no shared mark, or
  // the hazards inside don't fit.
  claim if fails TooCoarse(_) { has_too_exact_mark(pool, plotter, tolerance) }
  claim if fails NothingInside(_) { area.size > 0 and not has_mark_inside(pool, area) }
  claim if succeeds and area.size > 0 { has_mark_inside(pool, area) }
  claim if fails TooManyHazards(_) {
    merged = merge(pool.marks.map(pooled => pooled.mark), plotter.unit, tolerance)
    candidates(pool.marks, merged, area).count(each => each.is_hazard_inside()) > room.for_marks()
  }

  // The rest of the result is a true account of the chart, which the report is made from.
  claim if succeeds {
    result.merged == merge(pool.marks.map(pooled => pooled.mark), plotter.unit, tolerance)
  }

  claim if succeeds { divides_places(result, pool, area) }
  claim if succeeds { accounts_for_marks(result, pool, room, tolerance) }
  claim if succeeds { takes_after_first_marks(result, pool, plotter) }
  claim if succeeds { accounts_for_routes(result, pool, plotter) }
  claim if succeeds { has_true_fates(result, pool, room) }
  claim if succeeds { brings_just_what_routes_need(result) }

  merged = merge(pool.marks.map(pooled => pooled.mark), plotter.unit, tolerance)
  waters = Waters(candidates(pool.marks, merged, area), has_area: not area.is_empty())
  if waters.has_area and not waters.places.any(each => each.is_inside) { fail NothingInside {} }

  routes = pool.routes.map(pooled => pooled.route.relinked(merged.place_of))
  Fitted { selection, route_fates } = fit(waters, routes, room)
  kept_routes = kept_indexes(route_fates)
  chart = Chart {
    marks: written_marks(pool.marks, merged, selection, plotter),
    routes: written_routes(kept_routes.map(index => routes[index]), selection, plotter),
  }

  combined = Combined {
    chart,
    merged,
    waters,
    selection,
    route_fates,
    kept_routes,
    relinked: proof_only(routes),
  }

  // The pool has just what the boats may share, so what holds of it holds of their charts.
  proof marks_are_kept(combined, pool, room, tolerance, area)
  proof routes_are_whole(combined, pool, plotter, tolerance)
  combined
}

fn candidates(marks: [PooledMark], merged: Merged, area: [Bounds]) -> List<Candidate> {
  claim are_candidates(result, marks, merged, area)

  var files = List.filled(merged.places.size, Set<Size>())
  var are_inside = List.filled(merged.places.size, false)
  for index, pooled in marks {
    invariant every at, found in are_inside {
      found == any earlier in 0..index {
        merged.place_of.get(earlier) == at and is_inside(marks[earlier].mark.position, area)
      }
    }

    files[merged.place_of[index]].add(pooled.file)
    if is_inside(pooled.mark.position, area) { are_inside[merged.place_of[index]] = true }
  }

  List.filled_by(files.size, at => Candidate {
    kind: merged.places[at].kind,
    position: merged.places[at].position,
    boats: files[at].size,
    is_inside: are_inside[at],
  })
}

fn kept_indexes(fates: [RouteFate]) -> List<Size> {
  claim result.size == fates.count(fate => fate is :kept)
  claim every index in result { index < fates.size and fates[index] is :kept }
  claim every index, fate in fates {
    if fate is :kept { result.has(index) }
  }

  var kept = List<Size>()
  for index, fate in fates {
    if fate is :kept { kept.push(index) }
  }

  kept
}

fn written_marks(
  marks: [PooledMark],
  merged: Merged,
  selection: Selection,
  plotter: Plotter,
) -> List<Mark> {
  claim result.size == selection.places.size
  claim every slot, place in selection.places {
    result[slot].kind == merged.places[place].kind
      and result[slot].position == merged.places[place].position
  }

  claim every written in result { not written.is_private }
  claim every slot, at in selection.places {
    place = merged.places[at]
    is_name_for(
      result[slot].name,
      Wish { name: marks[place.first].mark.name, generic: place.kind.word },
      plotter,
    )
  }

  claim are_distinct(result.map(mark => mark.name))

  places = selection.places.map(place => merged.places[place])
  wishes =
    places.map(place => Wish { name: marks[place.first].mark.name, generic: place.kind.word })
  names = distinct_names(wishes, plotter)
  List.filled_by(places.size, slot => Mark {
    name: names[slot],
    kind: places[slot].kind,
    position: places[slot].position,
  })
}

fn written_routes(routes: [Route], selection: Selection, plotter: Plotter) -> List<Route> {
  claim result.size == routes.size
  claim every index, route in routes {
    result[index].stops.map(slot => selection.places[slot]) == route.stops
      and is_named_after(result[index], route, plotter)
  }

  claim are_distinct(result.map(route => route.name))

  names = distinct_names(routes.map(route => Wish { name: route.name, generic: "Rute" }), plotter)
  List.filled_by(routes.size, index => {
    stops = routes[index].stops.map(
      place => selection.slot_of[place] else panic("a kept route's places are kept")
    )
    Route { name: names[index], stops }
  })
}
