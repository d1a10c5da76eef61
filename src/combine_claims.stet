// The terms in which `combine` states its claims, apart from those in promises.stet.
part of combine

// Rule 5. The plotter can hold the chart, beside any spare slots.
spec fn fits_in(chart: Chart, room: Room) -> Bool {
  chart.marks.size <= room.for_marks()
    and chart.routes.size <= room.holds.routes
    and every route in chart.routes { 2 <= route.stops.size <= room.holds.stops }
}

spec fn has_distinct_names(chart: Chart) -> Bool {
  are_distinct(chart.marks.map(mark => mark.name))
    and are_distinct(chart.routes.map(route => route.name))
}

spec fn has_too_exact_mark(pool: Pool, plotter: Plotter, tolerance: Millimeters) -> Bool {
  any pooled in pool.marks {
    distance(pooled.mark.position, pooled.mark.position.rounded(plotter.unit)) > tolerance
  }
}

spec fn has_mark_inside(pool: Pool, area: [Bounds]) -> Bool {
  any pooled in pool.marks { is_inside(pooled.mark.position, area) }
}

// The waters have the merged places, as this area divides them.
spec fn divides_places(combined: Combined, pool: Pool, area: [Bounds]) -> Bool {
  combined.waters.has_area == (area.size > 0)
    and are_candidates(combined.waters.places, pool.marks, combined.merged, area)
}

// There's one for each place. It's inside if any of its marks is, where its boat put it.
spec fn are_candidates(
  found: [Candidate],
  marks: [PooledMark],
  merged: Merged,
  area: [Bounds],
) -> Bool {
  found.size == merged.places.size and every at, place in merged.places {
    found[at].kind == place.kind
      and found[at].position == place.position
      and found[at].is_inside == any index, pooled in marks {
        merged.place_of.get(index) == at and is_inside(pooled.mark.position, area)
      }
  }
}

// A mark is in the chart, as its own kind and within the tolerance, or else its place is outside,
// or it's no hazard and the plotter is full.
spec fn accounts_for_marks(
  combined: Combined,
  pool: Pool,
  room: Room,
  tolerance: Millimeters,
) -> Bool {
  marks = combined.chart.marks
  every index, pooled in pool.marks {
    if combined.slot_of(index) is some(slot) {
      slot < marks.size and is_near(marks[slot], pooled.mark, tolerance)
    } else {
      not combined.wants(index)
        or (not pooled.mark.kind.is_hazard and marks.size == room.for_marks())
    }
  }
}

// Each mark in the chart has the position and the name of the first mark that it stands for.
spec fn takes_after_first_marks(combined: Combined, pool: Pool, plotter: Plotter) -> Bool {
  (every slot, written in combined.chart.marks {
    first = combined.merged.places[combined.selection.places[slot]].first
    first < pool.marks.size
      and combined.slot_of(first) == slot
      and is_made_from(written, pool.marks[first].mark, plotter)
  })
    and every index in 0..pool.marks.size {
      if combined.slot_of(index) is some(slot) {
        combined.merged.places[combined.selection.places[slot]].first <= index
      }
    }
}

// Each route in the chart follows one of the pool's, and is named after it. Each of the pool's
// routes is followed by one in the chart, or else its fate says that it was left out.
spec fn accounts_for_routes(combined: Combined, pool: Pool, plotter: Plotter) -> Bool {
  routes = combined.chart.routes
  combined.kept_routes.size == routes.size
    and combined.route_fates.size == pool.routes.size
    and (every index, source in combined.kept_routes {
      source < pool.routes.size
        and follows(routes[index], pool.routes[source].route, combined)
        and is_named_after(routes[index], pool.routes[source].route, plotter)
    })
    and every index, pooled in pool.routes {
      if combined.route_slot_of(index) is some(slot) {
        slot < routes.size and follows(routes[slot], pooled.route, combined)
      } else {
        combined.route_fates[index] is not :kept | :same_as(_)
      }
    }
}

// The written route visits all of the original's places, in order.
spec fn follows(written: Route, original: Route, combined: Combined) -> Bool {
  written.stops.map(slot => combined.selection.places[slot])
    == without_repeats(original.stops.map(mark => combined.merged.place_of[mark]))
}

// Each of the pool's routes has a fate that's true of it, once it's relinked.
spec fn has_true_fates(combined: Combined, pool: Pool, room: Room) -> Bool {
  combined.relinked.size == pool.routes.size
    and (every index, pooled in pool.routes {
      combined.relinked[index].stops
        == without_repeats(pooled.route.stops.map(mark => combined.merged.place_of[mark]))
    })
    and every index, fate in combined.route_fates {
      is_due(fate, combined.route_fates[..index], combined.relinked, combined.waters, room)
    }
}

// A kept route has the hazards that are found near it, and nothing else is kept from outside.
spec fn brings_just_what_routes_need(combined: Combined) -> Bool {
  combined.chart.marks.size == combined.selection.places.size
    and (every index in combined.kept_routes {
      has_all_for(combined.relinked[index].stops, combined.selection, combined.waters)
    })
    and every place in combined.selection.places {
      combined.waters.places[place].is_inside
        or kept_route_needs(place, combined.route_fates, combined.relinked, combined.waters)
    }
}
