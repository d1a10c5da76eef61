// Carries what `combine` knows of the pool back to the boats' own charts.
part of combine

// Each of the pool's marks has a place, and if that has a slot, the mark there is near it.
spec fn slots_are_near(combined: Combined, pool: Pool, tolerance: Millimeters) -> Bool {
  combined.merged.place_of.size == pool.marks.size
    and every index, place in combined.merged.place_of {
      place < combined.selection.slot_of.size
        and if combined.selection.slot_of[place] is some(slot) {
          slot < combined.chart.marks.size
            and is_near(combined.chart.marks[slot], pool.marks[index].mark, tolerance)
        }
    }
}

proof fn marks_are_kept(
  combined: Combined,
  pool: Pool,
  room: Room,
  tolerance: Millimeters,
  area: [Bounds],
) {
  require slots_are_near(combined, pool, tolerance)
  require every index, pooled in pool.marks {
    if combined.leaves_out(index) and is_inside(pooled.mark.position, area) {
      not pooled.mark.kind.is_hazard and combined.chart.marks.size == room.for_marks()
    }
  }

  claim keeps_marks(combined.chart, pool.charts, room, tolerance, area)

  // Each shared mark is in the pool, so it's enough to show this of the pool's marks.
  prove every index, pooled in pool.marks {
    combined.leaves_out(index)
      or any kept in combined.chart.marks { is_near(kept, pooled.mark, tolerance) }
  }
}

proof fn routes_are_whole(
  combined: Combined,
  pool: Pool,
  plotter: Plotter,
  tolerance: Millimeters,
) {
  require slots_are_near(combined, pool, tolerance)
  require combined.chart.marks.size == combined.selection.places.size
  require combined.kept_routes.size == combined.chart.routes.size
  require every index, source in combined.kept_routes {
    source < pool.routes.size
      and follows(combined.chart.routes[index], pool.routes[source].route, combined)
      and is_named_after(combined.chart.routes[index], pool.routes[source].route, plotter)
  }

  claim has_only_whole_routes(combined.chart, pool.charts, plotter, tolerance)

  prove every index, kept in combined.chart.routes {
    any boat in pool.charts {
      any route in boat.routes {
        is_named_after(kept, route, plotter)
          and visits_every_stop(kept, combined.chart.marks, route, boat.marks, tolerance)
      }
    }
  } by {
    pooled = pool.routes[combined.kept_routes[index]]
    boat = pool.charts[pooled.file]
    prove every route in boat.routes {
      if is_copy(pooled.route, pool.marks, route, boat.marks) {
        is_named_after(kept, route, plotter)
          and visits_every_stop(kept, combined.chart.marks, route, boat.marks, tolerance)
      }
    } by {
      route_is_whole(kept, pooled.route, route, boat.marks, combined, pool, tolerance)
    }
  }
}

// The visits are the slots of the stops' places. Each of those has one, since the kept route has
// it.
proof fn route_is_whole(
  kept: Route,
  pooled: Route,
  original: Route,
  marks: [Mark],
  combined: Combined,
  pool: Pool,
  tolerance: Millimeters,
) {
  require slots_are_near(combined, pool, tolerance)
  require is_copy(pooled, pool.marks, original, marks)
  require every slot in kept.stops { slot < combined.selection.places.size }
  require follows(kept, pooled, combined)
  claim visits_every_stop(kept, combined.chart.marks, original, marks, tolerance)

  selection = combined.selection
  places = pooled.stops.map(mark => combined.merged.place_of[mark])
  prove every place in places { without_repeats(places).has(place) }

  // So `slot_or_zero` never falls back on 0.
  prove every place in places { place < selection.slot_of.size and selection.has(place) }
  visits = places.map(place => slot_or_zero(selection, place))
  slots_repeat_where_places_do(places, selection)
  prove stand_for(visits, combined.chart.marks, original.stops, marks, tolerance)
}

spec fn slot_or_zero(selection: Selection, place: Size) -> Size {
  if selection.slot_of.get(place) is some(some(slot)) { slot } else { 0 }
}

// No two places share a slot, so it makes no difference whether repeats are cut before or after.
proof fn slots_repeat_where_places_do(places: [Size], selection: Selection) {
  require every place in places { place < selection.slot_of.size and selection.has(place) }
  claim without_repeats(places.map(place => slot_or_zero(selection, place)))
    == without_repeats(places).map(place => slot_or_zero(selection, place))

  if places.size > 0 {
    slots_repeat_where_places_do(places[..places.size - 1], selection)
  }
}
