// What a skipper can count on, judged only from the boats' own charts and the one that's written.
// Nothing here knows how marks are pooled, merged or fitted.
import ./area { Bounds, is_inside }
import ./chart { Chart, Mark, Route, without_repeats }
import ./names { Wish, is_name_for }
import ./plotter { Plotter, Room, limits_of }
import ./position { Millimeters, distance }

// Rules 1, 2 and 6. Each shared mark inside the area has one of its kind within the tolerance, or
// else it's no hazard and the plotter is full. Spare slots count as taken.
pub spec fn keeps_marks(
  written: Chart,
  boats: [Chart],
  room: Room,
  tolerance: Millimeters,
  area: [Bounds],
) -> Bool {
  every boat in boats {
    every mark in boat.marks {
      mark.is_private
        or not is_inside(mark.position, area)
        or any kept in written.marks { is_near(kept, mark, tolerance) }
        or (mark.kind is not :wreck | :snag | :rock and is_full(written, room))
    }
  }
}

pub spec fn is_full(written: Chart, room: Room) -> Bool {
  written.marks.size + room.spare == room.holds.marks
}

// Rule 9. The number of marks that can still be saved once the plotter has loaded the chart.
pub spec fn room_in(written: Chart, plotter: Plotter) -> Int {
  limits_of(plotter).marks - written.marks.size
}

// Rule 4. Each mark's kind, position and name all come from one mark that isn't private.
pub spec fn has_only_shared_marks(written: Chart, boats: [Chart], plotter: Plotter) -> Bool {
  every kept in written.marks {
    any boat in boats {
      any mark in boat.marks { not mark.is_private and is_made_from(kept, mark, plotter) }
    }
  }
}

// Rule 3. Each route is the whole of one of the boats' routes, and is named after it.
pub spec fn has_only_whole_routes(
  written: Chart,
  boats: [Chart],
  plotter: Plotter,
  tolerance: Millimeters,
) -> Bool {
  every kept in written.routes {
    any boat in boats {
      any route in boat.routes {
        is_named_after(kept, route, plotter)
          and visits_every_stop(kept, written.marks, route, boat.marks, tolerance)
      }
    }
  }
}

// The kept route visits a mark for each of the original's stops, in order. Stops in a row may share
// one visit.
pub spec fn visits_every_stop(
  kept: Route,
  written: [Mark],
  original: Route,
  marks: [Mark],
  tolerance: Millimeters,
) -> Bool {
  any visits: List<Size> {
    kept.stops == without_repeats(visits)
      and stand_for(visits, written, original.stops, marks, tolerance)
  }
}

// There's one visit for each stop, at a written mark that's near it. No stop is private.
pub spec fn stand_for(
  visits: [Size],
  written: [Mark],
  stops: [Size],
  marks: [Mark],
  tolerance: Millimeters,
) -> Bool {
  visits.size == stops.size and every at, stop in stops {
    visits[at] < written.size
      and stop < marks.size
      and not marks[stop].is_private
      and is_near(written[visits[at]], marks[stop], tolerance)
  }
}

pub spec fn is_near(written: Mark, original: Mark, tolerance: Millimeters) -> Bool {
  written.kind == original.kind and distance(original.position, written.position) <= tolerance
}

pub spec fn is_made_from(written: Mark, original: Mark, plotter: Plotter) -> Bool {
  not written.is_private
    and written.kind == original.kind
    and written.position == original.position.rounded(plotter.unit)
    and is_name_for(
      written.name,
      Wish { name: original.name, generic: original.kind.word },
      plotter,
    )
}

pub spec fn is_named_after(written: Route, original: Route, plotter: Plotter) -> Bool {
  is_name_for(written.name, Wish { name: original.name, generic: "Rute" }, plotter)
}
