// Tells the user what a combine did, or why it couldn't.
import ./combine { Combined }
import ./fit { RouteFate, TooManyHazards }
import ./listing { mark_cells, section }
import ./merge { TooCoarse }
import ./plotter { Limits, Plotter, limits_of }
import ./pool { Pool }
import ./position { Millimeters, distance }

// This rounds up, so a move is never understated.
fn meters(length: Millimeters) -> Text {
  tenths = length.ceil_div(100)
  "{tenths / 10}.{tenths % 10} m"
}

pub fn too_coarse(problem: TooCoarse, pool: Pool, file_names: [Text], plotter: Plotter) -> Text {
  pooled = pool.marks[problem.mark]
  "the {plotter.name} plotter can't store \"{pooled.mark.name}\" from \"{file_names[pooled.file]}\" "
    + "without moving it {meters(problem.shift)}. A tolerance of 2 m is always enough"
}

pub fn too_many_hazards(problem: TooManyHazards, plotter: Plotter) -> Text {
  "there are {problem.hazards.with_commas()} hazards after merging, and the {plotter.name} plotter holds "
    + "{limits_of(plotter).marks.with_commas()} marks. Combine fewer files, or raise the tolerance"
}

// Returns how far one of the pool's marks moved, unless it was left out.
fn shift_of(mark: Size, pool: Pool, combined: Combined) -> Millimeters? {
  distance(
    pool.marks[mark].mark.position,
    combined.chart.marks[try combined.slot_of(mark)].position,
  )
}

pub fn summary(pool: Pool, combined: Combined, plotter: Plotter) -> Text {
  limits = limits_of(plotter)
  chart = combined.chart
  var farthest = 0
  for mark in 0..pool.marks.size {
    if shift_of(mark, pool, combined) is some(shift) { farthest = max(farthest, shift) }
  }

  "Merged {pool.marks.size.with_noun("mark", "marks")} into "
    + "{combined.merged.places.size.with_noun("place", "places")}. "
    + "The farthest move is {meters(farthest)}.\n"
    + "Wrote {chart.marks.size.with_noun("mark", "marks")} and "
    + "{chart.routes.size.with_noun("route", "routes")} for the {plotter.name} plotter, "
    + "which holds {limits.marks.with_commas()} and {limits.routes}.\n"
}

// Lists everything that the boats' files have and the combined file doesn't. It may be passed round
// with that file, so private marks are only counted.
pub fn left_out(pool: Pool, combined: Combined, file_names: [Text], limits: Limits) -> Text {
  var marks = List<List<Text>>(), routes = List<List<Text>>(), private = List<List<Text>>()
  for index, pooled in pool.marks {
    if combined.slot_of(index) is none {
      marks.push([file_names[pooled.file]] + mark_cells(pooled.mark))
    }
  }

  for index, pooled in pool.routes {
    if reason_left_out(combined.route_fates[index], limits) is some(reason) {
      routes.push([file_names[pooled.file], pooled.route.name, reason])
    }
  }

  for file, withheld in pool.withheld {
    for name in withheld.route_names {
      routes.push([file_names[file], name, "it uses a private mark"])
    }

    if withheld.marks > 0 {
      hazards = withheld.hazards.with_noun("hazard", "hazards")
      private.push([
        file_names[file],
        "{withheld.marks.with_noun("mark", "marks")}, including {hazards}",
      ])
    }
  }

  section("Marks left out for lack of room", marks)
    + section("Routes left out", routes)
    + section("Withheld as private", private)
}

fn reason_left_out(fate: RouteFate, limits: Limits) -> Text? {
  match fate {
    :kept | :same_as(_) => none
    :goes_nowhere => "it has fewer than two places after merging"
    :too_long => "no room for more than {limits.stops} stops"
    :no_room_for_route => "no room for more than {limits.routes} routes"
    :no_room_for_marks => "no room for its marks"
  }
}

// Lists what each mark and route that's in the combined file is called there.
pub fn details(pool: Pool, combined: Combined, file_names: [Text]) -> Text {
  var marks = List<List<Text>>(), routes = List<List<Text>>()
  for index, pooled in pool.marks {
    slot = combined.slot_of(index) else continue
    written = combined.chart.marks[slot]
    shift = meters(distance(pooled.mark.position, written.position))
    marks.push([file_names[pooled.file], pooled.mark.name, "-> {written.name}", "moved {shift}"])
  }

  for index, pooled in pool.routes {
    slot = combined.route_slot_of(index) else continue
    routes.push([
      file_names[pooled.file],
      pooled.route.name,
      "-> {combined.chart.routes[slot].name}",
    ])
  }

  section("Marks kept", marks) + section("Routes kept", routes)
}
