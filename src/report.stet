// Tells the user what a combine did, or why it couldn't.
import ./area { Bounds }
import ./chart { Chart }
import ./combine { Combined }
import ./fit { RouteFate, TooManyHazards }
import ./listing { mark_cells, section }
import ./merge { TooCoarse }
import ./plotter { Limits, Plotter, limits_of }
import ./pool { Pool }
import ./position { Millimeters, distance }
import ./promises { room_in }

// This rounds up, so a move is never understated.
fn meters(length: Millimeters) -> Text {
  tenths = length.ceil_div(100)
  "{tenths / 10}.{tenths % 10} m"
}

pub fn too_coarse(problem: TooCoarse, pool: Pool, file_names: [Text], plotter: Plotter) -> Text {
  pooled = pool.marks[problem.mark]
  "the {plotter.name} plotter can't store \"{pooled.mark.name}\" from \"{file_names[pooled.file]}\" "
    + "without moving it {meters(problem.shift)}. A tolerance of 2 m is always enough"
}

pub fn too_many_hazards(problem: TooManyHazards, plotter: Plotter, area: [Bounds]) -> Text {
  (scope, advice) = if area.is_empty() {
    ("", "an area")
  } else {
    ("in the area ", "a smaller area")
  }

  holds = limits_of(plotter).marks
  remedies = if problem.spare_that_fits is some(spare) {
    "Lower --spare to {spare}, combine fewer files"
  } else {
    "Combine fewer files"
  }

  "{scope}there are {problem.hazards.with_commas()} hazards after merging, and the {plotter.name} "
    + "plotter holds {holds.with_commas()} marks. {remedies}, or choose {advice} with --area"
}

// Returns how far one of the pool's marks moved, unless it was left out.
fn shift_of(mark: Size, pool: Pool, combined: Combined) -> Millimeters? {
  distance(
    pool.marks[mark].mark.position,
    combined.chart.marks[try combined.slot_of(mark)].position,
  )
}

pub fn summary(pool: Pool, combined: Combined, plotter: Plotter) -> Text {
  limits = limits_of(plotter)
  chart = combined.chart
  var farthest = 0
  for mark in 0..pool.marks.size {
    if shift_of(mark, pool, combined) is some(shift) { farthest = max(farthest, shift) }
  }

  "Merged {pool.marks.size.with_noun("mark", "marks")} into "
    + "{combined.merged.places.size.with_noun("place", "places")}. "
    + "The farthest move is {meters(farthest)}.\n"
    + "Wrote {chart.marks.size.with_noun("mark", "marks")} and "
    + "{chart.routes.size.with_noun("route", "routes")} for the {plotter.name} plotter, "
    + "which holds {limits.marks.with_commas()} and {limits.routes}.\n"
}

// This is the room that's really left, which may be more than --spare asked for.
pub fn room_left(chart: Chart, plotter: Plotter) -> Text {
  claim result == "Left room for {room_in(chart, plotter).with_noun("more mark", "more marks")}.\n"

  room = limits_of(plotter).marks - chart.marks.size
  "Left room for {room.with_noun("more mark", "more marks")}.\n"
}

// Says what the area left out, what each of its boxes has, and what the routes brought in.
pub fn area_summary(pool: Pool, combined: Combined, area: [Bounds]) -> Text {
  if area.is_empty() { return "" }

  var places = 0
  for place, each in combined.waters.places {
    if not each.is_inside and not combined.selection.has(place) { places += 1 }
  }

  routes = combined.route_fates.count(fate => fate is :outside)
  "Left out {places.with_noun("place", "places")} and {routes.with_noun("route", "routes")} "
    + "outside the area.\n"
    + section("Area", area.map(bounds => box_cells(bounds, pool, combined)))
    + section("Brought from outside the area", brought_rows(combined))
}

fn box_cells(bounds: Bounds, pool: Pool, combined: Combined) -> List<Text> {
  var places = Set<Size>()
  for index, pooled in pool.marks {
    if bounds.has(pooled.mark.position) { places.add(combined.merged.place_of[index]) }
  }

  ["{bounds.southwest()}", "{bounds.northeast()}", places.size.with_noun("place", "places")]
}

fn brought_rows(combined: Combined) -> List<List<Text>> {
  var rows = List<List<Text>>()
  for route in combined.chart.routes {
    places = combined.waters.brought_by(route.stops.map(slot => combined.selection.places[slot]))
    hazards = places.count(place => combined.waters.places[place].kind.is_hazard)
    if not places.is_empty() {
      rows.push([route.name, marks_and_hazards(places.size, hazards)])
    }
  }

  rows
}

fn marks_and_hazards(marks: Size, hazards: Size) -> Text {
  "{marks.with_noun("mark", "marks")}, including {hazards.with_noun("hazard", "hazards")}"
}

// Lists everything that's wanted from the boats' files and isn't in the combined file. It may be
// passed round with that file, so private marks are only counted, and their routes only numbered.
pub fn left_out(pool: Pool, combined: Combined, file_names: [Text], limits: Limits) -> Text {
  claim result
    == section("Marks left out for lack of room", mark_rows(pool, combined, file_names))
      + section(
        "Routes left out",
        route_rows(pool, combined, file_names, limits) + private_route_rows(pool, file_names),
      )
      + section("Withheld as private", private_mark_rows(pool, file_names))

  routes = route_rows(pool, combined, file_names, limits) + private_route_rows(pool, file_names)
  section("Marks left out for lack of room", mark_rows(pool, combined, file_names))
    + section("Routes left out", routes)
    + section("Withheld as private", private_mark_rows(pool, file_names))
}

fn mark_rows(pool: Pool, combined: Combined, file_names: [Text]) -> List<List<Text>> {
  // Each wanted mark that isn't in the chart has a row, and no other does.
  claim result.size == range_list(0, pool.marks.size)
    .count(index => combined.wants(index) and combined.leaves_out(index))
  claim every index, pooled in pool.marks {
    if combined.wants(index) and combined.leaves_out(index) {
      any row in result {
        row.size > 0
          and file_names.get(pooled.file) == row[0]
          and row[1..] == mark_cells(pooled.mark)
      }
    }
  }

  var rows = List<List<Text>>()
  for index, pooled in pool.marks {
    if combined.wants(index) and combined.slot_of(index) is none {
      rows.push([file_names[pooled.file]] + mark_cells(pooled.mark))
    }
  }

  rows
}

fn route_rows(
  pool: Pool,
  combined: Combined,
  file_names: [Text],
  limits: Limits,
) -> List<List<Text>> {
  require combined.route_fates.size == pool.routes.size

  // Each wanted route that isn't in the chart has a row, and no other does.
  claim result.size
    == combined.route_fates.count(fate => fate is not :kept | :same_as(_) | :outside)
  claim every index, pooled in pool.routes {
    fate = combined.route_fates[index]
    fate is :kept | :same_as(_) | :outside or any row in result {
      row.size == 3
        and file_names.get(pooled.file) == row[0]
        and row[1] == pooled.route.name
        and row[2] == reason_left_out(fate, limits)
    }
  }

  var rows = List<List<Text>>()
  for index, pooled in pool.routes {
    if reason_left_out(combined.route_fates[index], limits) is some(reason) {
      rows.push([file_names[pooled.file], pooled.route.name, reason])
    }
  }

  rows
}

fn private_route_rows(pool: Pool, file_names: [Text]) -> List<List<Text>> {
  // Each route that was withheld has a row, and no other does.
  claim result.size == pool.withheld.sum(withheld => withheld.routes.size)
  claim every file, withheld in pool.withheld {
    every index in withheld.routes {
      any row in result {
        row.size == 3 and file_names.get(file) == row[0] and row[1] == "route {index + 1}"
      }
    }
  }

  var rows = List<List<Text>>()
  for file, withheld in pool.withheld {
    for index in withheld.routes {
      rows.push([file_names[file], "route {index + 1}", "it uses a private mark"])
    }
  }

  rows
}

fn private_mark_rows(pool: Pool, file_names: [Text]) -> List<List<Text>> {
  var rows = List<List<Text>>()
  for file, withheld in pool.withheld {
    if withheld.marks > 0 {
      rows.push([file_names[file], marks_and_hazards(withheld.marks, withheld.hazards)])
    }
  }

  rows
}

fn reason_left_out(fate: RouteFate, limits: Limits) -> Text? {
  match fate {
    :kept | :same_as(_) | :outside => none
    :goes_nowhere => "it has fewer than two places after merging"
    :too_long => "no room for more than {limits.stops} stops"
    :no_room_for_route => "no room for more than {limits.routes} routes"
    :no_room_for_marks => "no room for its marks"
  }
}

// Lists what each mark and route that's in the combined file is called there.
pub fn details(pool: Pool, combined: Combined, file_names: [Text]) -> Text {
  var marks = List<List<Text>>(), routes = List<List<Text>>()
  for index, pooled in pool.marks {
    slot = combined.slot_of(index) else continue
    written = combined.chart.marks[slot]
    shift = meters(distance(pooled.mark.position, written.position))
    marks.push([file_names[pooled.file], pooled.mark.name, "-> {written.name}", "moved {shift}"])
  }

  for index, pooled in pool.routes {
    slot = combined.route_slot_of(index) else continue
    routes.push([
      file_names[pooled.file],
      pooled.route.name,
      "-> {combined.chart.routes[slot].name}",
    ])
  }

  section("Marks kept", marks) + section("Routes kept", routes)
}
