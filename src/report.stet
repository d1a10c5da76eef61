// Tells the user what a combine did, or why it couldn't.
import ./combine { Combined }
import ./fit { TooManyHazards }
import ./merge { TooCoarse }
import ./plotter { Plotter, limits_of }
import ./pool { Pool }
import ./position { Millimeters, distance }

// This rounds up, so a move is never understated.
fn meters(length: Millimeters) -> Text {
  tenths = length.ceil_div(100)
  "{tenths / 10}.{tenths % 10} m"
}

pub fn too_coarse(problem: TooCoarse, pool: Pool, file_names: [Text], plotter: Plotter) -> Text {
  pooled = pool.marks[problem.mark]
  "the {plotter.name} plotter can't store \"{pooled.mark.name}\" from \"{file_names[pooled.file]}\" "
    + "without moving it {meters(problem.shift)}. A tolerance of 2 m is always enough"
}

pub fn too_many_hazards(problem: TooManyHazards, plotter: Plotter) -> Text {
  "there are {problem.hazards} hazards after merging, and the {plotter.name} plotter holds "
    + "{limits_of(plotter).marks} marks. Combine fewer files, or raise the tolerance"
}

// Returns how far one of the pool's marks moved, unless it was left out.
fn shift_of(mark: Size, pool: Pool, combined: Combined) -> Millimeters? {
  distance(
    pool.marks[mark].mark.position,
    combined.chart.marks[try combined.slot_of(mark)].position,
  )
}

pub fn summary(pool: Pool, combined: Combined, plotter: Plotter) -> Text {
  limits = limits_of(plotter)
  chart = combined.chart
  var farthest = 0
  for mark in 0..pool.marks.size {
    if shift_of(mark, pool, combined) is some(shift) { farthest = max(farthest, shift) }
  }

  "Merged {pool.marks.size.with_noun("mark", "marks")} into "
    + "{combined.merged.places.size.with_noun("place", "places")}. "
    + "The farthest move is {meters(farthest)}.\n"
    + "Wrote {chart.marks.size.with_noun("mark", "marks")} and "
    + "{chart.routes.size.with_noun("route", "routes")} for the {plotter.name} plotter, "
    + "which holds {limits.marks} and {limits.routes}.\n"
}
