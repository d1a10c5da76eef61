// The text that the commands print. Names come from other people's files, so they're only printed
// in tables, which replace control characters.
import unicode
import ./chart { Mark }
import ./chart_file { ChartFile }

// Returns an indented table under a heading, or nothing if there are no rows.
pub fn section(heading: Str, rows: [List<Text>]) -> Text {
  if rows.is_empty() { return "" }
  lines = unicode.format_table(rows, []).lines().map(line => "  {line}\n")
  "\n{heading}:\n{lines.join("")}"
}

pub fn mark_cells(mark: Mark) -> List<Text> {
  claim result.size > 0 and result[0] == mark.name

  [mark.name, mark.kind.label, "{mark.position}"]
}

pub fn contents(file: ChartFile) -> Text {
  marks = file.chart.marks
  routes = file.chart.routes
  mark_rows = marks.map(mark => {
    if mark.is_private { mark_cells(mark) + ["private"] } else { mark_cells(mark) }
  })

  route_rows = routes.map(route => {
    cells: List<Text> = [route.name, route.stops.map(stop => marks[stop].name).join(" > ")]
    cells
  })

  "A file for the {file.plotter.name} plotter, with {marks.size.with_noun("mark", "marks")} and "
    + "{routes.size.with_noun("route", "routes")}.\n"
    + section("Marks", mark_rows)
    + section("Routes", route_rows)
}
