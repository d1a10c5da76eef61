import ./chart { Kind, Mark }
import ./combine { combine }
import ./fleet { Boat, Capacity, Sighting, Spot, chart_of, is_close, pool_of, tolerance }
import ./plotter { Room }

// Hazards are rare, or most runs would be refused for having too many.
table Sort     | kind: Kind | is_private: Bool {
  wreck        | :wreck     | false
  ground       | :ground    | false
  turn         | :turn      | false
  anchorage    | :anchorage | false
  secret_rock  | :rock      | true
  secret_place | :ground    | true
}

fn Sort.at(self, spot: Spot) -> Sighting { Sighting { kind: @kind, spot, is_private: @is_private } }

type Few = Int where 0 <= it <= 3

// Reads a report as a person would. Each row becomes its heading, followed by its cells.
fn rows_of(text: Str) -> List<List<Text>> {
  var rows = List<List<Text>>(), heading = ""
  for line in text.lines() {
    if line.starts_with("  ") {
      cells =
        line.split_text("  ").filter(cell => not cell.is_blank()).map(cell => copy cell.trim())
      rows.push([heading] + cells)
    } else {
      heading = line
    }
  }

  rows
}

fn check_mark(row: [Text], own: Mark, written: Chart, limits: Limits) {
  if row[0] == "Marks kept:" {
    expect written.marks.any(kept => row[3] == "-> {kept.name}" and is_close(kept, own))
  } else {
    expect row[0] == "Marks left out for lack of room:"
    expect row[3] == own.kind.label and row[4] == "{own.position}"
    expect written.marks.size == limits.marks and written.marks.all(kept => kept.name != own.name)
  }
}

// `visits` has the new name of each stop, or none for one that was left out.
fn check_route(row: [Text], visits: [Text?], written: Chart, limits: Limits) {
  var places = copy visits
  places.dedup()
  if row[0] == "Routes kept:" {
    kept = written.routes.first_where(each => row[3] == "-> {each.name}") else panic("it's listed")
    expect kept.stops.map(stop => written.marks[stop].name) == places.filter_map(name => name)
    expect not places.has(none)
    return
  }

  expect row[0] == "Routes left out:" and written.routes.all(kept => kept.name != row[2])
  if row[3] == "it has fewer than two places after merging" {
    expect places.size < 2
  } else if row[3] == "no room for more than {limits.stops} stops" {
    expect visits.size > limits.stops
  } else if row[3] == "no room for more than {limits.routes} routes" {
    expect written.routes.size == limits.routes
  } else {
    expect row[3] == "no room for its marks" and places.has(none)
  }
}

test "the report tells the truth about each mark and route, exactly once" (
  boats: List<Boat<(Sort, Spot)>>,
  marks: Capacity,
  routes: Few,
  stops: Capacity,
) {
  charts = List.filled_by(boats.size, file => {
    sightings = boats[file].sightings.map(((sort, spot)) => sort.at(spot))
    chart_of(sightings, boats[file].trips, :distinct(file))
  })

  file_names = List.filled_by(boats.size, file => "boat{file}")
  limits = Limits { marks, routes, stops }
  pool = pool_of(charts)
  combined = combine(pool, :old, Room { holds: limits }, tolerance) catch TooManyHazards(_) {
    return
  }

  // Rows are crossed off as they're explained.
  var rows =
    rows_of(left_out(pool, combined, file_names, limits) + details(pool, combined, file_names))
  for file, chart in charts {
    var new_names = List<Text?>()
    for own in chart.marks {
      if own.is_private {
        new_names.push(none)
        continue
      }

      row = cross_off(edit rows, file_names[file], own.name)
      check_mark(row, own, combined.chart, limits)
      new_names.push(row[3].strip_prefix("-> ").map(name => copy name))
    }

    for index, own in chart.routes {
      if own.stops.any(stop => chart.marks[stop].is_private) {
        row = cross_off(edit rows, file_names[file], "route {index + 1}")
        expect row[0] == "Routes left out:" and row[3] == "it uses a private mark"
      } else {
        row = cross_off(edit rows, file_names[file], own.name)
        check_route(row, own.stops.map(stop => new_names[stop]), combined.chart, limits)
      }
    }

    private = boats[file].sightings.count(((sort, _)) => sort.is_private)
    hazards = boats[file].sightings.count(((sort, _)) => sort is :secret_rock)
    if private > 0 {
      counts =
        "{private.with_noun("mark", "marks")}, including {hazards.with_noun("hazard", "hazards")}"
      expect cross_off(edit rows, file_names[file], counts)[0] == "Withheld as private:"
    }
  }

  expect rows == []
}

fn cross_off(edit rows: List<List<Text>>, file: Str, name: Str) -> List<Text> {
  at = rows.find_where(row => row[1] == file and row[2] == name)
    else panic("{name} of {file} isn't in the report")
  rows.remove(at)
}
