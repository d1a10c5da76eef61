import ./chart { Kind }
import ./fleet { Boat, Capacity, Sighting, chart_of, is_close, pool_of, tolerance }
import ./samples { mark, private_mark, room_of, route }

test "two boats' marks and routes become one chart" {
  first = Chart {
    marks: [
      mark("Nordre bøye", :turn, 0),
      mark("Innseiling Røst", :approach, 100),
      mark("Vrak", :wreck, 50),
    ],
    routes: [route("Hjem", [0, 1])],
  }

  second = Chart {
    marks: [mark("RØST", :approach, 102), mark("BØYE", :turn, 3), mark("VRAK", :wreck, 70)],
    routes: [route("INN", [1, 0]), route("HJEM", [0, 1])],
  }

  combined = combine(pool_of([first, second]), :old, room_of(marks: 9, routes: 9, stops: 9), 10_000)
  expect combined.chart.marks == [
    mark("VRAK", :wreck, 50),
    mark("VRAK#2", :wreck, 70),
    mark("N BØYE", :turn, 0),
    mark("RØST", :approach, 100),
  ]
  expect combined.chart.routes == [route("HJEM", [2, 3]), route("HJEM#2", [3, 2])]
}

test "a place that two boats have beats one that a single boat marked three times" {
  first = Chart {
    marks: [
      mark("A", :ground, 0),
      mark("A", :ground, 1),
      mark("A", :ground, 2),
      mark("B", :ground, 50),
    ],
    routes: [],
  }

  second = Chart { marks: [mark("C", :ground, 51)], routes: [] }
  combined = combine(pool_of([first, second]), :old, room_of(marks: 1, routes: 0, stops: 0), 10_000)
  expect combined.chart.marks == [mark("B", :ground, 50)]
}

test "a blank name becomes the word for its kind" {
  chart = Chart { marks: Kind.all.map(kind => mark("", kind, 0)), routes: [route("", [0, 1])] }
  written = combine(pool_of([chart]), :new, room_of(marks: 9, routes: 9, stops: 9), 10_000).chart
  expect written.marks.map(each => each.name)
    == ["Vrak", "Heft", "Skjær", "Innseiling", "Ankring", "Felt", "Punkt"]
  expect written.routes == [route("Rute", [0, 1])]
}

fn charts_of(boats: [Boat]) -> List<Chart> {
  boats.map(boat => chart_of(boat.sightings, boat.trips, :alike))
}

fn combined_chart(charts: [Chart], room: Room) -> Chart? {
  combined = combine(pool_of(charts), :old, room, tolerance) catch TooManyHazards(_) { return none }

  combined.chart
}

// Is there a way to walk both routes from end to end, always at marks that are close?
fn retraces(written: [Mark], original: [Mark]) -> Bool {
  var reached = Set.of([-1])
  for each in original {
    reached = Set.of(reached.keys()
      .flat_map(at => [at] + [at + 1])
      .filter(at => { written.get(at) is some(stop) and is_close(stop, each) }))
  }

  reached.has(written.size - 1)
}

fn Chart.trips(self) -> List<List<Mark>> {
  @routes.map(each => each.stops.map(stop => @marks[stop]))
}

test "judged from the boats' own charts, no hazard is lost and no route is changed" (
  boats: List<Boat>,
  marks: Capacity,
  routes: Capacity,
  stops: Capacity,
) {
  charts = charts_of(boats)
  shared = charts.flat_map(chart => chart.marks.filter(each => not each.is_private))
  hazards = shared.filter(each => each.kind is :wreck | :snag | :rock)
  written = combined_chart(charts, room_of(marks, routes, stops)) else {
    expect hazards.size > marks
    return
  }

  for each in if written.marks.size < marks { shared } else { hazards } {
    expect written.marks.any(other => is_close(each, other))
  }

  trips =
    charts.flat_map(chart => chart.trips().filter(trip => trip.all(each => not each.is_private)))
  for trip in written.trips() { expect trips.any(original => retraces(trip, original)) }
}

test "with room for everything, every shared route that goes somewhere is kept" (
  boats: List<Boat>,
) {
  charts = charts_of(boats)
  written = combined_chart(charts, room_of(marks: 1 << 20, routes: 1 << 20, stops: 1 << 20))
    else panic("there's room")
  for trip in charts.flat_map(chart => chart.trips()) {
    if trip.is_empty() or trip.any(each => each.is_private) { continue }
    expect written.trips().any(kept => retraces(kept, trip))
      or written.marks.any(place => retraces([place], trip))
  }
}

test "the chart is the same whatever the private marks are" (
  boats: List<Boat>,
  other: Sighting,
  marks: Capacity,
) {
  charts = charts_of(boats)
  secret = private_mark("Hemmelig", other.kind, other.spot)
  changed = charts.map(chart => Chart {
    marks: chart.marks.map(each => if each.is_private { secret } else { each }) + [secret],
    routes: chart.routes,
  })

  room = room_of(marks: 3 * marks, routes: 3, stops: 9)
  expect combined_chart(changed, room) == combined_chart(charts, room)
}

test "giving every file twice changes nothing" (
  boats: List<Boat>,
  marks: Capacity,
  routes: Capacity,
) {
  charts = charts_of(boats)
  room = room_of(marks: 3 * marks, routes, stops: 9)
  expect combined_chart(charts + charts, room) == combined_chart(charts, room)
}
