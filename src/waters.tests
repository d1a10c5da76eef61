// Compares runs that have an area with a slow, plain model of the rules in README.md and NOTES.md.
import ./area { Bounds }
import ./chart { Mark }
import ./combine { NothingInside, combine }
import ./fit { TooManyHazards }
import ./fleet { Boat, Spot, chart_of, pool_of, shared_sightings }
import ./listing { section }
import ./merge { merge }
import ./plotter { Limits, Room }
import ./report
import ./samples { north }

// The spots are 111.5 m apart. So neighbors can merge, and a hazard is near a leg if it's at most
// four spots past either end.
const units_per_spot = 60
const tolerance = 120_000

type Stops = List<Spot> where it.size <= 5
type MarkLimit = Int where 0 <= it <= 20  // A route needs room for its hazards too.
type Few = Int where 1 <= it <= 4
data Span { south: Spot, width: Few }

fn spot_of(position: Position) -> Int {
  (position.latitude - north(0).latitude) / 500 / units_per_spot
}

fn Span.has(self, each: Mark) -> Bool { 0 <= spot_of(each.position) - @south <= 3 * @width }

fn Span.bounds(self) -> Bounds {
  Bounds {
    south: north(@south * units_per_spot).latitude,
    west: 0,
    north: north((@south + 3 * @width) * units_per_spot).latitude,
    east: north(0).longitude,
  }
}

// The marks that were merged into one place. The first is the one that's written.
data Place { marks: List<Mark>, files: Set<Size> }

fn Place.is_in(self, spans: [Span]) -> Bool {
  @marks.any(each => spans.any(span => span.has(each)))
}

fn Place.is_hazard(self) -> Bool { @marks[0].kind is :wreck | :snag | :rock }

fn Place.is_beside(self, trip: [Place]) -> Bool {
  spots = trip.map(stop => spot_of(stop.marks[0].position))
  here = spot_of(@marks[0].position)
  spots.any(spot => spot <= here + 4) and spots.any(spot => spot >= here - 4)
}

data Model {
  written: List<Place> = [],
  trips: List<List<Place>> = [],
  unwanted: Int = 0,
  brought: List<List<Text>> = [],
  refused: List<Text> = [],
}

fn Model.try_route(
  edit self,
  name: Str,
  trip: [Place],
  places: [Place],
  spans: [Span],
  limits: Limits,
) {
  if not trip.any(stop => stop.is_in(spans)) {
    @unwanted += 1
    return
  }

  if @trips.has(copy trip) { return }
  needed = places.filter(place => trip.has(place) or (place.is_hazard() and place.is_beside(trip)))
  is_full = @trips.size == limits.routes
    or @written.size + needed.count(place => not @written.has(place)) > limits.marks
  if is_full or not (2 <= trip.size <= limits.stops) {
    @refused.push(name)
    return
  }

  for place in trip + needed { _ = @written.push_unique(place) }
  @trips.push(copy trip)
  outside = needed.filter(place => not place.is_in(spans))
  hazards = outside.count(place => place.is_hazard()).with_noun("hazard", "hazards")
  if outside.size > 0 {
    @brought.push([name, "{outside.size.with_noun("mark", "marks")}, including {hazards}"])
  }
}

fn Model.summary(self, places: [Place], spans: [Span]) -> Text {
  outside = places.count(place => not place.is_in(spans) and not @written.has(place))
  boxes = spans.map(span => {
    count = places.count(place => place.is_in([span])).with_noun("place", "places")
    cells: List<Text> = ["{span.bounds().southwest()}", "{span.bounds().northeast()}", count]
    cells
  })

  "Left out {outside.with_noun("place", "places")} and {@unwanted.with_noun("route", "routes")} "
    + "outside the area.\n"
    + section("Area", boxes)
    + section("Brought from outside the area", @brought)
}

test "with an area, the file and the report are what the rules say" (
  boats: List<Boat<(Kind, Spot), Stops>>,
  first: Span,
  second: Span?,
  marks: MarkLimit,
  routes: Few,
) {
  pool = pool_of(List.filled_by(boats.size, file => {
    sightings = shared_sightings(boats[file].sightings)
    chart_of(sightings, boats[file].trips, :distinct(file), units_per_spot)
  }))

  var spans: List<Span> = [first]
  if second is some(span) { spans.push(span) }
  area = spans.map(span => span.bounds())
  limits = Limits { marks, routes, stops: 4 }
  room = Room { holds: limits }

  merged = merge(pool.marks.map(pooled => pooled.mark), 500, tolerance)
  var places = merged.places.map(_ => Place { marks: [], files: Set() })
  for index, pooled in pool.marks {
    places[merged.place_of[index]].marks.push(pooled.mark)
    places[merged.place_of[index]].files.add(pooled.file)
  }

  inside = places.filter(place => place.is_in(spans))
  var model = Model { written: inside.filter(place => place.is_hazard()) }
  if inside.is_empty() {
    expect combine(pool, :old, room, tolerance, area) fails NothingInside {}
    return
  }

  hazards = model.written.size
  if hazards > marks {
    expect combine(pool, :old, room, tolerance, area) fails TooManyHazards {
      hazards,
      spare_that_fits: none,
    }

    return
  }

  for pooled in pool.routes {
    var trip = pooled.route.stops.map(stop => places[merged.place_of[stop]])
    trip.dedup()
    model.try_route(pooled.route.name, trip, places, spans, limits)
  }

  for place in inside.sorted_by(each => (each.marks[0].kind.code, -each.files.size)) {
    if model.written.size < marks { _ = model.written.push_unique(place) }
  }

  combined = combine(pool, :old, room, tolerance, area)
  chart = combined.chart
  expect chart.marks == model.written.map(place => place.marks[0])
  expect chart.routes.map(each => each.stops.map(stop => chart.marks[stop]))
    == model.trips.map(trip => trip.map(place => place.marks[0]))
  expect report.area_summary(pool, combined, area) == model.summary(places, spans)

  // The second word of a row is a name.
  listed = report.left_out(pool, combined, boats.map(_ => copy "boat"), limits)
    .lines()
    .filter(line => line.starts_with("  "))
    .filter_map(line => line.words().get(1).map(word => copy word))
  no_room = inside.filter(place => not model.written.has(place)).flat_map(place => place.marks)
  expect listed.sorted() == (no_room.map(each => each.name) + model.refused).sorted()
}
