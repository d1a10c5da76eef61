// Generated boats in a small, crowded world, where marks often merge and the plotter is often full.
import ./chart { Chart, Kind, Mark }
import ./pool { Pool }
import ./position { distance }
import ./samples { mark, route }

// All marks are on one meridian, at these spots.
pub type Spot = Int where 0 <= it <= 40

// How many marks, routes or stops a tiny plotter holds.
pub type Capacity = Int where 0 <= it <= 8

pub data Sighting { kind: Kind, spot: Spot, is_private: Bool }

// A test that needs another mix of marks, or shorter routes, draws its own types for them.
pub data Boat<Seen = Sighting, Trip = List<Spot>> { sightings: List<Seen>, trips: List<Trip> }

pub fn shared_sightings(seen: [(Kind, Spot)]) -> List<Sighting> {
  seen.map(((kind, spot)) => Sighting { kind, spot, is_private: false })
}

pub type Naming =
  | alike                // Every name clashes.
  | by_spot              // Only some marks' names clash.
  | distinct(file: Int)  // A name fits the plotter, and tells which mark or route it is.

// A trip's stops wrap round to the marks that there are. A unit is 1.859 m.
pub fn chart_of(
  sightings: [Sighting],
  trips: [List<Spot>],
  naming: Naming,
  units_per_spot: Int = 1,
) -> Chart {
  marks = List.filled_by(sightings.size, at => {
    Sighting { kind, spot, is_private } = sightings[at]
    name: Text = match naming {
      :alike => "Plass"
      :by_spot => "Plass {spot}"
      :distinct(file) => "M{file}-{at}"
    }

    Mark { ..mark(name, kind, spot * units_per_spot), is_private }
  })

  if marks.is_empty() { return Chart { marks, routes: [] } }
  routes = List.filled_by(trips.size, at => {
    name: Text = if naming is :distinct(file) { "R{file}-{at}" } else { "Tur" }
    route(name, trips[at].map(stop => Size(stop % marks.size)))
  })

  Chart { marks, routes }
}

pub fn pool_of(charts: [Chart]) -> Pool {
  var pool = Pool.new()
  for chart in charts { pool.add(chart) }
  pool
}

// In millimeters. It reaches five spots, when they're one unit apart.
pub const tolerance = 10_000

pub fn is_close(a: Mark, b: Mark) -> Bool {
  a.kind == b.kind and distance(a.position, b.position) <= tolerance
}
