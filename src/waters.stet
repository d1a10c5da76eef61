// The merged places as the chosen area divides them, and what a route needs from outside it.
import ./chart { Kind }
import ./lookout { Lookout }
import ./position { Position }

// A place that may want room. `position` is as it would be written, and `boats` counts the files
// that have a mark there.
pub data Candidate { kind: Kind, position: Position, boats: Size, is_inside: Bool }

pub fn Candidate.is_hazard_inside(self) -> Bool { @kind.is_hazard and @is_inside }

// Stops are indexes into `places`. The lookout has the positions of `outside_hazards`, in order.
pub type Waters {
  pub readonly places: List<Candidate>,
  pub readonly has_area: Bool,
  outside_hazards: List<Size>,
  lookout: Lookout,
}
  claim every place in @outside_hazards {
    place < @places.size and @places[place].kind.is_hazard and not @places[place].is_inside
  }

pub fn Waters.new(take places: List<Candidate>, has_area: Bool) -> Waters {
  claim result.places == places and result.has_area == has_area

  var outside_hazards = List<Size>()
  for place, each in places {
    if each.kind.is_hazard and not each.is_inside { outside_hazards.push(place) }
  }

  lookout = Lookout(outside_hazards.map(place => places[place].position))
  Waters { places, has_area, outside_hazards, lookout }
}

// With no area, even a route with no stops is wanted.
pub fn Waters.wants(self, stops: [Size]) -> Bool {
  not @has_area or stops.any(stop => @places.get(stop)?.is_inside == true)
}

// Returns the hazards outside the area that are within 500 m of a leg, perhaps with repeats.
pub fn Waters.hazards_near(self, from: Size, to: Size) -> List<Size> {
  claim every place in result {
    place < @places.size and @places[place].kind.is_hazard and not @places[place].is_inside
  }

  @lookout.near(@places[from].position, @places[to].position).map(at => @outside_hazards[at])
}

// Returns the places outside the area that a route needs.
pub fn Waters.brought_by(self, stops: [Size]) -> Set<Size> {
  var brought = Set.of(stops.filter(stop => not @places[stop].is_inside))
  for leg in 1..stops.size { brought.extend(@hazards_near(stops[leg - 1], stops[leg])) }
  brought
}

// A route needs its stops, and the hazards that are found near its legs.
pub spec fn Waters.needs(self, stops: [Size], place: Int) -> Bool {
  is_among(place, stops)
    or any leg in 1..stops.size { is_among(place, @hazards_near(stops[leg - 1], stops[leg])) }
}

pub spec fn is_among(place: Int, places: [Size]) -> Bool {
  any each in places { each == place }
}
