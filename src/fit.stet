// Decides what gets the plotter's room: first every hazard, then whole routes, then other places.
import ./chart { Kind, Route }
import ./plotter { Limits }

// A place that wants room. `boats` counts the files that have a mark there.
pub data Candidate { kind: Kind, boats: Size }

pub data TooManyHazards { hazards: Size }

pub type RouteFate =
  | kept
  | same_as(Size)  // This earlier route was kept, and has the same stops.
  | goes_nowhere
  | too_long
  | no_room_for_route
  | no_room_for_marks

// The places that have been given room, in the order that they got it. A place's slot is its
// position in that order.
pub type Selection { pub readonly places: List<Size>, pub readonly slot_of: List<Size?> }
  claim every slot, place in @places { place < @slot_of.size and @slot_of[place] == slot }
  claim every place, found in @slot_of {
    if found is some(slot) { slot < @places.size and @places[slot] == place }
  }

pub fn Selection.has(self, place: Size) -> Bool { @slot_of[place] is not none }

fn Selection.add(edit self, place: Size) {
  if @has(place) { return }
  @slot_of[place] = @places.size
  @places.push(place)
}

pub data Fitted { selection: Selection, route_fates: List<RouteFate> }

// The routes' stops are indexes into `candidates`.
pub fn fit(candidates: [Candidate], routes: [Route], limits: Limits) -> Fitted
    fails TooManyHazards {
  require routes.all(route => route.stops.all(stop => stop < candidates.size))

  claim fails == (candidates.count(each => each.kind.is_hazard) > limits.marks)
  claim if succeeds {
    result.selection.slot_of.size == candidates.size and result.route_fates.size == routes.size
  }

  // Every hazard is kept, and so is every stop of a route that's kept.
  claim if succeeds {
    every place, each in candidates {
      if each.kind.is_hazard { result.selection.has(place) }
    }
  }

  claim if succeeds {
    every index, route in routes {
      if result.route_fates[index] is :kept { is_sailable(route, result.selection, limits) }
    }
  }

  // Any other route is a repeat, or has a true reason to be left out.
  claim if succeeds {
    every index, fate in result.route_fates {
      is_due(
        fate,
        result.route_fates[..index],
        routes,
        candidates.map(each => each.kind.is_hazard),
        limits,
      )
    }
  }

  // It all fits, and a place is left out only if the plotter is full.
  claim if succeeds { result.selection.places.size <= limits.marks }
  claim if succeeds {
    result.route_fates.count(fate => fate is :kept) <= limits.routes
  }

  claim if succeeds and result.selection.places.size < limits.marks {
    every place in 0..candidates.size { result.selection.has(place) }
  }

  var selection = select_hazards(candidates)
  if selection.places.size > limits.marks { fail TooManyHazards { hazards: selection.places.size } }
  route_fates = selection.add_routes(routes, limits)
  selection.fill(by_priority(candidates), limits.marks)
  Fitted { selection, route_fates }
}

pub spec fn is_sailable(route: Route, selection: Selection, limits: Limits) -> Bool {
  2 <= route.stops.size <= limits.stops
    and every stop in route.stops { stop < selection.slot_of.size and selection.has(stop) }
}

// Is this fate true of the route that comes after those with the `earlier` fates? Only hazards and
// earlier routes can take its room. `is_hazard` has an item for each place.
pub spec fn is_due(
  fate: RouteFate,
  earlier: [RouteFate],
  routes: [Route],
  is_hazard: [Bool],
  limits: Limits,
) -> Bool {
  route = routes.get(earlier.size) else return false
  match fate {
    :kept => true
    :same_as(other) =>
      other < earlier.size and earlier[other] is :kept and routes[other].stops == route.stops
    :goes_nowhere => route.stops.size < 2
    :too_long => route.stops.size > limits.stops
    :no_room_for_route => earlier.count(each => each is :kept) >= limits.routes
    :no_room_for_marks => range_list(0, is_hazard.size).count(
      place => is_hazard.get(place) == true
        or is_on_kept_route(place, earlier, routes)
        or is_on(place, route.stops)
    ) > limits.marks
  }
}

pub spec fn is_on_kept_route(place: Int, fates: [RouteFate], routes: [Route]) -> Bool {
  any index, fate in fates {
    fate is :kept and index < routes.size and is_on(place, routes[index].stops)
  }
}

pub spec fn is_on(place: Int, stops: [Size]) -> Bool {
  any stop in stops { stop == place }
}

spec fn keeps_all(later: Selection, earlier: Selection) -> Bool {
  later.slot_of.size == earlier.slot_of.size and every place in 0..earlier.slot_of.size {
    if earlier.has(place) { later.has(place) }
  }
}

fn select_hazards(candidates: [Candidate]) -> Selection {
  claim result.slot_of.size == candidates.size
  claim result.places.size == candidates.count(each => each.kind.is_hazard)
  claim every place, each in candidates { result.has(place) == each.kind.is_hazard }

  var selection = Selection { places: [], slot_of: List.filled(candidates.size, none) }
  for place, each in candidates {
    if each.kind.is_hazard { selection.add(place) }
  }

  selection
}

// Routes are tried in order. One that doesn't fit doesn't stop a later one that does.
fn Selection.add_routes(edit self, routes: [Route], limits: Limits) -> List<RouteFate> {
  claim keeps_all(self, old self)
  claim if old @places.size <= limits.marks { @places.size <= limits.marks }
  claim result.size == routes.size and result.count(fate => fate is :kept) <= limits.routes
  claim every index, route in routes {
    if result[index] is :kept { is_sailable(route, self, limits) }
  }

  claim every index, fate in result {
    is_due(fate, result[..index], routes, (old @slot_of).map(slot => slot is not none), limits)
  }

  spec is_hazard = @slot_of.map(slot => slot is not none)
  var fates = List<RouteFate>(), kept = Map<List<Size>, Size>()
  for index, route in routes {
    invariant fates.size == index and @slot_of.size == is_hazard.size
    invariant kept.size == fates.count(fate => fate is :kept)
    invariant every stops, at in kept {
      at < index and fates[at] is :kept and routes[at].stops == stops
    }

    invariant every place in 0..@slot_of.size {
      if @has(place) {
        is_hazard.get(place) == true or is_on_kept_route(place, fates, routes)
      }
    }

    invariant every at, fate in fates { is_due(fate, fates[..at], routes, is_hazard, limits) }

    if route.stops.size < 2 {
      fates.push(:goes_nowhere)
    } else if kept.get(route.stops) is some(earlier) {
      fates.push(:same_as(earlier))
    } else if route.stops.size > limits.stops {
      fates.push(:too_long)
    } else if kept.size >= limits.routes {
      fates.push(:no_room_for_route)
    } else if @add_all(route.stops, limits.marks) {
      kept[route.stops] = index
      fates.push(:kept)
    } else {
      proof count_at_most(
        range_list(0, is_hazard.size),
        place => is_on(place, @places) or is_on(place, route.stops),
        place => is_hazard.get(place) == true
          or is_on_kept_route(place, fates, routes)
          or is_on(place, route.stops),
      )
      fates.push(:no_room_for_marks)
    }
  }

  fates
}

// Adds all of the places, or else returns false and adds none of them.
fn Selection.add_all(edit self, places: [Size], room: Size) -> Bool {
  claim keeps_all(self, old self)
  claim if result {
    @places.size <= room and every place in places { place < @slot_of.size and @has(place) }
  } else {
    self == old self
      and range_list(0, @slot_of.size).count(place => is_on(place, @places) or is_on(place, places))
        > room
  }

  claim every place in 0..@slot_of.size {
    if @has(place) { (old self).has(place) or is_on(place, places) }
  }

  missing = Set.of(places.filter(place => not @has(place))).keys()
  if @places.size + missing.size > room {
    proof distinct_places_are_counted(
      @places + missing,
      @slot_of.size,
      place => is_on(place, @places) or is_on(place, places),
    )
    return false
  }

  spec before = self
  for done, place in missing {
    invariant every added in missing[..done] { added < @slot_of.size and @has(added) }

    @add(place)
  }

  prove every place in places { before.has(place) or missing.has(place) }
  true
}

// Adds places in the given order for as long as there's room.
fn Selection.fill(edit self, order: [Size], room: Size) {
  claim keeps_all(self, old self)
  claim if old @places.size <= room { @places.size <= room }
  claim if @places.size < room {
    every place in order { place < @slot_of.size and @has(place) }
  }

  for place in order {
    if @places.size < room { @add(place) }
  }
}

// Orders places by kind, then by how many boats have them, and then as they came.
fn by_priority(candidates: [Candidate]) -> List<Size> {
  claim every place in 0..candidates.size { result.has(place) }

  List
    .filled_by(candidates.size, place => Size(place))
    .sorted_by(place => (Int(candidates[place].kind), -candidates[place].boats))
}

proof fn count_at_most(places: [Int], narrow: fn(Int) -> Bool, wide: fn(Int) -> Bool) {
  require every place in places {
    if narrow(place) { wide(place) }
  }

  claim places.count(narrow) <= places.count(wide)
}

proof fn distinct_places_are_counted(places: [Size], total: Int, is_counted: fn(Int) -> Bool) {
  require places.all_distinct(place => Int(place))
  require every place in places { place < total and is_counted(place) }
  claim places.size <= range_list(0, total).count(is_counted)

  prove every place in places { range_list(0, total)[place] == place }

  pigeonhole(places, place => Int(place), range_list(0, total).filter(is_counted))
}
