// Decides what gets the plotter's room: first every hazard inside the area, then the wanted routes
// with all that they need, and then the other places inside.
import parallel
import ./chart { Route }
import ./plotter { Limits, Room }
import ./waters { Candidate, Waters, is_among }

// `spare_that_fits` is the largest --spare that would leave room for the hazards. It's none if the
// plotter can't hold them at all.
pub data TooManyHazards { hazards: Size, spare_that_fits: Size? }

pub type RouteFate =
  | kept
  | same_as(Size)  // This earlier route was kept, and has the same stops.
  | outside
  | goes_nowhere
  | too_long
  | no_room_for_route
  | no_room_for_marks

// The places that have been given room, in the order that they got it. A place's slot is its
// position in that order.
pub type Selection { pub readonly places: List<Size>, pub readonly slot_of: List<Size?> }
  claim every slot, place in @places { place < @slot_of.size and @slot_of[place] == slot }
  claim every place, found in @slot_of {
    if found is some(slot) { slot < @places.size and @places[slot] == place }
  }

pub fn Selection.has(self, place: Size) -> Bool { @slot_of[place] is not none }

fn Selection.add(edit self, place: Size) {
  if @has(place) { return }
  @slot_of[place] = @places.size
  @places.push(place)
}

pub data Fitted { selection: Selection, route_fates: List<RouteFate> }

// The routes' stops are indexes into the waters' places.
pub fn fit(waters: Waters, routes: [Route], room: Room) -> Fitted fails TooManyHazards {
  require routes.all(route => route.stops.all(stop => stop < waters.places.size))

  claim fails == (waters.places.count(each => each.is_hazard_inside()) > room.for_marks())
  claim if succeeds {
    result.selection.slot_of.size == waters.places.size and result.route_fates.size == routes.size
  }

  // Every hazard inside is kept, and so is all that a kept route needs.
  claim if succeeds {
    every place, each in waters.places {
      if each.is_hazard_inside() { result.selection.has(place) }
    }
  }

  claim if succeeds {
    every index, route in routes {
      if result.route_fates[index] is :kept { is_sailable(route, result.selection, waters, room) }
    }
  }

  // Any other route is a repeat, or has a true reason to be left out.
  claim if succeeds {
    every index, fate in result.route_fates {
      is_due(fate, result.route_fates[..index], routes, waters, room)
    }
  }

  // Nothing else from outside is kept.
  claim if succeeds {
    every place, each in waters.places {
      if result.selection.has(place) {
        each.is_inside or kept_route_needs(place, result.route_fates, routes, waters)
      }
    }
  }

  // It all fits, and a place inside is left out only if the plotter is full.
  claim if succeeds { result.selection.places.size <= room.for_marks() }
  claim if succeeds {
    result.route_fates.count(fate => fate is :kept) <= room.holds.routes
  }

  claim if succeeds and result.selection.places.size < room.for_marks() {
    every place, each in waters.places {
      if each.is_inside { result.selection.has(place) }
    }
  }

  var selection = select_hazards(waters.places)
  hazards = selection.places.size
  if hazards > room.for_marks() {
    fail TooManyHazards { hazards, spare_that_fits: Size.of(room.holds.marks - hazards) }
  }

  route_fates = selection.add_routes(routes, waters, room)
  selection.fill(by_priority(waters.places), room)
  Fitted { selection, route_fates }
}

pub spec fn is_sailable(route: Route, selection: Selection, waters: Waters, room: Room) -> Bool {
  2 <= route.stops.size <= room.holds.stops and has_all_for(route.stops, selection, waters)
}

// The selection has each stop, and each hazard that's found near a leg.
pub spec fn has_all_for(stops: [Size], selection: Selection, waters: Waters) -> Bool {
  (every stop in stops { stop < selection.slot_of.size and selection.has(stop) })
    and every leg in 1..stops.size {
      every hazard in waters.hazards_near(stops[leg - 1], stops[leg]) {
        hazard < selection.slot_of.size and selection.has(hazard)
      }
    }
}

// Is this fate true of the route that comes after those with the `earlier` fates? Only hazards
// inside and earlier routes can take its room.
pub spec fn is_due(
  fate: RouteFate,
  earlier: [RouteFate],
  routes: [Route],
  waters: Waters,
  room: Room,
) -> Bool {
  route = routes.get(earlier.size) else return false
  if not waters.wants(route.stops) { return fate is :outside }
  match fate {
    :kept => true
    :same_as(other) =>
      other < earlier.size and earlier[other] is :kept and routes[other].stops == route.stops
    :outside => false
    :goes_nowhere => route.stops.size < 2
    :too_long => route.stops.size > room.holds.stops
    :no_room_for_route => earlier.count(each => each is :kept) >= room.holds.routes
    :no_room_for_marks => range_list(0, waters.places.size).count(
      place => is_taken(place, earlier, routes, waters) or waters.needs(route.stops, place)
    ) > room.for_marks()
  }
}

pub spec fn is_taken(place: Int, fates: [RouteFate], routes: [Route], waters: Waters) -> Bool {
  (waters.places.get(place) is some(each) and each.is_hazard_inside())
    or kept_route_needs(place, fates, routes, waters)
}

pub spec fn kept_route_needs(
  place: Int,
  fates: [RouteFate],
  routes: [Route],
  waters: Waters,
) -> Bool {
  any index, fate in fates {
    fate is :kept and index < routes.size and waters.needs(routes[index].stops, place)
  }
}

spec fn keeps_all(later: Selection, earlier: Selection) -> Bool {
  later.slot_of.size == earlier.slot_of.size and every place in 0..earlier.slot_of.size {
    if earlier.has(place) { later.has(place) }
  }
}

fn select_hazards(candidates: [Candidate]) -> Selection {
  claim result.slot_of.size == candidates.size
  claim result.places.size == candidates.count(each => each.is_hazard_inside())
  claim every place, each in candidates { result.has(place) == each.is_hazard_inside() }

  var selection = Selection { places: [], slot_of: List.filled(candidates.size, none) }
  for place, each in candidates {
    if each.is_hazard_inside() { selection.add(place) }
  }

  selection
}

// Maps the stops of each route that's been kept to its index.
type KeptRoutes = Map<List<Size>, Size>

// Routes are tried in order. One that doesn't fit doesn't stop a later one that does.
fn Selection.add_routes(edit self, routes: [Route], waters: Waters, room: Room) -> List<RouteFate> {
  proved require @slot_of.size == waters.places.size
  proved require every place, each in waters.places { @has(place) == each.is_hazard_inside() }
  claim keeps_all(self, old self)
  claim if old @places.size <= room.for_marks() { @places.size <= room.for_marks() }
  claim result.size == routes.size and result.count(fate => fate is :kept) <= room.holds.routes
  claim every index, route in routes {
    if result[index] is :kept { is_sailable(route, self, waters, room) }
  }

  claim every index, fate in result { is_due(fate, result[..index], routes, waters, room) }
  claim every place in 0..@slot_of.size {
    if @has(place) { is_taken(place, result, routes, waters) }
  }

  var fates = List<RouteFate>(), kept = KeptRoutes()
  while fates.size < routes.size {
    invariant fates.size <= routes.size and has_only_taken(self, fates, routes, waters)
    invariant kept.size == fates.count(fate => fate is :kept)
    invariant every stops, at in kept {
      at < fates.size and fates[at] is :kept and routes[at].stops == stops
    }

    invariant every at, fate in fates { is_due(fate, fates[..at], routes, waters, room) }

    stops = routes[fates.size].stops
    if fate_without_search(stops, kept, waters, room.holds) is some(fate) {
      fates.push(fate)
    } else if @add_route(stops, waters, room) {
      kept[stops] = fates.size
      fates.push(:kept)
    } else {
      proof no_room_is_due(stops, self, fates, routes, waters, room)
      fates.push(:no_room_for_marks)
      @skip_to_next_that_fits(edit fates, routes, kept, waters, room)
    }
  }

  fates
}

// Returns a route's fate, or none if that depends on whether there's room for its marks.
fn fate_without_search(
  stops: [Size],
  kept: KeptRoutes,
  waters: Waters,
  holds: Limits,
) -> RouteFate? {
  if not waters.wants(stops) { return :outside }
  if stops.size < 2 { return :goes_nowhere }
  if kept.get(stops) is some(earlier) { return :same_as(earlier) }
  if stops.size > holds.stops { return :too_long }
  if kept.size >= holds.routes { return :no_room_for_route }
  none
}

// This is only a shortcut, and gives the fates that `add_routes` would. Once one route has found no
// room, thousands more may not, each after a long search. They change nothing, so all cores can
// look for the next one that fits.
fn Selection.skip_to_next_that_fits(
  self,
  edit fates: List<RouteFate>,
  routes: [Route],
  kept: KeptRoutes,
  waters: Waters,
  room: Room,
) {
  rest = routes[fates.size..]
  next = parallel.find_where(rest, route => {
    fate_without_search(route.stops, kept, waters, room.holds) is none
      and not @has_no_room_for(route.stops, waters, room)
  })

  for route in rest[..next else rest.size] {
    proof no_room_is_due(route.stops, self, fates, routes, waters, room)
    fates.push(fate_without_search(route.stops, kept, waters, room.holds) else :no_room_for_marks)
  }
}

// This is the negative, since a proof learns nothing from a call that's false inside a search.
fn Selection.has_no_room_for(self, stops: [Size], waters: Waters, room: Room) -> Bool {
  claim if result { lacks_room(self, stops, waters, room) }

  @missing_for(stops, waters, room) is none
}

// The selection has only the hazards inside, and what the routes that these fates keep need.
spec fn has_only_taken(
  selection: Selection,
  fates: [RouteFate],
  routes: [Route],
  waters: Waters,
) -> Bool {
  selection.slot_of.size == waters.places.size and every place in 0..selection.slot_of.size {
    if selection.has(place) { is_taken(place, fates, routes, waters) }
  }
}

spec fn lacks_room(selection: Selection, stops: [Size], waters: Waters, room: Room) -> Bool {
  range_list(0, selection.slot_of.size)
      .count(place => is_among(place, selection.places) or waters.needs(stops, place))
    > room.for_marks()
}

// Adds all that a route needs, or else returns false and adds none of it.
fn Selection.add_route(edit self, stops: [Size], waters: Waters, room: Room) -> Bool {
  claim keeps_all(self, old self)
  claim if result {
    @places.size <= room.for_marks() and has_all_for(stops, self, waters)
  } else {
    self == old self and lacks_room(self, stops, waters, room)
  }

  claim every place in 0..@slot_of.size {
    if @has(place) { (old self).has(place) or waters.needs(stops, place) }
  }

  missing = @missing_for(stops, waters, room) else return false
  for done, place in missing {
    invariant every added in missing[..done] { added < @slot_of.size and @has(added) }

    @add(place)
  }

  true
}

// Returns the places that a route needs and the selection lacks: its stops, and then its hazards in
// the order given. Returns none as soon as they're too many for the room.
fn Selection.missing_for(self, stops: [Size], waters: Waters, room: Room) -> List<Size>? {
  claim if result is some(found) {
    @places.size + found.size <= room.for_marks()
      and (every place in found { waters.needs(stops, place) })
      and (every stop in stops { is_among(stop, @places) or found.has(stop) })
      and every leg in 1..stops.size {
        every hazard in waters.hazards_near(stops[leg - 1], stops[leg]) {
          is_among(hazard, @places) or found.has(hazard)
        }
      }
  } else {
    lacks_room(self, stops, waters, room)
  }

  // A Set keeps the order in which its items were added, so the stops stay first, in their order.
  var missing = Set.of(stops.filter(place => not @has(place)))
  stop_count = missing.size
  for leg in 1..stops.size {
    invariant every place in missing {
      place < @slot_of.size and not @has(place) and waters.needs(stops, place)
    }

    invariant every stop in stops { is_among(stop, @places) or missing.has(stop) }
    invariant every done in 1..leg {
      every hazard in waters.hazards_near(stops[done - 1], stops[done]) {
        is_among(hazard, @places) or missing.has(hazard)
      }
    }

    if @places.size + missing.size > room.for_marks() { break }
    missing.extend(waters.hazards_near(stops[leg - 1], stops[leg]).filter(place => not @has(place)))
  }

  places = missing.keys()
  if @places.size + places.size > room.for_marks() {
    proof distinct_places_are_counted(
      @places + places,
      @slot_of.size,
      place => is_among(place, @places) or waters.needs(stops, place),
    )
    return none
  }

  ordered = places[..stop_count] + places[stop_count..].sorted()
  prove every place in places { ordered.has(place) }
  ordered
}

// Adds places in the given order for as long as there's room.
fn Selection.fill(edit self, order: [Size], room: Room) {
  claim keeps_all(self, old self)
  claim if old @places.size <= room.for_marks() { @places.size <= room.for_marks() }
  claim if @places.size < room.for_marks() {
    every place in order { place < @slot_of.size and @has(place) }
  }

  claim every place in 0..@slot_of.size {
    if @has(place) { (old self).has(place) or is_among(place, order) }
  }

  for place in order {
    if @places.size < room.for_marks() { @add(place) }
  }
}

// Orders the places inside by kind, then by how many boats have them, and then as they came.
fn by_priority(candidates: [Candidate]) -> List<Size> {
  claim every place, each in candidates { result.has(place) == each.is_inside }

  List
    .filled_by(candidates.size, place => Size(place))
    .filter(place => candidates[place].is_inside)
    .sorted_by(place => (Int(candidates[place].kind), -candidates[place].boats))
}

// If all that the selection has is taken, a route that it lacks room for has a true reason.
proof fn no_room_is_due(
  stops: [Size],
  selection: Selection,
  fates: [RouteFate],
  routes: [Route],
  waters: Waters,
  room: Room,
) {
  require fates.size < routes.size and routes[fates.size].stops == stops

  spec is_short = has_only_taken(selection, fates, routes, waters)
    and waters.wants(stops)
    and lacks_room(selection, stops, waters, room)
  claim if is_short { is_due(:no_room_for_marks, fates, routes, waters, room) }

  if is_short {
    count_at_most(
      range_list(0, waters.places.size),
      place => is_among(place, selection.places) or waters.needs(stops, place),
      place => is_taken(place, fates, routes, waters) or waters.needs(stops, place),
    )
  }
}

proof fn count_at_most(places: [Int], narrow: fn(Int) -> Bool, wide: fn(Int) -> Bool) {
  require every place in places {
    if narrow(place) { wide(place) }
  }

  claim places.count(narrow) <= places.count(wide)
}

proof fn distinct_places_are_counted(places: [Size], total: Int, is_counted: fn(Int) -> Bool) {
  require places.all_distinct(place => Int(place))
  require every place in places { place < total and is_counted(place) }
  claim places.size <= range_list(0, total).count(is_counted)

  prove every place in places { range_list(0, total)[place] == place }

  pigeonhole(places, place => Int(place), range_list(0, total).filter(is_counted))
}
