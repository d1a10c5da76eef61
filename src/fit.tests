import ./chart { Kind }
import ./samples { north, room_of, route }

fn candidate(kind: Kind, boats: Size) -> Candidate {
  Candidate { kind, position: north(0), boats, is_inside: true }
}

fn waters_of(kinds: [Kind]) -> Waters {
  Waters(kinds.map(kind => candidate(kind, 1)), has_area: false)
}

fn room_for(marks: Size) -> Room { room_of(marks, routes: 2, stops: 4) }

test "hazards get room first, then routes, then the rest" {
  waters = waters_of([:approach, :turn, :wreck, :ground, :snag, :rock])
  routes = [route("a", [1, 3])]
  expect fit(waters, routes, room_for(6)).selection.places == [2, 4, 5, 1, 3, 0]
  expect fit(waters, routes, room_for(5)).selection.places == [2, 4, 5, 1, 3]
  expect fit(waters, routes, room_for(4)).selection.places == [2, 4, 5, 0]
  expect fit(waters, routes, room_for(3)).selection.places == [2, 4, 5]
  expect fit(waters, routes, room_for(2)) fails TooManyHazards { hazards: 3, spare_that_fits: none }
}

test "spare slots take room from the marks, and a refusal says how many could be spared" {
  waters = waters_of([:approach, :wreck, :rock])
  holds = room_for(5).holds
  expect fit(waters, [], Room { holds, spare: 2 }).selection.places == [1, 2, 0]
  expect fit(waters, [], Room { holds, spare: 3 }).selection.places == [1, 2]
  expect fit(waters, [], Room { holds, spare: each(4, 5) }) fails TooManyHazards {
    hazards: 2,
    spare_that_fits: 3,
  }
}

test "other places go by kind, then by the number of boats, then by order" {
  candidates: List<Candidate> = [
    candidate(:turn, 9),
    candidate(:ground, 1),
    candidate(:ground, 2),
    candidate(:ground, 1),
    candidate(:anchorage, 1),
    candidate(:approach, 1),
  ]
  expect fit(Waters(candidates, has_area: false), [], room_for(6)).selection.places
    == [5, 4, 2, 1, 3, 0]
}

test "each route's fate" {
  routes = [
    route("one stop", [0]),
    route("five stops", [0, 1, 0, 1, 0]),
    route("four places", [0, 1, 2, 3]),
    route("four stops at three places", [0, 1, 2, 0]),
    route("the same again", [0, 1, 2, 0]),
    route("backwards", [0, 2, 1, 0]),
    route("a third", [0, 1]),
    route("the same when full", [0, 2, 1, 0]),
  ]
  fitted = fit(waters_of([:turn, :turn, :turn, :turn]), routes, room_for(3))
  expect fitted.route_fates == [
    :goes_nowhere,
    :too_long,
    :no_room_for_marks,
    :kept,
    :same_as(3),
    :kept,
    :no_room_for_route,
    :same_as(5),
  ]
  expect fitted.selection.places == [0, 1, 2]
}

test "nothing fits in no room" {
  expect fit(waters_of([]), [], room_for(0)).selection.places.is_empty()
}

// These places are on one meridian, where 500 m is 269 units. The area ends at unit 0.
fn coast(places: [(Kind, Int)]) -> Waters {
  candidates = places.map(((kind, units)) => Candidate {
    kind,
    position: north(units),
    boats: 1,
    is_inside: units <= 0,
  })

  Waters(candidates, has_area: true)
}

test "a wanted route brings its stops and then its hazards in the order given, or nothing" {
  waters = coast([
    (:rock, 2200),
    (:turn, 2000),
    (:wreck, 500),
    (:approach, 0),
    (:snag, -900),
    (:ground, 600),
    (:rock, 2300),
    (:ground, -50),
    (:snag, 1000),
  ])
  routes = [route("out", [3, 8, 1])]
  expect fit(waters, routes, room_for(9)).selection.places == [4, 3, 8, 1, 0, 2, 7]
  expect fit(waters, routes, room_for(6)).selection.places == [4, 3, 8, 1, 0, 2]
  expect fit(waters, routes, room_for(5)).selection.places == [4, 3, 7]
  expect fit(waters, routes, room_for(5)).route_fates == [:no_room_for_marks]
  expect fit(waters, routes, room_for(0)) fails TooManyHazards { hazards: 1, spare_that_fits: none }
}

test "a route with no place inside isn't wanted, whatever else is wrong with it" {
  routes = [
    route("none", []),
    route("one", [1]),
    route("long", [1, 2, 1, 2, 1]),
    route("two", [1, 2]),
  ]
  fitted = fit(coast([(:turn, 0), (:turn, 10), (:rock, 20)]), routes, room_for(9))
  expect fitted.route_fates == [:outside, :outside, :outside, :outside]
  expect fitted.selection.places == [0]
}

test "with no area, a route with no stops is still left out for going nowhere" {
  expect fit(waters_of([:turn]), [route("none", [])], room_for(9)).route_fates == [:goes_nowhere]
}

test "routes that don't fit don't stop a later one that does, however many they are" {
  waters = coast([(:turn, 0), (:turn, 1000), (:rock, 500), (:turn, 100), (:turn, 2000)])
  count = each(1, 2, 3000)
  routes = List.filled(count, route("far", [0, 1]))
    + [route("outside", [1, 4]), route("near", [0, 3]), route("far", [1, 0]), route("back", [3, 0])]
  fates = fit(waters, routes, room_for(2)).route_fates
  expect fates[..count].all(fate => fate is :no_room_for_marks)
  expect fates[count..] == [:outside, :kept, :no_room_for_marks, :kept]
}
