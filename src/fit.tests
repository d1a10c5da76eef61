import ./samples { route }

fn candidates_of(kinds: [Kind]) -> List<Candidate> {
  kinds.map(kind => Candidate { kind, boats: 1 })
}

fn room_for(marks: Size) -> Limits { Limits { marks, routes: 2, stops: 4 } }

test "hazards get room first, then routes, then the rest" {
  candidates = candidates_of([:approach, :turn, :wreck, :ground, :snag, :rock])
  routes = [route("a", [1, 3])]
  expect fit(candidates, routes, room_for(6)).selection.places == [2, 4, 5, 1, 3, 0]
  expect fit(candidates, routes, room_for(5)).selection.places == [2, 4, 5, 1, 3]
  expect fit(candidates, routes, room_for(4)).selection.places == [2, 4, 5, 0]
  expect fit(candidates, routes, room_for(3)).selection.places == [2, 4, 5]
  expect fit(candidates, routes, room_for(2)) fails TooManyHazards { hazards: 3 }
}

test "other places go by kind, then by the number of boats, then by order" {
  candidates = [
    Candidate { kind: :turn, boats: 9 },
    Candidate { kind: :ground, boats: 1 },
    Candidate { kind: :ground, boats: 2 },
    Candidate { kind: :ground, boats: 1 },
    Candidate { kind: :anchorage, boats: 1 },
    Candidate { kind: :approach, boats: 1 },
  ]
  expect fit(candidates, [], room_for(6)).selection.places == [5, 4, 2, 1, 3, 0]
}

test "each route's fate" {
  routes = [
    route("one stop", [0]),
    route("five stops", [0, 1, 0, 1, 0]),
    route("four places", [0, 1, 2, 3]),
    route("four stops at three places", [0, 1, 2, 0]),
    route("the same again", [0, 1, 2, 0]),
    route("backwards", [0, 2, 1, 0]),
    route("a third", [0, 1]),
    route("the same when full", [0, 2, 1, 0]),
  ]
  fitted = fit(candidates_of([:turn, :turn, :turn, :turn]), routes, room_for(3))
  expect fitted.route_fates == [
    :goes_nowhere,
    :too_long,
    :no_room_for_marks,
    :kept,
    :same_as(3),
    :kept,
    :no_room_for_route,
    :same_as(5),
  ]
  expect fitted.selection.places == [0, 1, 2]
}

test "nothing fits in no room" { expect fit([], [], room_for(0)).selection.places.is_empty() }
