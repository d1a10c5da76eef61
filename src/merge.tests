import ./position { Latitude, Longitude }
import ./samples { mark, north }

const old_unit = 500

fn places_of(marks: [Mark], meters: Size) -> List<Size> {
  merge(marks, old_unit, meters * 1000).place_of
}

fn wrecks(units: [Int]) -> List<Mark> { units.map(each => mark("", :wreck, each)) }

test "only marks of the same kind merge" {
  expect places_of([mark("a", :wreck, 0), mark("b", :snag, 0), mark("c", :wreck, 5)], 10)
    == [0, 1, 0]
}

test "a chain of close marks doesn't collapse into one" {
  expect places_of(wrecks([0, 4, 8, 12, 16]), 10) == [0, 0, 1, 1, 2]
}

test "a mark joins the nearest place, and the earlier one in a tie" {
  expect places_of(wrecks([0, 8, 5, 3]), 10) == [0, 1, 1, 0]
  expect places_of(wrecks([8, 0, 4]), 10) == [0, 1, 0]
  expect places_of(wrecks([0, 8, 4]), 10) == [0, 1, 0]
}

test "a copy of a mark goes where the original went, though a nearer place has started" {
  expect places_of(wrecks([0, 5, 8, 5, 6]), 10) == [0, 0, 1, 0, 1]
}

test "a mark merges at exactly the tolerance, and not a millimeter beyond" {
  gap = distance(north(0), north(5))
  expect merge(wrecks([0, 5]), old_unit, gap).place_of == [0, 0]
  expect merge(wrecks([0, 5]), old_unit, gap - 1).place_of == [0, 1]
  expect places_of(wrecks([0, 0, 1]), 0) == [0, 0, 1]
}

fn wreck_at_ticks(ticks: Int) -> Mark {
  Mark {
    name: "",
    kind: :wreck,
    position: Position { ..north(0), latitude: north(0).latitude + ticks },
  }
}

test "rounding to the plotter's units counts against the tolerance" {
  // These are 9.7 m apart, but the first is rounded 0.9 m away from the second.
  expect places_of([wreck_at_ticks(240), wreck_at_ticks(2840)], 10) == [0, 1]
  expect merge([wreck_at_ticks(0), wreck_at_ticks(240)], old_unit, 500) fails TooCoarse {
    mark: 1,
    shift: 893,
  }
}

// Compares each mark with every place, with no grid.
fn plain_merge(marks: [Mark], tolerance: Size) -> List<Size> {
  var places = List<Mark>(), place_of = List<Size>()
  for index, each in marks {
    original = marks[..index].find_where(
      other => other.kind == each.kind and other.position == each.position
    )
    if original is some(at) {
      place_of.push(place_of[at])
      continue
    }

    var best = places.size, best_gap = tolerance + 1
    for at, place in places {
      gap = distance(each.position, place.position)
      if place.kind == each.kind and gap < best_gap { (best, best_gap) = (at, gap) }
    }

    if best == places.size {
      places.push(Mark { ..each, position: each.position.rounded(old_unit) })
    }

    place_of.push(best)
  }

  place_of
}

test "the grid finds what a plain search finds, anywhere on Earth" (
  center: Position,
  offsets: List<(i8, i8, Bool)>,
  extra_meters: u8,
) {
  marks = offsets.map(((up, across, is_wreck)) => {
    half_turn = 180 * 30_000_000
    latitude = (center.latitude + Int(up) * 211).clamp(-half_turn / 2, half_turn / 2)
    longitude =
      (center.longitude + Int(across) * 211 + half_turn).floor_mod(2 * half_turn) - half_turn
    Mark {
      name: "",
      kind: if is_wreck { :wreck } else { :snag },
      position: Position { latitude, longitude },
    }
  })

  meters = 2 + Int(extra_meters)
  expect places_of(marks, meters) == plain_merge(marks, meters * 1000)
}
