// Decides which marks are the same place.
//
// The first mark of a place fixes its position, which never changes afterwards. Every later mark is
// measured against that position and not against the other marks, so merges can't form a chain.
import ./chart { Kind, Mark }
import ./position { Millimeters, Position, Unit, distance }

// `position` is where the plotter will store it, and `first` is the index of the mark that gave it.
pub data Place { kind: Kind, position: Position, first: Size }

// `place_of` has an index into `places` for each mark.
pub data Merged { places: List<Place>, place_of: List<Size> }

// The plotter's units are too coarse to store this mark within the tolerance.
pub data TooCoarse { mark: Size, shift: Millimeters }

pub fn Place.can_stand_for(self, mark: Mark, tolerance: Millimeters) -> Bool {
  @kind == mark.kind and distance(mark.position, @position) <= tolerance
}

// Each mark joins the nearest place that can stand for it, or the earlier of two that are as near.
// If there's none, it starts a new place. A copy of an earlier mark goes where that one went, even
// if a nearer place has started since.
pub fn merge(marks: [Mark], unit: Unit, tolerance: Millimeters) -> Merged fails TooCoarse {
  claim if succeeds {
    result.place_of.size == marks.size and every index, mark in marks {
      result.place_of[index] < result.places.size
        and result.places[result.place_of[index]].can_stand_for(mark, tolerance)
    }
  }

  // Marks of one kind at the very same position are one place.
  claim if succeeds {
    every i, one in marks {
      every j, other in marks {
        if one.kind == other.kind and one.position == other.position {
          result.place_of[i] == result.place_of[j]
        }
      }
    }
  }

  // No place is made up.
  claim if succeeds {
    every place in result.places {
      place.first < marks.size
        and place.kind == marks[place.first].kind
        and place.position == marks[place.first].position.rounded(unit)
    }
  }

  // A place's first mark is one of its own, and no earlier mark is.
  claim if succeeds {
    every at, place in result.places {
      place.first < marks.size and result.place_of[place.first] == at
    }
  }

  claim if succeeds {
    every index, at in result.place_of {
      at < result.places.size and result.places[at].first <= index
    }
  }

  claim if fails {
    any mark in marks {
      distance(mark.position, mark.position.rounded(unit)) > tolerance
    }
  }

  var places = List<Place>(), place_of = List<Size>(), grid = Grid.new(tolerance)
  var seen = Map<(Kind, Position), Size>()
  for index, mark in marks {
    invariant place_of.size == index
    invariant every at, earlier in marks[..index] {
      seen.get((earlier.kind, earlier.position)) == place_of[at]
    }

    found = seen.get((mark.kind, mark.position)) else nearest_place(mark, places, grid)
    if found is some(at) and places[at].can_stand_for(mark, tolerance) {
      place_of.push(at)
    } else {
      position = mark.position.rounded(unit)
      shift = distance(mark.position, position)
      if shift > tolerance { fail TooCoarse { mark: index, shift } }
      grid.add(mark.kind, position, places.size)
      place_of.push(places.size)
      places.push(Place { kind: mark.kind, position, first: index })
    }

    seen[(mark.kind, mark.position)] = place_of[index]
  }

  Merged { places, place_of }
}

fn nearest_place(mark: Mark, places: [Place], grid: Grid) -> Size? {
  grid.near(mark.kind, mark.position)
    .min_by(at => (distance(mark.position, places[at].position), at))
}

// Sorts places into cubes of space that are wider than the tolerance, so that all the places in
// reach of a mark are in its own cube or the 26 around it.
type Grid { cube_size: F64, cubes: Map<(Kind, Int, Int, Int), List<Size>> = Map() }

fn Grid.new(tolerance: Millimeters) -> Grid { Grid { cube_size: F64(tolerance + 1) } }

fn Grid.cube_of(self, position: Position) -> (Int, Int, Int) {
  point = position.point()
  (@step_of(point.x), @step_of(point.y), @step_of(point.z))
}

fn Grid.step_of(self, coordinate: F64) -> Int {
  (coordinate / @cube_size).floor().to_int() else panic("the Earth is finite")
}

fn Grid.add(edit self, kind: Kind, position: Position, place: Size) {
  (x, y, z) = @cube_of(position)
  @cubes.get_or_insert((kind, x, y, z), []).push(place)
}

fn Grid.near(self, kind: Kind, position: Position) -> List<Size> {
  (x, y, z) = @cube_of(position)
  var found = List<Size>()
  for near_x in x - 1..=x + 1 {
    for near_y in y - 1..=y + 1 {
      for near_z in z - 1..=z + 1 {
        if @cubes.get((kind, near_x, near_y, near_z)) is some(places) { found.extend(places) }
      }
    }
  }

  found
}
