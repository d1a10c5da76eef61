import random
import ./samples { at, north }

fn found_among(positions: [Position], from: Position, to: Position) -> List<Size> {
  Set.of(Lookout(positions).near(from, to)).keys().sorted()
}

test "what's within 500 m of a leg is found, and nothing beyond 505 m" {
  // A ten-thousandth of a degree is 11.057 m here, northward, and 11.132 m eastward.
  positions = [
    at(0.004521, 0.45),
    at(0.004568, 0.45),
    at(0.0, -0.004491),
    at(0.0, -0.004537),
    at(-0.0031, 0.9032),
    at(-0.004, 0.904),
  ]
  expect found_among(positions, at(0.0, 0.0), at(0.0, 0.9)) == [0, 2, 4]
}

test "a leg of no length has what's around it" {
  positions = [north(-268), north(272), north(0)]
  expect found_among(positions, north(0), north(0)) == [0, 2]
}

test "nothing is found among no positions, and all of a heap of copies is" {
  expect found_among([], north(0), north(9)).is_empty()
  expect found_among(List.filled(99, north(5)), north(0), north(9)).size == 99
}

table Sea   | latitude: F64 | longitude: F64 | degrees: F64 {
  harbor    | 68.0          | 13.0           | 0.03
  lofoten   | 67.0          | 13.0           | 2.0
  date_line | -0.1          | 179.9          | 0.2
  pole      | 89.9          | 0.0            | 360.0
  world     | -90.0         | 0.0            | 360.0
}

fn Sea.anywhere(self, edit rng: random.Rng) -> Position {
  at(
    @latitude + rng.float() * min(@degrees, 90.0 - @latitude),
    (@longitude + rng.float() * @degrees + 180.0) % 360.0 - 180.0,
  )
}

test "the search finds just what measuring to every position does" (sea: Sea, seed: u64) {
  var rng = random.new(seed), positions = List<Position>()
  for _ in 0..1 + rng.below(600) { positions.push(sea.anywhere(edit rng)) }
  from = positions[rng.below(positions.size)]
  to = positions[rng.below(positions.size)]
  leg = stretches(from, to)
  points = positions.map(position => position.point())
  expect found_among(positions, from, to)
    == List
      .filled_by(points.size, index => Size(index))
      .filter(index => leg.any(stretch => stretch.is_within(reach, points[index])))
}
