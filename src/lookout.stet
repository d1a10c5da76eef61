// Finds which of many positions lie near a leg, without measuring to each of them.
import sorted
import ./leg { stretches }
import ./position { Point, Position }

// All within 500 m has to be found, and nothing beyond 505 m. A stretch measures to a meter.
const reach = 502_000.0

const leaf_size = 40

// `index` is its place among the positions that were given.
data Spot { point: Point, index: Size }

// A ball that holds the spots from `first` up to `end`. Unless it's a leaf, the balls for their two
// halves follow it, and `next` is the first ball after all of those.
data Ball { center: Point, radius: F64, first: Size, end: Size, next: Size }

pub type Lookout { spots: List<Spot>, balls: List<Ball> = [] }

pub fn Lookout.new(positions: [Position]) -> Lookout {
  spots = List.filled_by(positions.size, index => Spot { point: positions[index].point(), index })
  var lookout = Lookout { spots }
  if not positions.is_empty() { lookout.add_balls(0, positions.size) }
  lookout
}

fn Lookout.add_balls(edit self, first: Size, end: Size) {
  var low = @spots[first].point, high = low
  for spot in @spots[first..end] {
    low = low.min(spot.point)
    high = high.max(spot.point)
  }

  at = @balls.size
  radius = (high - low).length() / 2.0
  @balls.push(Ball { center: low.mix(high, 0.5), radius, first, end, next: at + 1 })
  if end - first <= leaf_size { return }

  axis = (high - low).dominant_axis()
  half = (end - first) / 2
  sorted.select_nth(
    edit @spots[first..end],
    half,
    (a, b) => a.point.component(axis) < b.point.component(axis),
  )
  @add_balls(first, first + half)
  @add_balls(first + half, end)
  @balls[at].next = @balls.size
}

// Returns the indexes of the positions within 500 m of the leg, in no order, and perhaps repeated.
pub fn Lookout.near(self, from: Position, to: Position) -> List<Size> {
  var found = List<Size>()
  if @balls.is_empty() { return found }

  for stretch in stretches(from, to) {
    var at = 0
    while @balls.get(at) is some(ball) {
      if not stretch.may_be_within(reach + ball.radius, ball.center) {
        at = ball.next
        continue
      }

      if ball.end - ball.first <= leaf_size {
        for spot in @spots[ball.first..ball.end] {
          if stretch.is_within(reach, spot.point) { found.push(spot.index) }
        }
      }

      at += 1
    }
  }

  found
}
