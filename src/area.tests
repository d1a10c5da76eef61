import ./samples { at }

fn Position.moved(self, north: Int, east: Int) -> Position {
  Position { latitude: @latitude + north, longitude: @longitude + east }
}

fn box(text: Str) -> Bounds { parse_bounds(text) else panic("{text} is a box") }

test "a box is read in degrees and minutes" {
  expect "{box("67:50N,13:00E,68:10.5N,14:30E")}" == "67:50.000N,013:00.000E,68:10.500N,014:30.000E"
  expect "{box("0:00.001S,001:59.999W,00:00.05N,0:00W")}"
    == "00:00.001S,001:59.999W,00:00.050N,000:00.000E"
  expect box("90:00S,180:00W,90:00N,0:00E").southwest() == at(-90.0, -180.0)
}

test "an angle in any other form is refused" {
  south = each(
    "",
    "N",
    "67N",
    "67.5N",
    "67:5N",
    "67:050N",
    "67:60N",
    "67:50",
    "67:50n",
    "67:50E",
    "67:50NN",
    "67:50SN",
    "67:50.N",
    "67:50.1234N",
    "67:50.-1N",
    "67:50.1.1N",
    "67:50:30N",
    ":50N",
    "-67:50N",
    "+67:50N",
    "67:+5N",
    " 67:50N",
    "67:50 N",
    "6_7:50N",
    "67°50N",
    "٦٧:50N",
    "90:00.001S",
    "99999999999999999999999:00S",
  )
  expect parse_bounds("{south},13:00E,89:00N,14:00E") is none
}

test "a box that's incomplete, impossible, empty or too wide is refused" {
  text = each(
    "",
    "67:00N,13:00E,68:00N",
    "67:00N,13:00E,68:00N,14:00E,",
    "13:00E,67:00N,14:00E,68:00N",
    "67:00N,13:00E,90:00.001N,14:00E",
    "67:00N,170:00E,68:00N,180:00.001E",
    "68:00N,13:00E,67:00N,14:00E",
    "0:00S,13:00E,0:00N,14:00E",
    "67:00N,13:00E,68:00N,13:00E",
    "67:00N,180:00W,68:00N,180:00E",
    "67:00N,180:00E,68:00N,180:00W",
    "67:00N,14:00E,68:00N,13:00E",
    "67:00N,90:00E,68:00N,89:59.999W",
  )
  expect parse_bounds(text) is none
}

test "a box includes its edges, and not a tick more" {
  bounds = box("67:00N,1:00W,68:00N,14:00E")
  expect bounds.has(at(each(67.0, 68.0), each(-1.0, 0.0, 14.0)))
  expect not bounds.has(at(67.0, -1.0).moved(-1, 0)) and not bounds.has(at(67.0, -1.0).moved(0, -1))
  expect not bounds.has(at(68.0, 14.0).moved(1, 0)) and not bounds.has(at(68.0, 14.0).moved(0, 1))
}

test "the date line and the poles are no obstacle" {
  expect box("10:00S,180:00W,10:00N,170:00W").has(at(0.0, 180.0))
  expect box("10:00S,170:00E,10:00N,180:00E").has(at(0.0, -180.0))
  expect box("80:00N,10:00E,90:00N,20:00E").has(at(90.0, -100.0))
  expect not box("80:00N,10:00E,90:00N,20:00E").has(at(90.0, -100.0).moved(-1, 0))
  expect not box("80:00N,10:00E,90:00N,20:00E").has(at(-90.0, 15.0))
}

type Meridian = Int where -179 <= it <= 180
type Width = Int where 1 <= it <= 180

test "a box has just the meridians that are met on the way east" (west: Meridian, width: Width) {
  var met: List<Int> = [west]
  for step in 0..width {
    met.push(if met[step] == 180 { -179 } else { met[step] + 1 })
  }

  typed = met.map(degrees => "{degrees.abs()}:00{if degrees < 0 { "W" } else { "E" }}")
  bounds = box("1:00S,{typed[0]},1:00N,{typed[width]}")
  for degrees in -179..=180 { expect bounds.has(at(0.0, F64(degrees))) == met.has(degrees) }
}

test "an area is all of its boxes, and no area is everywhere" {
  area = [box("60:00N,4:00E,61:00N,5:00E"), box("67:00N,13:00E,68:00N,14:00E")]
  expect is_inside(at(60.0, 4.0), area) and is_inside(at(68.0, 14.0), area)
  expect not is_inside(at(64.0, 10.0), area) and is_inside(at(64.0, 10.0), [])
}
