// Private marks, and the routes that use them.
import server/scenarios { read_file_bytes, run_command }
import ../chart { Chart, Kind, Route }
import ../main { havbris, with_tool, write_chart }
import ../plotter { Plotter }
import ../samples { mark, private_mark, route }

test "a route to a private mark is listed by its number among its own file's routes"
    with scenarios {
  chart = Chart {
    marks: [mark("Reine", :approach, 0), private_mark("Sildeskallen", :ground, 500)],
    routes: [route("Til Sildeskallen", [0, 1]), route("Ved kai", [0]), route("Hjem", [1, 0])],
  }

  expected = """
    Routes left out:
      own      Ved kai  it has fewer than two places after merging
      havbris  route 2  it uses a private mark
      own      route 1  it uses a private mark
      own      route 3  it uses a private mark

    """
  with_tool(() => {
    write_chart("own", chart, :new)
    expect run_command("combine havbris own -p old -t 25 -o out").stdout.contains(expected)
  })
}

// Combines each chart with terna's, and expects the very same output, file and exit code.
fn expect_same_run(one: Chart, other: Chart, options: Str, exit_code: u8) {
  command = "combine own terna {options} -o out --details --replace"
  with_tool(() => {
    write_chart("own", one, :new)
    first = (run_command(command), read_file_bytes("out"))
    write_chart("own", other, :new)
    expect (run_command(command), read_file_bytes("out")) == first
    expect first.0.exit_code == exit_code
  })
}

// A private mark may have a shared mark's name, be at the same place, or be too exact to store.
table Disguise | title: Str {
  own_name     | "Hemmelig"
  wreck_name   | "VRAK"
  harbor_name  | "Innseiling Røst"
}

type Offset = Int where -20 <= it <= 20
data Secret { disguise: Disguise, offset: Offset, is_hazard: Bool }

test "nothing that a run prints or saves depends on a private mark's name or position" (
  secrets: List<(Secret, Disguise, Offset)>,
  plotter: Plotter,
  is_refused: Bool,
) with scenarios {
  one = secrets.map(((secret, _, _)) => secret)
  other = secrets.map(((secret, disguise, offset)) => Secret { ..secret, disguise, offset })
  options = "-p {plotter.name} -t {if is_refused { 0 } else { 25 }}"
  expect_same_run(havbris_with(one), havbris_with(other), options, if is_refused { 1 } else { 0 })
}

// The area ends between the private wrecks' positions, or else it holds nothing but some of them.
test "with an area, nothing that a run prints or saves depends on where a private mark lies" (
  secrets: List<(Secret, Offset)>,
  plotter: Plotter,
  is_refused: Bool,
) with scenarios {
  one = secrets.map(((secret, _)) => secret)
  other = secrets.map(((secret, offset)) => Secret { ..secret, offset })
  area = if is_refused {
    "67:00N,13:00E,67:59.999N,15:00E"
  } else {
    "68:00.015N,13:00E,68:01.002N,15:00E"
  }

  options = "-p {plotter.name} -t 25 --area {area}"
  expect_same_run(havbris_with(one), havbris_with(other), options, if is_refused { 2 } else { 0 })
}

// The private marks come first, where they would give their places a name and a position.
fn havbris_with(secrets: [Secret]) -> Chart {
  private = secrets.map(secret => {
    kind: Kind = if secret.is_hazard { :wreck } else { :approach }
    private_mark(
      secret.disguise.title,
      kind,
      secret.offset + if secret.is_hazard { 0 } else { 1000 },
    )
  })

  Chart {
    marks: private + havbris().marks,
    routes: havbris().routes
      .map(each => route(each.name, each.stops.map(stop => Size(stop + private.size)))),
  }
}

// A name could show as itself, in a column's width, or in the number that another route is given.
table RouteName | title: Str {
  blank         | ""
  shared        | "Tur"
  other_boats   | "RUNDE"
  telling       | "Til Bestefars plass ved Røst"
}

// Each stop is one of havbris's marks, and there are no more stops or routes than a file can hold.
type Stop = Int where 0 <= it <= 3
type Stops = List<Stop> where it.size <= 200
type Trips = List<(Stops, RouteName, RouteName)> where it.size <= 500

test "nothing that a run prints or saves depends on the name of a route with a private mark" (
  trips: Trips,
  plotter: Plotter,
  is_refused: Bool,
) with scenarios {
  marks = havbris().marks
  var one = List<Route>(), other = List<Route>()
  for (stops, name, other_name) in trips {
    trip = route(name.title, stops.map(stop => Size(stop)))
    is_secret = stops.any(stop => marks[stop].is_private)
    one.push(trip)
    other.push(if is_secret { Route { ..trip, name: other_name.title } } else { trip })
  }

  expect_same_run(
    Chart { marks, routes: one },
    Chart { marks, routes: other },
    "-p {plotter.name} -t {if is_refused { 0 } else { 25 }}",
    if is_refused { 1 } else { 0 },
  )
}
