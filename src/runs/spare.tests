// Leaving room for new marks with --spare.
import server/scenarios { CommandResult, read_file_bytes, run_command }
import ../chart { Chart, Kind }
import ../chart_file
import ../fleet { Spot, chart_of, shared_sightings }
import ../main { failure, havbris, with_tool, write_chart }
import ../plotter { Plotter }
import ../samples { mark, mark_at, off_reine, route }

test "--spare is a whole number that's less than the marks that the plotter holds" with scenarios {
  with_tool(() => {
    options = each(
      "-p old --spare 500",
      "-p new --spare 20000",
      "-p new --spare 99999999999999999999",
      "-p old --spare -1",
      "-p old --spare 2.5",
      "-p old --spare many",
      "-p old --spare=",
      "-p old --spare",
    )

    refusal = run_command("combine terna -t 25 -o out {options}")
    expect refusal.exit_code == 2 and refusal.stdout == "" and refusal.stderr.contains("--spare")
    expect read_file_bytes("out") is none
  })
}

test "the largest --spare leaves one mark in the file" with scenarios {
  with_tool(() => {
    options = each("-p old --spare 499", "-p new --spare 19999")
    write_chart("own", Chart { marks: havbris().marks[1..], routes: [] }, :new)
    expect run_command("combine own -t 25 {options} -o out").stdout.contains("Wrote 1 mark and")
  })
}

test "no hazard gives way to --spare" with scenarios {
  with_tool(() => {
    marks = List.filled_by(501, n => mark("V", :wreck, n * 10))
    write_chart("wrecks", Chart { marks, routes: [] }, :new)
    command = "combine wrecks -p old -t 10 -o out"
    expect run_command("{command} --spare 30") == failure(
      1,
      "there are 501 hazards after merging, and the old plotter holds 500 marks. Combine fewer files, or choose an area with --area",
    )
    expect run_command("{command} --spare 1 --area 68:00N,13:00E,68:04.999N,15:00E") == failure(
      1,
      "in the area there are 500 hazards after merging, and the old plotter holds 500 marks. Lower --spare to 0, combine fewer files, or choose a smaller area with --area",
    )

    write_chart("wrecks", Chart { marks: marks[..471], routes: [] }, :new)
    expect run_command("{command} --spare 30") == failure(
      1,
      "there are 471 hazards after merging, and the old plotter holds 500 marks. Lower --spare to 29, combine fewer files, or choose an area with --area",
    )
    expect read_file_bytes("out") is none
    expect run_command("{command} --spare 29").stdout.contains("Wrote 471 marks")
  })
}

test "a refusal says how far to lower --spare" with scenarios {
  marks = List.filled_by(3, n => off_reine("VRAK {n + 1}", :wreck, 56_032 + n * 40, 12_064))
  with_tool(() => {
    write_chart("vito.wpt", Chart { marks, routes: [] }, :old)
    expect run_command("combine vito.wpt -p old -t 25 --spare 498 -o shared.wpt") == failure(
      1,
      "there are 3 hazards after merging, and the old plotter holds 500 marks. Lower --spare to 497, combine fewer files, or choose an area with --area",
    )
    expect read_file_bytes("shared.wpt") is none
  })
}

test "a route gives way to --spare whole, and the room that it leaves is used" with scenarios {
  chart = Chart {
    marks: [
      mark("Havna", :approach, 0),
      mark("Bøye", :turn, 1000),
      mark("Feltet", :ground, 3000),
      mark("Flua", :rock, 2000),
      mark("Bukta", :anchorage, -500),
      mark("Vika", :anchorage, -900),
    ],
    routes: [route("Ut", [0, 1, 2]), route("Inn", [0, 5])],
  }

  left_out = """
    Routes left out:
      own  Ut  no room for its marks

    """
  contents = """
    A file for the old plotter, with 3 marks and 1 route.

    Marks:
      HAVNA  harbor approach  68°00.000'N 014°00.000'E
      VIKA   anchorage        67°59.100'N 014°00.000'E
      BUKTA  anchorage        67°59.500'N 014°00.000'E

    Routes:
      INN  HAVNA > VIKA

    """
  with_tool(() => {
    write_chart("own", chart, :new)
    command = "combine own -p old -t 25 --area 67:00N,13:00E,68:00N,15:00E -o out --replace"
    expect run_command("{command} --spare 495").stdout.contains("Wrote 5 marks and 2 routes")

    // The first route's three stops would fit, but not with its rock.
    expect run_command("{command} --spare 497").stdout.ends_with(left_out)
    expect run_command("show out") == CommandResult { stdout: contents }
  })
}

// Together they have two hazards, a route with two stops, and five other places.
fn write_nine_places() {
  havbris = Chart {
    marks: [
      off_reine("SVING", :turn, 54_000, 12_064),
      off_reine("SEIFELT", :ground, 55_264, 13_200),
      off_reine("VRAK 1", :wreck, 56_400, 14_400),
      off_reine("YTRE", :turn, 59_999, 30_000),
      off_reine("BALLSTAD", :approach, 63_583, 31_800),
      off_reine("VIKA", :anchorage, 57_600, 15_648),
      off_reine("EGGA", :ground, 51_000, 8863),
    ],
    routes: [route("HJEM", [3, 4])],
  }

  terna = Chart {
    marks: [
      off_reine("BAKKEN", :ground, 51_000, 8863),
      off_reine("FLUA", :rock, 52_800, 10_800),
      off_reine("REINE", :approach, 55_800, 7200),
    ],
    routes: [],
  }

  write_chart("havbris.wpt", havbris, :old)
  write_chart("terna.wpt", terna, :old)
}

test "the marks that got room last give way to --spare, on either plotter" with scenarios {
  for_old = """
    Merged 10 marks into 9 places. The farthest move is 0.0 m.
    Wrote 7 marks and 1 route for the old plotter, which holds 500 and 20.
    Left room for 493 more marks.

    Marks left out for lack of room:
      havbris.wpt  SVING    turning point   67°54.000'N 013°12.064'E
      havbris.wpt  SEIFELT  fishing ground  67°55.264'N 013°13.200'E

    """
  contents = """
    A file for the old plotter, with 7 marks and 1 route.

    Marks:
      VRAK 1    wreck            67°56.400'N 013°14.400'E
      FLUA      rock             67°52.800'N 013°10.800'E
      YTRE      turning point    67°59.999'N 013°30.000'E
      BALLSTAD  harbor approach  68°03.583'N 013°31.800'E
      REINE     harbor approach  67°55.800'N 013°07.200'E
      VIKA      anchorage        67°57.600'N 013°15.648'E
      EGGA      fishing ground   67°51.000'N 013°08.863'E

    Routes:
      HJEM  YTRE > BALLSTAD

    """
  for_new = """
    Merged 10 marks into 9 places. The farthest move is 0.1 m.
    Wrote 6 marks and 1 route for the new plotter, which holds 20,000 and 500.
    Left room for 19,994 more marks.

    Marks left out for lack of room:
      havbris.wpt  SVING    turning point   67°54.000'N 013°12.064'E
      havbris.wpt  SEIFELT  fishing ground  67°55.264'N 013°13.200'E
      havbris.wpt  EGGA     fishing ground  67°51.000'N 013°08.863'E
      terna.wpt    BAKKEN   fishing ground  67°51.000'N 013°08.863'E

    """
  with_tool(() => {
    write_nine_places()
    expect run_command("combine havbris.wpt terna.wpt -p old -t 25 --spare 493 -o out.wpt")
      == CommandResult { stdout: for_old }
    expect run_command("show out.wpt") == CommandResult { stdout: contents }
    expect run_command(
      "combine havbris.wpt terna.wpt -p new -t 25 --spare 19994 -o out.wpt --replace"
    ) == CommandResult { stdout: for_new }
  })
}

test "the report gives the room that's really left, even for --spare 0" with scenarios {
  both = """
    Merged 10 marks into 9 places. The farthest move is 0.0 m.
    Wrote 9 marks and 1 route for the old plotter, which holds 500 and 20.
    Left room for 491 more marks.

    """
  one = """
    Merged 3 marks into 3 places. The farthest move is 0.0 m.
    Wrote 3 marks and 0 routes for the old plotter, which holds 500 and 20.
    Left room for 497 more marks.

    """
  with_tool(() => {
    write_nine_places()
    expect run_command("combine havbris.wpt terna.wpt -p old -t 25 --spare 30 -o out.wpt")
      == CommandResult { stdout: both }
    expect run_command("combine terna.wpt -p old -t 25 --spare 0 -o out.wpt --replace")
      == CommandResult { stdout: one }
  })
}

test "the room that's left comes before the lines about the area" with scenarios {
  expected = """
    Merged 10 marks into 9 places. The farthest move is 0.0 m.
    Wrote 4 marks and 0 routes for the old plotter, which holds 500 and 20.
    Left room for 496 more marks.
    Left out 2 places and 1 route outside the area.

    Area:
      67°48.000'N 013°00.000'E  67°59.000'N 013°20.000'E  7 places

    Marks left out for lack of room:
      havbris.wpt  SVING    turning point   67°54.000'N 013°12.064'E
      havbris.wpt  SEIFELT  fishing ground  67°55.264'N 013°13.200'E
      havbris.wpt  EGGA     fishing ground  67°51.000'N 013°08.863'E
      terna.wpt    BAKKEN   fishing ground  67°51.000'N 013°08.863'E

    """
  with_tool(() => {
    write_nine_places()
    expect run_command(
      "combine havbris.wpt terna.wpt -p old -t 25 --spare 496 --area 67:48N,13:00E,67:59N,13:20E -o out.wpt"
    ) == CommandResult { stdout: expected }
  })
}

test "a fleet that would fill the plotter leaves just the room that was asked for" with scenarios {
  marks = List.filled_by(501, n => mark("Felt {n}", :ground, n * 100))
  (spare, written, room) =
    each((0, 500, "0 more marks"), (1, 499, "1 more mark"), (30, 470, "30 more marks"))
  with_tool(() => {
    write_chart("full", Chart { marks, routes: [] }, :new)
    expect run_command("combine full -p old -t 25 --spare {spare} -o out").stdout.contains(
      "which holds 500 and 20.\nLeft room for {room}.\n\nMarks left out for lack of room:"
    )
    expect run_command("show out").stdout.contains("with {written} marks")
  })
}

type SlotsToFill = Int where 1 <= it <= 12  // The largest --spare leaves one.
type Sightings = List<(Kind, Spot)> where it.size <= 30
type Voyages = List<(Spot, Spot, Spot)> where it.size <= 25

fn saved_chart(name: Str) -> Chart {
  chart_file.decode(read_file_bytes(name) else panic("it was written")).chart
}

test "a run with --spare differs from one without it only as far as it has to" (
  sightings: Sightings,
  voyages: Voyages,
  plotter: Plotter,
  room: SlotsToFill,
  has_area: Bool,
) with scenarios {
  // The first mark is inside the area. The spots are 111.5 m apart, so a route that leaves the area
  // often has hazards to bring.
  chart = chart_of(
    shared_sightings([(:approach, 0)]) + shared_sightings(sightings),
    voyages.map(((a, b, c)) => [a, b, c]),
    :by_spot,
    units_per_spot: 60,
  )

  holds = if plotter is :old { 500 } else { 20_000 }
  area = if has_area { " --area 67:00N,13:00E,68:01.23N,15:00E" } else { "" }
  is_inside_up_to = samples.north(if has_area { 1230 } else { 9999 }).latitude
  command = "combine own -p {plotter.name} -t 25{area}"
  with_tool(() => {
    write_chart("own", chart, :new)
    plain = run_command("{command} -o full")
    full = saved_chart("full")
    run = run_command("{command} --spare {holds - room} -o out")
    inside = full.marks.filter(each => each.position.latitude <= is_inside_up_to)
    hazards = inside.filter(each => each.kind is :wreck | :snag | :rock)
    if hazards.size > room {
      expect run.exit_code == 1 and run.stderr.contains("Lower --spare to {holds - hazards.size},")
      expect read_file_bytes("out") is none
      return
    }

    written = saved_chart("out")
    left = holds - written.marks.size
    line = "Left room for {left.with_commas()} more marks."
    expect run.exit_code == 0 and left >= holds - room and run.stdout.lines()[2] == line
    if full.marks.size <= room {
      expect read_file_bytes("out") == read_file_bytes("full")
      expect run.stdout.replace("{line}\n", "") == plain.stdout
      return
    }

    // Names that clash are numbered anew, so marks are compared without them.
    kept = written.marks.map(each => (each.kind, each.position))
    expect kept[..hazards.size] == hazards.map(each => (each.kind, each.position))
    expect written.marks.size == room or inside.all(each => kept.has((each.kind, each.position)))
    is_route_reached = full.routes.any(each => each.stops.any(stop => stop >= room))
      or full.marks[room..].any(each => each.kind is :wreck | :snag | :rock)
    if is_route_reached {
      expect run.stdout.contains("no room for its marks")
    } else {
      expect kept == full.marks[..room].map(each => (each.kind, each.position))
      expect written.routes == full.routes
    }
  })
}

test "a repeated --spare takes its last value, and a route that no longer fits is left out whole"
    with scenarios {
  vito = Chart {
    marks: [
      mark_at("Vrak", :wreck, 67.8199167, 13.500416),
      mark_at("Ytre", :turn, 67.83, 13.500416),
      mark_at("Sving", :turn, 67.8395775, 13.500416),
      mark_at("Indre", :turn, 67.8499967, 13.500416),
      mark_at("Egga", :ground, 67.8592383, 13.500416),
      mark_at("Bakken", :ground, 67.8700032, 13.500416),
    ],
    routes: [route("Hjem", [1, 2, 3])],
  }

  expected = """
    Merged 6 marks into 6 places. The farthest move is 0.6 m.
    Wrote 3 marks and 0 routes for the old plotter, which holds 500 and 20.
    Left room for 497 more marks.

    Marks left out for lack of room:
      vito.wpt  Ytre   turning point  67°49.800'N 013°30.025'E
      vito.wpt  Sving  turning point  67°50.375'N 013°30.025'E
      vito.wpt  Indre  turning point  67°51.000'N 013°30.025'E

    Routes left out:
      vito.wpt  Hjem  no room for its marks

    """
  with_tool(() => {
    write_chart("vito.wpt", vito, :new)
    expect run_command("combine vito.wpt -p old -t 25 --spare 0 --spare 497 -o shared.wpt")
      == CommandResult { stdout: expected }
  })
}
