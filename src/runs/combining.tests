// A plain combine: the options that it needs, the file that it writes and its report.
import server/scenarios { CommandResult, read_file_bytes, run_command, write_file }
import ../chart { Chart, Route }
import ../main { failure, with_tool, write_chart }
import ../samples { hex, mark, mark_at, off_reine, route }

test "combine writes a file that the old plotter can read" with scenarios {
  expected = """
    A file for the old plotter, with 4 marks and 2 routes.

    Marks:
      STORHOLM  wreck            68°00.000'N 014°00.000'E
      HEFT      snagged gear     68°04.000'N 014°00.000'E
      N BØYE    turning point    68°03.000'N 014°00.000'E
      RØST      harbor approach  68°01.000'N 014°00.000'E

    Routes:
      HJE RØST  N BØYE > RØST
      RUNDE     RØST > HEFT > RØST

    """
  with_tool(() => {
    expect run_command("combine havbris terna -p old -t 25 -o out").exit_code == 0
    expect run_command("show out") == CommandResult { stdout: expected }
  })
}

test "the report says what became of each mark and route" with scenarios {
  report = """
    Merged 6 marks into 4 places. The farthest move is 18.6 m.
    Wrote 4 marks and 2 routes for the old plotter, which holds 500 and 20.

    Routes left out:
      havbris  route 2  it uses a private mark

    Withheld as private:
      havbris  1 mark, including 0 hazards

    """
  details = """

    Marks kept:
      havbris  Vrak ved Storholmen  -> STORHOLM  moved 0.0 m
      havbris  Innseiling Røst      -> RØST      moved 0.1 m
      havbris  Nordre bøye          -> N BØYE    moved 0.0 m
      terna    VRAK                 -> STORHOLM  moved 18.6 m
      terna    RØST                 -> RØST      moved 9.3 m
      terna    HEFT                 -> HEFT      moved 0.0 m

    Routes kept:
      havbris  Hjem til Røst  -> HJE RØST
      terna    RUNDE          -> RUNDE

    """
  with_tool(() => {
    command = "combine havbris terna -p old -t 25 -o out"
    expect run_command(command) == CommandResult { stdout: report }
    expect run_command("{command} --details --replace")
      == CommandResult { stdout: report + details }
  })
}

test "the report lists all that a full plotter leaves out" with scenarios {
  var marks = List.filled_by(499, n => mark("Vrak {n}", :wreck, n * 100))
  marks.append([mark("Bøye", :turn, 0), mark("Banken", :ground, 0), mark("Havna", :approach, 0)])
  var routes: List<Route> = [
    route("Rundt", [0, 0]),
    route("Lang", List.filled_by(31, n => Size(n))),
    route("Utenfor", [499, 500]),
    route("Lengst mulig", List.filled_by(30, n => Size(n))),
  ]
  for n in 1..=20 { routes.push(route("Tur {n}", [0, n])) }
  routes.push(route("Tur 1 igjen", [0, 1]))

  expected = """
    Merged 502 marks into 502 places. The farthest move is 0.1 m.
    Wrote 500 marks and 20 routes for the old plotter, which holds 500 and 20.

    Marks left out for lack of room:
      full  Bøye    turning point   68°00.000'N 014°00.000'E
      full  Banken  fishing ground  68°00.000'N 014°00.000'E

    Routes left out:
      full  Rundt    it has fewer than two places after merging
      full  Lang     no room for more than 30 stops
      full  Utenfor  no room for its marks
      full  Tur 20   no room for more than 20 routes

    """
  with_tool(() => {
    write_chart("full", Chart { marks, routes }, :new)
    expect run_command("combine full -p old -t 25 -o out") == CommandResult { stdout: expected }
    expect run_command("combine full -p old -t 25 -o out --details --replace").stdout
      .ends_with("Tur 1 igjen   -> TUR 1\n")
  })
}

test "two boats with the same route share it once" with scenarios {
  // When Midtre is first seen, only Ytre is in reach. Indre comes later, and is nearer.
  chart = Chart {
    marks: [
      mark("Ytre", :turn, 0),
      mark("Midtre", :turn, 11),
      mark("Indre", :turn, 16),
      mark("Havna", :approach, 500),
    ],
    routes: [route("Hjem", [1, 3])],
  }

  with_tool(() => {
    write_chart("one", chart, :new)
    write_chart("other", chart, :new)
    expect run_command("combine one other -p old -t 25 -o out").exit_code == 0
    expect run_command("show out").stdout.ends_with("Routes:\n  HJEM  YTRE > HAVNA\n")
  })
}

test "the plotter and the tolerance have to be chosen" with scenarios {
  with_tool(() => {
    options =
      each("terna -t 5", "terna -p old", "terna -p old -t -1", "terna -p x -t 5", "-p old -t 5")
    expect run_command("combine {options} -o out").exit_code == 2
    expect read_file_bytes("out") is none
  })
}

test "a mark joins the nearest place so far of its kind, and no chain of merges forms"
    with scenarios {
  marks = [
    off_reine("A", :wreck, 56_032, 12_064),
    off_reine("B", :wreck, 56_043, 12_064),
    off_reine("C", :wreck, 56_052, 12_064),
    off_reine("D", :wreck, 56_044, 12_064),
    off_reine("E", :wreck, 56_042, 12_064),
    off_reine("F", :snag, 56_032, 12_064),
    off_reine("G", :wreck, 56_066, 12_064),
  ]
  expected = """
    Merged 7 marks into 4 places. The farthest move is 20.5 m.
    Wrote 4 marks and 0 routes for the old plotter, which holds 500 and 20.

    Marks kept:
      vito.wpt  A  -> A  moved 0.0 m
      vito.wpt  B  -> A  moved 20.5 m
      vito.wpt  C  -> C  moved 0.0 m
      vito.wpt  D  -> C  moved 14.9 m
      vito.wpt  E  -> A  moved 18.6 m
      vito.wpt  F  -> F  moved 0.0 m
      vito.wpt  G  -> G  moved 0.0 m

    """
  with_tool(() => {
    write_chart("vito.wpt", Chart { marks, routes: [] }, :old)
    expect run_command("combine vito.wpt -p old -t 25 --details -o shared.wpt")
      == CommandResult { stdout: expected }
  })
}

// Havna and Kaia are one place.
fn harbor_with_six_routes() -> Chart {
  Chart {
    marks: [
      mark_at("Havna", :approach, 67.8199167, 13.500416),
      mark_at("Ytre", :turn, 67.83, 13.500416),
      mark_at("Indre", :turn, 67.8395775, 13.500416),
      mark_at("Kaia", :approach, 67.8199167, 13.500416),
    ],
    routes: [
      route("Hjem", [1, 2, 0]),
      route("Inn", [1, 2, 3, 0]),
      route("Hjem", [0, 2, 1]),
      route("Ved kai", [0, 3]),
      route("Trekk", List.filled_by(31, n => Size(1 + n % 2))),
      route("", [2, 0]),
    ],
  }
}

test "routes over the same places become one, and those too short or too long are listed"
    with scenarios {
  report = """
    Merged 4 marks into 3 places. The farthest move is 0.7 m.
    Wrote 3 marks and 3 routes for the old plotter, which holds 500 and 20.

    Routes left out:
      vito.wpt  Ved kai  it has fewer than two places after merging
      vito.wpt  Trekk    no room for more than 30 stops

    Marks kept:
      vito.wpt  Havna  -> HAVNA  moved 0.1 m
      vito.wpt  Ytre   -> YTRE   moved 0.1 m
      vito.wpt  Indre  -> INDRE  moved 0.7 m
      vito.wpt  Kaia   -> HAVNA  moved 0.1 m

    Routes kept:
      vito.wpt  Hjem  -> HJEM
      vito.wpt  Inn   -> HJEM
      vito.wpt  Hjem  -> HJEM#2
      vito.wpt        -> RUTE

    """
  contents = """
    A file for the old plotter, with 3 marks and 3 routes.

    Marks:
      YTRE   turning point    67°49.800'N 013°30.025'E
      INDRE  turning point    67°50.375'N 013°30.025'E
      HAVNA  harbor approach  67°49.195'N 013°30.025'E

    Routes:
      HJEM    YTRE > INDRE > HAVNA
      HJEM#2  HAVNA > INDRE > YTRE
      RUTE    INDRE > HAVNA

    """
  with_tool(() => {
    write_chart("vito.wpt", harbor_with_six_routes(), :new)
    expect run_command("combine vito.wpt -p old -t 25 --details -o shared.wpt")
      == CommandResult { stdout: report }
    expect run_command("show shared.wpt") == CommandResult { stdout: contents }
  })
}

test "the old plotter's twenty-first route is left out and listed" with scenarios {
  latitudes = [67.8199167, 67.83, 67.8395775, 67.8499967, 67.8592383, 67.8700032]
  marks = List.filled_by(6, n => mark_at("P{n}", :turn, latitudes[n], 13.500416))
  var routes = List<Route>()
  for from in 0..6 {
    for to in 0..6 {
      if from != to { routes.push(route("Tur {routes.size + 1}", [from, to])) }
    }
  }

  expected = """
    Merged 6 marks into 6 places. The farthest move is 0.7 m.
    Wrote 6 marks and 20 routes for the old plotter, which holds 500 and 20.

    Routes left out:
      vito.wpt  Tur 21  no room for more than 20 routes

    """
  with_tool(() => {
    write_chart("vito.wpt", Chart { marks, routes: routes[..21] }, :new)
    expect run_command("combine vito.wpt -p old -t 25 -o shared.wpt")
      == CommandResult { stdout: expected }
  })
}

test "a tolerance that the plotter's units can't meet gives no file" with scenarios {
  with_tool(() => {
    write_chart("vito.wpt", harbor_with_six_routes(), :new)
    expect run_command("combine vito.wpt -p old -t 0 -o shared.wpt") == failure(
      1,
      `the old plotter can't store "Havna" from "vito.wpt" without moving it 0.1 m. A tolerance of 2 m is always enough`,
    )
    expect read_file_bytes("shared.wpt") is none
  })
}

test "a damaged input gives no file" with scenarios {
  // The checksum is from when the second wreck was VRAK 2.
  damaged = concat([
    hex("46504c54 01 0003 0000"),
    hex("0005 003e3200 000c1600 01 00"),
    "VRAK 1  ",
    hex("0006 003e3228 000c1600 01 00"),
    "VRAK 7  ",
    hex("0007 003e3250 000c1600 01 00"),
    "VRAK 3  ",
    hex("18607c48"),
  ])
  with_tool(() => {
    write_file("vito.wpt", damaged)
    expect run_command("combine vito.wpt -p old -t 25 -o shared.wpt")
      == failure(2, `"vito.wpt": its checksum is wrong, so it's damaged or cut short`)
    expect read_file_bytes("shared.wpt") is none
  })
}
