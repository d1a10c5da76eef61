// A plain combine: the options that it needs, the file that it writes and its report.
import server/scenarios { CommandResult, read_file_bytes, run_command }
import ../chart { Chart, Route }
import ../main { with_tool, write_chart }
import ../samples { mark, route }

test "combine writes a file that the old plotter can read" with scenarios {
  expected = """
    A file for the old plotter, with 4 marks and 2 routes.

    Marks:
      STORHOLM  wreck            68°00.000'N 014°00.000'E
      HEFT      snagged gear     68°04.000'N 014°00.000'E
      N BØYE    turning point    68°03.000'N 014°00.000'E
      RØST      harbor approach  68°01.000'N 014°00.000'E

    Routes:
      HJE RØST  N BØYE > RØST
      RUNDE     RØST > HEFT > RØST

    """
  with_tool(() => {
    expect run_command("combine havbris terna -p old -t 25 -o out").exit_code == 0
    expect run_command("show out") == CommandResult { stdout: expected }
  })
}

test "the report says what became of each mark and route" with scenarios {
  report = """
    Merged 6 marks into 4 places. The farthest move is 18.6 m.
    Wrote 4 marks and 2 routes for the old plotter, which holds 500 and 20.

    Routes left out:
      havbris  route 2  it uses a private mark

    Withheld as private:
      havbris  1 mark, including 0 hazards

    """
  details = """

    Marks kept:
      havbris  Vrak ved Storholmen  -> STORHOLM  moved 0.0 m
      havbris  Innseiling Røst      -> RØST      moved 0.1 m
      havbris  Nordre bøye          -> N BØYE    moved 0.0 m
      terna    VRAK                 -> STORHOLM  moved 18.6 m
      terna    RØST                 -> RØST      moved 9.3 m
      terna    HEFT                 -> HEFT      moved 0.0 m

    Routes kept:
      havbris  Hjem til Røst  -> HJE RØST
      terna    RUNDE          -> RUNDE

    """
  with_tool(() => {
    command = "combine havbris terna -p old -t 25 -o out"
    expect run_command(command) == CommandResult { stdout: report }
    expect run_command("{command} --details --replace")
      == CommandResult { stdout: report + details }
  })
}

test "the report lists all that a full plotter leaves out" with scenarios {
  var marks = List.filled_by(499, n => mark("Vrak {n}", :wreck, n * 100))
  marks.append([mark("Bøye", :turn, 0), mark("Banken", :ground, 0), mark("Havna", :approach, 0)])
  var routes: List<Route> = [
    route("Rundt", [0, 0]),
    route("Lang", List.filled_by(31, n => Size(n))),
    route("Utenfor", [499, 500]),
    route("Lengst mulig", List.filled_by(30, n => Size(n))),
  ]
  for n in 1..=20 { routes.push(route("Tur {n}", [0, n])) }
  routes.push(route("Tur 1 igjen", [0, 1]))

  expected = """
    Merged 502 marks into 502 places. The farthest move is 0.1 m.
    Wrote 500 marks and 20 routes for the old plotter, which holds 500 and 20.

    Marks left out for lack of room:
      full  Bøye    turning point   68°00.000'N 014°00.000'E
      full  Banken  fishing ground  68°00.000'N 014°00.000'E

    Routes left out:
      full  Rundt    it has fewer than two places after merging
      full  Lang     no room for more than 30 stops
      full  Utenfor  no room for its marks
      full  Tur 20   no room for more than 20 routes

    """
  with_tool(() => {
    write_chart("full", Chart { marks, routes }, :new)
    expect run_command("combine full -p old -t 25 -o out") == CommandResult { stdout: expected }
    expect run_command("combine full -p old -t 25 -o out --details --replace").stdout
      .ends_with("Tur 1 igjen   -> TUR 1\n")
  })
}

test "two boats with the same route share it once" with scenarios {
  // When Midtre is first seen, only Ytre is in reach. Indre comes later, and is nearer.
  chart = Chart {
    marks: [
      mark("Ytre", :turn, 0),
      mark("Midtre", :turn, 11),
      mark("Indre", :turn, 16),
      mark("Havna", :approach, 500),
    ],
    routes: [route("Hjem", [1, 3])],
  }

  with_tool(() => {
    write_chart("one", chart, :new)
    write_chart("other", chart, :new)
    expect run_command("combine one other -p old -t 25 -o out").exit_code == 0
    expect run_command("show out").stdout.ends_with("Routes:\n  HJEM  YTRE > HAVNA\n")
  })
}

test "the plotter and the tolerance have to be chosen" with scenarios {
  with_tool(() => {
    options =
      each("terna -t 5", "terna -p old", "terna -p old -t -1", "terna -p x -t 5", "-p old -t 5")
    expect run_command("combine {options} -o out").exit_code == 2
    expect read_file_bytes("out") is none
  })
}
