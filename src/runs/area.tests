// Keeping to one stretch of sea with --area.
import server/scenarios { CommandResult, read_file_bytes, run_command }
import ../chart { Chart, Mark }
import ../main { failure, with_tool, write_chart }
import ../samples { mark, off_reine, route }

test "an area that's no box, or has no shared mark, is refused" with scenarios {
  with_tool(() => {
    command = "combine havbris terna -p old -t 25 -o out --area"
    refusal = run_command("{command} 67:00N,13:00E,69:00N,15:00E --area 67:50N,13:10E,68:00N")
    expect refusal.exit_code == 2
      and refusal.stderr.contains("--area must be SOUTH,WEST,NORTH,EAST")

    // The first box has a private mark and no other.
    box = each("68:01.5N,13:00E,68:02.5N,15:00E", "60:00N,13:00E,61:00N,15:00E")
    expect run_command("{command} {box}") == failure(2, "there's no shared mark inside --area")
    expect read_file_bytes("out") is none
  })
}

test "only the hazards inside the area have to fit" with scenarios {
  with_tool(() => {
    marks = List.filled_by(708, n => mark("V", :wreck, n * 10))
    write_chart("wrecks", Chart { marks, routes: [] }, :new)
    command = "combine wrecks -p old -t 10 -o out --area 68:00N,13:00E"
    expect run_command("{command},68:05N,15:00E") == failure(
      1,
      "in the area there are 501 hazards after merging, and the old plotter holds 500 marks. Combine fewer files, or choose a smaller area with --area",
    )
    expect read_file_bytes("out") is none
    expect run_command("{command},68:04.999N,15:00E").stdout.contains("Wrote 500 marks")
  })
}

test "the report counts what the area left out, and what each route brought" with scenarios {
  chart = Chart {
    marks: [
      mark("Havna", :approach, 0),
      mark("Flua", :rock, 1500),
      mark("Vraket", :wreck, 2000),
      mark("Feltet", :ground, 3000),
      mark("Langt ute", :rock, 9000),
      mark("Bukta", :anchorage, -500),
    ],
    routes: [
      route("Til vraket", [0, 2, 0]),
      route("Til bukta", [0, 5]),
      route("Til feltet", [0, 3]),
      route("Ute", [3, 4]),
    ],
  }

  expected = """
    Merged 12 marks into 6 places. The farthest move is 0.1 m.
    Wrote 5 marks and 3 routes for the old plotter, which holds 500 and 20.
    Left out 1 place and 2 routes outside the area.

    Area:
      67°00.000'N 013°00.000'E  68°01.000'N 015°00.000'E  2 places
      68°00.000'N 013°00.000'E  68°01.000'N 015°00.000'E  1 place

    Brought from outside the area:
      VRAKET  2 marks, including 2 hazards
      FELTET  3 marks, including 2 hazards

    """
  with_tool(() => {
    write_chart("own", chart, :new)
    area = "--area 67:00N,13:00E,68:01N,15:00E --area 68:00N,13:00E,68:01N,15:00E"
    expect run_command("combine own own -p old -t 25 {area} -o out")
      == CommandResult { stdout: expected }
  })
}

test "a place is inside if any of its marks is, and a private route is listed wherever it lies"
    with scenarios {
  havbris = Chart {
    marks: [
      off_reine("STORVRAK", :wreck, 55_008, 20_000),
      off_reine("KANTEN", :rock, 61_000, 20_000),
      off_reine("UTENFOR", :wreck, 61_001, 20_000),
      off_reine("HEFT 1", :snag, 61_005, 24_991),
      off_reine("REINE", :approach, 56_032, 12_064),
      off_reine("BUKTA", :anchorage, 57_056, 13_983),
      off_reine("BALLSTAD", :approach, 64_000, 32_032),
      off_reine("NAPP", :approach, 68_064, 28_000),
      Mark { ..off_reine("GULLET", :ground, 52_000, 22_048), is_private: true },
      Mark { ..off_reine("SILDA", :ground, 69_983, 34_975), is_private: true },
    ],
    routes: [route("TIL BUKT", [4, 5]), route("TIL NAPP", [6, 7]), route("TIL SILD", [6, 9])],
  }

  terna = Chart {
    marks: [
      off_reine("GARN", :snag, 60_997, 24_991),
      off_reine("BALLSTAD", :approach, 64_000, 32_032),
      off_reine("NAPP", :approach, 68_064, 28_000),
    ],
    routes: [route("NORDOVER", [1, 2])],
  }

  expected = """
    Merged 11 marks into 8 places. The farthest move is 14.9 m.
    Wrote 5 marks and 1 route for the old plotter, which holds 500 and 20.
    Left out 3 places and 2 routes outside the area.

    Area:
      67°50.000'N 013°10.000'E  68°01.000'N 013°30.000'E  5 places

    Routes left out:
      havbris.wpt  route 3  it uses a private mark

    Withheld as private:
      havbris.wpt  2 marks, including 0 hazards

    Marks kept:
      havbris.wpt  STORVRAK  -> STORVRAK  moved 0.0 m
      havbris.wpt  KANTEN    -> KANTEN    moved 0.0 m
      havbris.wpt  HEFT 1    -> HEFT 1    moved 0.0 m
      havbris.wpt  REINE     -> REINE     moved 0.0 m
      havbris.wpt  BUKTA     -> BUKTA     moved 0.0 m
      terna.wpt    GARN      -> HEFT 1    moved 14.9 m

    Routes kept:
      havbris.wpt  TIL BUKT  -> TIL BUKT

    """
  with_tool(() => {
    write_chart("havbris.wpt", havbris, :old)
    write_chart("terna.wpt", terna, :old)
    expect run_command(
      "combine havbris.wpt terna.wpt -p old -t 25 --area 67:50N,13:10E,68:01N,13:30E -o reine.wpt --details"
    ) == CommandResult { stdout: expected }
  })
}

test "a route leaves the area with its hazards, from one box or from three" with scenarios {
  vito = Chart {
    marks: [
      off_reine("BAKOM", :rock, 64_224, 32_300),
      off_reine("REINE", :approach, 56_032, 12_064),
      off_reine("VENDING", :turn, 56_032, 32_032),
      off_reine("BALLSTAD", :approach, 64_000, 32_032),
      off_reine("MIDTVRAK", :wreck, 56_159, 26_000),
      off_reine("FJERN", :wreck, 56_400, 23_967),
      off_reine("TORSK", :ground, 59_999, 32_100),
      off_reine("FLUA", :rock, 54_000, 15_000),
      off_reine("FORBI", :rock, 64_500, 32_032),
      Mark { ..off_reine("MITT", :snag, 61_000, 32_100), is_private: true },
      off_reine("BUKTA", :anchorage, 57_056, 13_983),
    ],
    routes: [route("BALLSTAD", [1, 2, 3])],
  }

  one_box = """
    Merged 10 marks into 10 places. The farthest move is 0.0 m.
    Wrote 7 marks and 1 route for the old plotter, which holds 500 and 20.
    Left out 3 places and 0 routes outside the area.

    Area:
      67°50.000'N 013°10.000'E  68°00.000'N 013°20.000'E  3 places

    Brought from outside the area:
      BALLSTAD  4 marks, including 2 hazards

    Withheld as private:
      vito.wpt  1 mark, including 1 hazard

    """
  contents = """
    A file for the old plotter, with 7 marks and 1 route.

    Marks:
      FLUA      rock             67°54.000'N 013°15.000'E
      REINE     harbor approach  67°56.032'N 013°12.064'E
      VENDING   turning point    67°56.032'N 013°32.032'E
      BALLSTAD  harbor approach  68°04.000'N 013°32.032'E
      BAKOM     rock             68°04.224'N 013°32.300'E
      MIDTVRAK  wreck            67°56.159'N 013°26.000'E
      BUKTA     anchorage        67°57.056'N 013°13.983'E

    Routes:
      BALLSTAD  REINE > VENDING > BALLSTAD

    """
  three_boxes = """
    Merged 10 marks into 10 places. The farthest move is 0.1 m.
    Wrote 6 marks and 1 route for the new plotter, which holds 20,000 and 500.
    Left out 4 places and 0 routes outside the area.

    Area:
      67°55.500'N 013°10.000'E  67°56.500'N 013°13.000'E  1 place
      67°55.500'N 013°30.000'E  68°04.100'N 013°35.000'E  3 places
      67°00.000'N 001°30.000'W  67°10.000'N 000°30.000'E  0 places

    Brought from outside the area:
      BALLSTAD  2 marks, including 2 hazards

    Withheld as private:
      vito.wpt  1 mark, including 1 hazard

    """
  with_tool(() => {
    write_chart("vito.wpt", vito, :old)
    expect run_command(
      "combine vito.wpt -p old -t 25 --area 67:50N,13:10E,68:00N,13:20E -o reine.wpt"
    ) == CommandResult { stdout: one_box }
    expect run_command("show reine.wpt") == CommandResult { stdout: contents }
    expect run_command(
      "combine vito.wpt -p new -t 25 --area 67:55.5N,13:10E,67:56.5N,13:13E --area 67:55.5N,13:30E,68:04.1N,13:35E --area 67:00N,1:30W,67:10N,0:30E -o both.wpt"
    ) == CommandResult { stdout: three_boxes }
    too_wide =
      run_command("combine vito.wpt -p old -t 25 --area 67:50N,13:20E,68:00N,13:10E -o none.wpt")
    expect too_wide.exit_code == 2 and too_wide.stdout == "" and too_wide.stderr.contains("--area")
    expect run_command(
      "combine vito.wpt -p old -t 25 --area 68:00.5N,13:31E,68:01.5N,13:33E -o none.wpt"
    ) == failure(2, "there's no shared mark inside --area")
    expect read_file_bytes("none.wpt") is none
  })
}

test "a route whose stops fit but whose hazards don't is left out" with scenarios {
  snags = List.filled_by(
    497,
    n => off_reine("H{n + 1}", :snag, 45_024 + n / 25 * 256, 8000 + n % 25 * 256),
  )
  others = [
    off_reine("REINE", :approach, 56_032, 12_064),
    off_reine("VENDING", :turn, 56_032, 32_032),
    off_reine("BUKTA", :anchorage, 57_056, 13_983),
    off_reine("MIDTVRAK", :wreck, 56_159, 26_000),
    off_reine("TAREN", :rock, 55_900, 28_000),
    off_reine("TORSK", :ground, 57_951, 16_000),
    off_reine("VIKA", :anchorage, 57_951, 12_064),
  ]
  rocks = List.filled_by(8, n => off_reine("N{n + 1}", :rock, 69_983, 20_000 + n * 1000))
  routes = [route("UTOVER", [241, 242]), route("TIL BUKT", [241, 243])]
  expected = """
    Merged 512 marks into 512 places. The farthest move is 0.0 m.
    Wrote 500 marks and 1 route for the old plotter, which holds 500 and 20.
    Left out 11 places and 0 routes outside the area.

    Area:
      67°40.000'N 013°00.000'E  68°00.000'N 013°20.000'E  501 places

    Marks left out for lack of room:
      skarven.wpt  TORSK  fishing ground  67°57.951'N 013°16.000'E

    Routes left out:
      skarven.wpt  UTOVER  no room for its marks

    """
  with_tool(() => {
    write_chart("heft.wpt", Chart { marks: snags[..256], routes: [] }, :old)
    write_chart("skarven.wpt", Chart { marks: snags[256..] + others + rocks, routes }, :old)
    expect run_command(
      "combine heft.wpt skarven.wpt -p old -t 25 --area 67:40N,13:00E,68:00N,13:20E -o reine.wpt"
    ) == CommandResult { stdout: expected }
    expect run_command("combine heft.wpt skarven.wpt -p old -t 25 -o all.wpt") == failure(
      1,
      "there are 507 hazards after merging, and the old plotter holds 500 marks. Combine fewer files, or choose an area with --area",
    )
    expect read_file_bytes("all.wpt") is none
  })
}
