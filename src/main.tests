// These tests run the real main on a simulated machine.
import server/scenarios { CommandResult, run_command, start_command, write_file }
import ./chart { Chart, Mark }
import ./plotter { Plotter }
import ./samples { mark, private_mark, route }

fn havbris() -> Chart {
  Chart {
    marks: [
      mark("Vrak ved Storholmen", :wreck, 0),
      mark("Innseiling Røst", :approach, 1000),
      private_mark("Bestefars plass", :ground, 2000),
      mark("Nordre bøye", :turn, 3000),
    ],
    routes: [route("Hjem til Røst", [3, 1]), route("Ut på feltet", [1, 2])],
  }
}

fn terna() -> Chart {
  Chart {
    marks: [mark("VRAK", :wreck, 10), mark("RØST", :approach, 1005), mark("HEFT", :snag, 4000)],
    routes: [route("RUNDE", [1, 2, 1])],
  }
}

// Saves a chart as that plotter would, in its own units.
fn write_chart(name: Str, chart: Chart, plotter: Plotter) {
  marks = chart.marks.map(each => Mark { ..each, position: each.position.rounded(plotter.unit) })
  write_file(name, chart_file.encode(Chart { marks, routes: chart.routes }, plotter))
}

// Runs a test's commands on a machine that has the two boats' files.
fn with_tool(scene: fn()) {
  scenarios.run(main, autostart: false, () => {
    write_chart("havbris", havbris(), :new)
    write_chart("terna", terna(), :old)
    scene()
  })
}

fn failure(exit_code: u8, message: Str) -> CommandResult {
  CommandResult { exit_code, stderr: "plotmerge: {message}\n" }
}

test "show lists a file's marks and routes" with scenarios {
  expected = """
    A file for the new plotter, with 4 marks and 2 routes.

    Marks:
      Vrak ved Storholmen  wreck            68°00.000'N 014°00.000'E
      Innseiling Røst      harbor approach  68°01.000'N 014°00.000'E
      Bestefars plass      fishing ground   68°02.000'N 014°00.000'E  private
      Nordre bøye          turning point    68°03.000'N 014°00.000'E

    Routes:
      Hjem til Røst  Nordre bøye > Innseiling Røst
      Ut på feltet   Innseiling Røst > Bestefars plass

    """
  with_tool(() => {
    expect run_command("show havbris") == CommandResult { stdout: expected }
  })
}

test "a name can't send codes to the terminal" with scenarios {
  with_tool(() => {
    chart = Chart { marks: [mark("a\u{1b}[2J\nb", :rock, 0)], routes: [] }
    write_chart("odd", chart, :new)
    expect run_command("show odd").stdout.contains("  a\u{fffd}[2J\u{fffd}b  rock")
  })
}

test "a file that can't be read is named" with scenarios {
  with_tool(() => {
    write_file("notes", "hello")
    expect run_command("show notes") == failure(2, `"notes": it isn't a plotter file`)
    expect run_command("show x") == failure(2, `"x": no such file or folder`)
  })
}

test "a reader that goes away ends the tool with 141" with scenarios {
  with_tool(() => {
    process = start_command("show havbris")
    process.close_output()
    expect process.wait_for_exit(1m) == 141
  })
}
