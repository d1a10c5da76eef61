// The simulated machine on which the tests in runs/ run the real main.
import server/scenarios { CommandResult, write_file }
import ./chart { Mark }
import ./samples { mark, private_mark, route }

pub fn havbris() -> Chart {
  Chart {
    marks: [
      mark("Vrak ved Storholmen", :wreck, 0),
      mark("Innseiling Røst", :approach, 1000),
      private_mark("Bestefars plass", :ground, 2000),
      mark("Nordre bøye", :turn, 3000),
    ],
    routes: [route("Hjem til Røst", [3, 1]), route("Ut på feltet", [1, 2])],
  }
}

pub fn terna() -> Chart {
  Chart {
    marks: [mark("VRAK", :wreck, 10), mark("RØST", :approach, 1005), mark("HEFT", :snag, 4000)],
    routes: [route("RUNDE", [1, 2, 1])],
  }
}

// Saves a chart as that plotter would, in its own units.
pub fn write_chart(name: Str, chart: Chart, plotter: Plotter) {
  marks = chart.marks.map(each => Mark { ..each, position: each.position.rounded(plotter.unit) })
  write_file(name, chart_file.encode(Chart { marks, routes: chart.routes }, plotter))
}

// Runs a test's commands on a machine that has the two boats' files.
pub fn with_tool(scene: fn()) {
  scenarios.run(main, autostart: false, () => {
    write_chart("havbris", havbris(), :new)
    write_chart("terna", terna(), :old)
    scene()
  })
}

pub fn failure(exit_code: u8, message: Str) -> CommandResult {
  CommandResult { exit_code, stderr: "plotmerge: {message}\n" }
}
