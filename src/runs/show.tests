// The show command.
import server/scenarios { CommandResult, run_command, start_command, write_file }
import ../chart { Chart }
import ../main { failure, with_tool, write_chart }
import ../samples { mark }

test "show lists a file's marks and routes" with scenarios {
  expected = """
    A file for the new plotter, with 4 marks and 2 routes.

    Marks:
      Vrak ved Storholmen  wreck            68°00.000'N 014°00.000'E
      Innseiling Røst      harbor approach  68°01.000'N 014°00.000'E
      Bestefars plass      fishing ground   68°02.000'N 014°00.000'E  private
      Nordre bøye          turning point    68°03.000'N 014°00.000'E

    Routes:
      Hjem til Røst  Nordre bøye > Innseiling Røst
      Ut på feltet   Innseiling Røst > Bestefars plass

    """
  with_tool(() => {
    expect run_command("show havbris") == CommandResult { stdout: expected }
  })
}

test "a name can't send codes to the terminal" with scenarios {
  with_tool(() => {
    chart = Chart { marks: [mark("a\u{1b}[2J\nb", :rock, 0)], routes: [] }
    write_chart("odd", chart, :new)
    expect run_command("show odd").stdout.contains("  a\u{fffd}[2J\u{fffd}b  rock")
  })
}

test "a file that can't be read is named" with scenarios {
  with_tool(() => {
    write_file("notes", "hello")
    expect run_command("show notes") == failure(2, `"notes": it isn't a plotter file`)
    expect run_command("show x") == failure(2, `"x": no such file or folder`)
  })
}

test "a reader that goes away ends the tool with 141" with scenarios {
  with_tool(() => {
    process = start_command("show havbris")
    process.close_output()
    expect process.wait_for_exit(1m) == 141
  })
}
