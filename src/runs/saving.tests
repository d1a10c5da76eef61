// Saving --out: which files may be replaced, and what a failure leaves behind.
import file_details
import sim
import server/scenarios {
  CommandResult, check_all_or_nothing, check_concurrent, main_host, read_file_bytes, run_command,
  write_file,
}
import ../chart { Chart, Mark }
import ../chart_file
import ../main { failure, terna, with_tool, write_chart }
import ../plotter { Plotter }
import ../samples { hex, mark }

test "an input is never replaced" with scenarios {
  with_tool(() => {
    before = read_file_bytes("havbris")
    expect run_command("combine terna havbris -p old -t 25 -o ./havbris{each("", " --replace")}")
      == failure(2, `--out would replace the input "havbris"`)
    expect read_file_bytes("havbris") == before
  })
}

test "a boat's file isn't replaced when the output's name is forgotten" with scenarios {
  with_tool(() => {
    before = read_file_bytes("havbris")
    expect run_command("combine -p new -t 25 -o havbris terna")
      == failure(2, `"havbris" already exists. Give --replace to replace it`)
    expect read_file_bytes("havbris") == before
  })
}

// Either plotter's file can hold this many marks.
type Flags = List<Bool> where it.size <= 500

test "a plotter's file is replaced only with --replace, and never if it has a private mark" (
  are_private: Flags,
  plotter: Plotter,
  replace: Bool,
) with scenarios {
  marks = are_private.map(is_private => Mark { ..mark("HEMMELIG", :ground, 0), is_private })
  with_tool(() => {
    write_chart("out", Chart { marks, routes: [] }, plotter)
    before = read_file_bytes("out")
    option = if replace { " --replace" } else { "" }
    fresh = run_command("combine terna -p old -t 25 -o fresh{option}")
    outcome = (run_command("combine terna -p old -t 25 -o out{option}"), read_file_bytes("out"))
    expect fresh.exit_code == 0
    expect outcome
      == if not replace {
        (failure(2, `"out" already exists. Give --replace to replace it`), before)
      } else if are_private.has(true) {
        (failure(2, `"out" has private marks, so it's never replaced`), before)
      } else {
        (fresh, read_file_bytes("fresh"))
      }
  })
}

test "a file that's damaged, or is no plotter's, is replaced with --replace and not without"
    with scenarios {
  with_tool(() => {
    whole = read_file_bytes("havbris") else panic("it was written")
    size = each(0, 3, whole.size - 1, whole.size + 1, chart_file.max_file_size + 1)
    var before = copy whole.first_items(size)
    before.grow_to(size, 0)
    write_file("out", before)

    // This refusal comes first, even where the tolerance can't be met.
    expect run_command("combine havbris -p old -t {each(0, 25)} -o out")
      == failure(2, `"out" already exists. Give --replace to replace it`)
    expect read_file_bytes("out") == before
    expect run_command("combine terna -p old -t 25 -o out --replace").exit_code == 0
    expect run_command("show out").stdout.starts_with("A file for the old plotter, with 3 marks")
  })
}

test "a file that can be written but not read isn't replaced" with scenarios {
  with_tool(() => {
    before = read_file_bytes("terna")
    main_host().edit_disk(disk => with Fs, Disk, FileInfo, FileControl = edit disk {
      file_details.chmod("terna", 0o200)
    })

    expect run_command("combine havbris -p old -t 25 -o terna --replace")
      == failure(2, `can't tell whether --out has private marks: "terna": access is denied`)
    expect read_file_bytes("terna") == before
  })
}

test "a boat's file that arrives during a run isn't replaced" with scenarios {
  with_tool(() => {
    boat = read_file_bytes("havbris") else panic("it was written")
    command = "combine terna -p old -t 25 -o out{each("", " --replace")}"
    operation = each(1..=40)
    (run, arrival) = sim.pause_at_file_operation(
      operation,
      1m,
      () => run_command(command),
      _ => write_file("out", boat),
    )
    if operation == 40 { expect arrival is none }  // So no operation was left out.
    if arrival is none { expect run.exit_code == 0 } else { expect read_file_bytes("out") == boat }
  })
}

test "a run that can't keep the rules leaves the output alone" with scenarios {
  with_tool(() => {
    write_file("out", "as it was")
    write_chart(
      "wrecks",
      Chart { marks: List.filled_by(501, n => mark("V", :wreck, n * 10)), routes: [] },
      :new,
    )
    expect run_command("combine wrecks -p old -t 10 -o out --replace") == failure(
      1,
      "there are 501 hazards after merging, and the old plotter holds 500 marks. Combine fewer files, or choose an area with --area",
    )
    expect run_command("combine terna havbris -p old -t 0 -o out --replace") == failure(
      1,
      `the old plotter can't store "Innseiling Røst" from "havbris" without moving it 0.1 m. A tolerance of 2 m is always enough`,
    )
    expect run_command("combine terna x -p old -t 9 -o out --replace")
      == failure(2, `"x": no such file or folder`)
    expect read_file_bytes("out") == copy "as it was".bytes
  })
}

test "an output that can't be written has its own exit code" with scenarios {
  with_tool(() => {
    expect run_command("combine terna -p old -t 5 -o nowhere/out")
      == failure(3, `"nowhere/out": no such file or folder`)
  })
}

test "whatever fails, the output is the old file or the new one" with scenarios {
  with_tool(() => {
    if each(true, false) { write_chart("out", terna(), :old) }
    check_all_or_nothing("combine havbris terna -p old -t 25 -o out --replace", reads: ["show out"])
  })
}

table Concurrent | arguments: Str {
  for_old        | "combine havbris terna -p old -t 25 -o out"
  for_new        | "combine terna -p new -t 25 -o out"
  replace_old    | "combine havbris terna -p old -t 25 -o out --replace"
  replace_new    | "combine terna -p new -t 25 -o out --replace"
  show           | "show out"
}

test "two commands at once act as if one ran after the other" (
  first: Concurrent,
  second: Concurrent,
) with scenarios {
  with_tool(() => check_concurrent(first.arguments, second.arguments))
}

// These two stay byte for byte, since `encode` didn't make them, and wouldn't give their ids. The
// fields are FORMAT.md's, and the test below shows what the files hold.
fn havbris_bytes() -> List<u8> {
  concat([
    hex("46504c54 02 0400 0200"),
    hex("0c00 7f167128 00000c08 01 00 04"),
    "Vrak",
    hex("0e00 00007c28 60410108 04 00 05"),
    "Reine",
    hex("0f00 7f7f7528 7f4e0408 07 00 05"),
    "Bøye",
    hex("1000 7f756928 00321b08 06 01 0c"),
    "Sildeskallen",
    hex("04"),
    "Hjem",
    hex("02 0f00 0e00"),
    hex("10"),
    "Til Sildeskallen",
    hex("03 0e00 0f00 1000"),
    hex("68243242"),
  ])
}

fn terna_bytes() -> List<u8> {
  concat([
    hex("46504c54 01 0002 0000"),
    hex("0004 003e417f 000c2d30 02 00"),
    "HEFT 1  ",
    hex("0005 003e3600 000c1600 03 00"),
    "FLUA    ",
    hex("37694b1d"),
  ])
}

test "two boats are combined, and then one of them, and neither's file is changed" with scenarios {
  both = """
    Merged 5 marks into 5 places. The farthest move is 0.7 m.
    Wrote 5 marks and 1 route for the old plotter, which holds 500 and 20.

    Routes left out:
      havbris.wpt  route 2  it uses a private mark

    Withheld as private:
      havbris.wpt  1 mark, including 0 hazards

    """
  one = """
    Merged 2 marks into 2 places. The farthest move is 0.0 m.
    Wrote 2 marks and 0 routes for the old plotter, which holds 500 and 20.

    """
  shared_marks = """
    A file for the old plotter, with 2 marks and 0 routes.

    Marks:
      HEFT 1  snagged gear  67°59.999'N 013°18.000'E
      FLUA    rock          67°57.056'N 013°12.064'E

    """
  own_marks = """
    A file for the new plotter, with 4 marks and 2 routes.

    Marks:
      Vrak          wreck            67°51.000'N 013°30.025'E
      Reine         harbor approach  67°55.291'N 013°25.800'E
      Bøye          turning point    67°52.734'N 013°27.000'E
      Sildeskallen  fishing ground   67°48.000'N 013°36.000'E  private

    Routes:
      Hjem              Bøye > Reine
      Til Sildeskallen  Reine > Bøye > Sildeskallen

    """
  with_tool(() => {
    write_file("havbris.wpt", havbris_bytes())
    write_file("terna.wpt", terna_bytes())
    before = (read_file_bytes("havbris.wpt"), read_file_bytes("terna.wpt"))
    expect run_command("combine -p old -t 25 -o terna.wpt havbris.wpt")
      == failure(2, `"terna.wpt" already exists. Give --replace to replace it`)
    expect run_command("combine -p old -t 25 --replace -o havbris.wpt terna.wpt")
      == failure(2, `"havbris.wpt" has private marks, so it's never replaced`)
    expect run_command("combine terna.wpt havbris.wpt -p old -t 25 --replace -o terna.wpt")
      == failure(2, `--out would replace the input "terna.wpt"`)
    expect run_command("combine havbris.wpt terna.wpt -p old -t 25 -o shared.wpt")
      == CommandResult { stdout: both }
    expect run_command("combine terna.wpt -p old -t 25 -o shared.wpt --replace")
      == CommandResult { stdout: one }
    expect run_command("show shared.wpt") == CommandResult { stdout: shared_marks }
    expect run_command("show havbris.wpt") == CommandResult { stdout: own_marks }
    expect (read_file_bytes("havbris.wpt"), read_file_bytes("terna.wpt")) == before
  })
}
