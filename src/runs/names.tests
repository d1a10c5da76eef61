// The names that marks and routes get in the combined file.
import server/scenarios { CommandResult, run_command, write_file }
import ../chart { Chart }
import ../main { with_tool, write_chart }
import ../plotter { Plotter }
import ../samples { hex, mark_at, route }

// This stays byte for byte, since `encode` didn't make it. It has one snag and two rocks.
fn foreign_names() -> List<u8> {
  concat([
    hex("46504c54 02 0300 0000"),
    hex("1200 7f167128 00000c08 02 00 06"),
    "Pawła",
    hex("1300 00007c28 60410108 03 00 0b"),
    "Čuâǥǥas",
    hex("1400 7f7f7528 7f4e0408 03 00 08"),
    "Skjæ\u{308}r",
    hex("5e764e6d"),
  ])
}

test "Polish and Sámi names reach the old plotter whole" with scenarios {
  expected = """
    Merged 3 marks into 3 places. The farthest move is 0.7 m.
    Wrote 3 marks and 0 routes for the old plotter, which holds 500 and 20.

    Marks kept:
      vito.wpt  Pawła    -> PAWLA    moved 0.4 m
      vito.wpt  Čuâǥǥas  -> CUAGGAS  moved 0.7 m
      vito.wpt  Skjæ\u{308}r    -> SKJÆR    moved 0.2 m

    """
  with_tool(() => {
    write_file("vito.wpt", foreign_names())
    expect run_command("combine vito.wpt -p old -t 25 -o shared.wpt --details")
      == CommandResult { stdout: expected }
  })
}

// A name in the boat's file, and what it becomes.
type Renaming = (Text, Text)

// The named marks lie at these latitudes in turn, too far apart to merge. Beside each is how many
// meters the old plotter's units move it.
const spots: List<(F64, Text)> = [
  (67.8199167, "0.1"),
  (67.8300000, "0.1"),
  (67.8395775, "0.7"),
  (67.8499967, "0.4"),
  (67.8592383, "0.6"),
  (67.8700032, "0.4"),
  (67.8788991, "0.2"),
  (67.8900000, "0.1"),
  (67.8985599, "0.8"),
]

// Combines a file with these names, and checks the whole report. The marks are snagged gear.
fn expect_names(plotter: Plotter, marks: [Renaming], routes: [Renaming] = []) {
  chart = Chart {
    marks: List.filled_by(marks.size, at => mark_at(marks[at].0, :snag, spots[at].0, 13.500416)),
    routes: routes.map(((name, _)) => route(name, [0, 1])),
  }

  with_tool(() => {
    write_chart("vito.wpt", chart, :new)
    expect run_command("combine vito.wpt -p {plotter.name} -t 25 -o shared.wpt --details")
      == CommandResult { stdout: expected_report(plotter, marks, routes) }
  })
}

fn expected_report(plotter: Plotter, marks: [Renaming], routes: [Renaming]) -> Text {
  moves = spots[..marks.size].map(((_, move)) => if plotter is :old { move } else { "0.0" })
  holds = if plotter is :old { "500 and 20" } else { "20,000 and 500" }
  var report = """
    Merged {marks.size} marks into {marks.size} places. The farthest move is {moves.max() else ""} m.
    Wrote {marks.size} marks and {routes.size.with_noun("route", "routes")} for the {plotter.name} plotter, which holds {holds}.

    Marks kept:

    """
  names = padded(marks.map(each => each.0))
  shorts = padded(marks.map(each => each.1))
  for at, move in moves {
    report.add("  vito.wpt  {names[at]}  -> {shorts[at]}  moved {move} m\n")
  }

  if not routes.is_empty() { report.add("\nRoutes kept:\n") }
  for (name, short) in routes { report.add("  vito.wpt  {name}  -> {short}\n") }
  report
}

fn padded(column: [Text]) -> List<Text> {
  width = column.map(cell => cell.char_count()).max() else 0
  column.map(cell => cell.pad_end(width))
}

test "a decimal number in a name stays or goes whole" with scenarios {
  marks: List<Renaming> = [
    ("Heft 2023 12,5 m", "2023"),
    ("Heft 2023 12 m", "2023 12"),
    ("Heft 1987 0,75 nm", "1987"),
    ("Heft 12345 3/4", "12345"),
    ("Heft 12,5 m", "12.5 M"),
    ("Heft 12.03.2024", "12.03"),
  ]
  expect_names(:old, marks, routes: [("Trekk 2024 10.5 nm", "2024")])
}

test "a clash of names doesn't cut a number" with scenarios {
  marks: List<Renaming> = [
    ("Heft 1234567", "1234567"),
    ("Heft 1234567", "HEFT#2"),
    ("Heft 68,1502", "68.1502"),
    ("Heft 68,1502", "HEFT#3"),
    ("257012340", "25701234"),
    ("257012340", "HEFT#4"),
    ("Bøyen 12", "BØYEN 12"),
    ("Bøyen 12", "BØY 12#2"),
  ]
  expect_names(:old, marks)
}

test "an apostrophe doesn't join two numbers on the old plotter" with scenarios {
  marks: List<Renaming> = [
    ("Heft 12'5", "12 5"),
    ("Heft 125", "HEFT 125"),
    ("Heft 68°09’5", "68 09 5"),
    ("Per's", "PERS"),
  ]
  expect_names(:old, marks, routes: [("Led 3'5", "LED 3 5")])
}

test "the new plotter keeps a name that fits, and a whole decimal number or none of it"
    with scenarios {
  marks: List<Renaming> = [
    ("1111 2222 3333 4444 5555 66 12,5", "1111 2222 3333 4444 5555 66 12,5"),
    ("1111 2222 3333 4444 5555 66 12,5", "1111 2222 3333 4444 5555 66#2"),
    ("Heft 12'5", "Heft 12'5"),
    ("Ikkje ankre søraust", "Ikkje ankre søraust"),
  ]
  expect_names(:new, marks)
}

test "a name that says \"ikke\" still says it" with scenarios {
  marks: List<Renaming> = [
    ("Ikke ankre nord", "IKKE N"),
    ("Ikke ankre", "IKKE ANK"),
    ("Ikke ankre", "IKKE#2"),
    ("Ikkje trål her", "IKKE HER"),
    ("Heft 12 ikke funnet", "12 IKKE"),
    ("Ikke garn 2024", "IKKE GAR"),
    ("Rikkeholmen nord", "RIKKEH N"),
  ]
  expect_names(:old, marks, routes: [("Ikke ved fjære", "IKKE FJÆ")])
}

test "a bearing in a name still points the same way" with scenarios {
  marks: List<Renaming> = [
    ("Heft søraust av Røst", "SØ RØST"),
    ("Heft nord-øst av Røst", "NØ RØST"),
    ("Heft sydvest av Røst", "SV RØST"),
    ("Heft aust av Røst", "Ø RØST"),
    ("Heft vestnordvest av Værøy", "VNV VÆRØ"),
    ("Heft ØNØ av Skrova 2", "ØNØ 2"),
    ("Sørvestre Flua", "SV FLUA"),
    ("Nord-øst", "NORD-ØST"),
    ("Heft nordvest Skrova", "NV SKROV"),
  ]
  expect_names(:old, marks)
}

test "names that clash, are blank or have signs that the old plotter lacks" with scenarios {
  marks: List<Renaming> = [
    ("Storholmen", "STORHO#2"),
    ("STORHOLM", "STORHOLM"),
    ("?", "HEFT"),
    ("Heft sør vest Skrova 12345", "V 12345"),
    ("Værøy-sør", "VÆRØY-S"),
    ("Heft 68°09',5", "68 09 .5"),
    ("Þór 1½", "TOR 1"),
    ("Heft 68,1502345", "68.15023"),
  ]
  expect_names(:old, marks)
}
