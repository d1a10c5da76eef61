// The command line and the files. No other module reaches outside the program.
import cli
import io
import system
import ./area { Bounds }
import ./chart { Chart }
import ./chart_file { ChartFile }
import ./combine { NothingInside, combine }
import ./fit { TooManyHazards }
import ./listing
import ./merge { TooCoarse }
import ./plotter { Plotter, Room, limits_of }
import ./pool { Pool }
import ./promises { has_only_shared_marks, has_only_whole_routes, keeps_marks, room_in }
import ./report

// Both ways of saving keep the same promises.
claim before io.save_new(path, bytes, _) {
  was_asked_for(path, bytes) and is_no_input(path) and is_apart_from_report(path)
}

claim before io.save(path, bytes, _) {
  was_asked_for(path, bytes) and is_no_input(path) and is_apart_from_report(path)
}

// A file is only replaced if the command line said --replace, and never if it has a private mark.
claim before io.save(path, _, _) {
  any cli.read<Command>(_, _, _, _, _) returned :combine(_, options) {
    was_no_ordinary_file(path) or (options.replace and had_no_private_mark(path))
  }
}

claim never uses files except [files.read, io.save_new, io.save]

// Combines boats' waypoint and route files into one that fits a chosen plotter.
type Command =
  | combine(files: Files, Options)  // merge files into one to share. Earlier files come first
  | show(file: cli.File)            // list a file's marks and routes, including private marks

type Files = List<cli.File> where it.size > 0

data Options {
  plotter: Plotter,    // the plotter that will load the file
  tolerance: u32,      // the farthest that a mark may move, in whole meters
  area: List<Bounds>,  // keep to this box, as in 67:50N,13:00E,68:10.5N,14:30E
  spare: Size?,        // leave room on the plotter for at least N more marks
  out: cli.File,       // the file to write
  replace: Bool,       // replace that file if it exists, unless it has private marks
  details: Bool,       // also list each kept mark's new name, and how far it moved
}
  where (spare else 0) < limits_of(plotter).marks,
    "--spare must be less than the marks that the plotter holds: 500 for old, and 20,000 for new"

Command is cli.Cli

Options is cli.Cli {
  plotter as "-p --plotter",
  tolerance as "-t --tolerance METERS",
  area as "--area SOUTH,WEST,NORTH,EAST",
  spare as "--spare N",
  out as "-o --out"
}

// The ways that a run can fail. Each one holds the message for the user.
type Failure = cannot_fit(Text) | bad_input(Text) | write_failed(Text)

// The only thing that's ever written is what the command line asked for, where it asked for it.
spec fn was_asked_for(path: Path, bytes: [u8]) -> Bool {
  any cli.read<Command>(_, _, _, _, _) returned :combine(files, options) {
    path == options.out.path() and is_combination(bytes, files, options)
  }
}

// An input is never replaced.
spec fn is_no_input(path: Path) -> Bool {
  any cli.read<Command>(_, _, _, _, _) returned :combine(files, _) {
    every file in files { io.is_same_file(file.path(), path) returned false }
  }
}

// The file is never saved where the report goes, unless that's a device such as /dev/null.
spec fn is_apart_from_report(path: Path) -> Bool {
  io.is_same_file(path, standard_output()) returned false
    or any io.stat(checked) returned some(found) { checked == path and found.kind is :char_device }
}

// The bytes hold exactly the chart that `combine` made from these files, with these options, and
// that chart keeps the promises.
spec fn is_combination(bytes: [u8], files: [cli.File], options: Options) -> Bool {
  any combine(pool, plotter, room, tolerance, area) returned combined {
    were_read(pool.charts, files)
      and plotter == options.plotter
      and room.holds == limits_of(plotter)
      and room.spare == (options.spare else 0)
      and tolerance == 1000 * options.tolerance
      and area == options.area
      and chart_file.decode(bytes) == ChartFile { plotter, chart: combined.chart }
      and room_in(combined.chart, plotter) >= (options.spare else 0)
      and keeps_marks(combined.chart, pool.charts, room, tolerance, area)
      and has_only_shared_marks(combined.chart, pool.charts, plotter)
      and has_only_whole_routes(combined.chart, pool.charts, plotter, tolerance)
  }
}

// There's one chart for each file, in order, and it's what that file held.
spec fn were_read(charts: [Chart], files: [cli.File]) -> Bool {
  charts.size == files.size and every index, file in files { was_read(charts[index], file) }
}

spec fn was_read(chart: Chart, file: cli.File) -> Bool {
  any io.read(path, _) returned bytes {
    path == file.path() and chart_file.decode(bytes) returns held and held.chart == chart
  }
}

spec fn was_no_ordinary_file(path: Path) -> Bool {
  last io.stat(checked) returned found and checked == path and found?.kind != :file
}

// No plotter's file is larger than `max_file_size`.
spec fn had_no_private_mark(path: Path) -> Bool {
  (last io.read(checked, _) returned bytes and checked == path and not holds_private_mark(bytes))
    or any io.read(tried, limit) failed problem {
      tried == path and limit == chart_file.max_file_size and problem.reason is :too_large
    }
}

spec fn holds_private_mark(bytes: [u8]) -> Bool {
  chart_file.decode(bytes) returns held and any mark in held.chart.marks { mark.is_private }
}

spec fn has_saved_and_told(files: [cli.File]) -> Bool {
  (io.save_new returned _ or io.save returned _)
    and any combine(pool, _, room, _, _) returned combined {
      any print(text) returned _ {
        text == report.left_out(pool, combined, names_of(files), room.holds)
      }
    }
}

spec fn has_told_room(options: Options) -> Bool {
  options.spare is none or any combine(_, _, _, _, _) returned combined {
    any print(text) returned _ { text == report.room_left(combined.chart, options.plotter) }
  }
}

fn read_chart_file(file: cli.File) -> ChartFile fails Failure {
  claim if succeeds { was_read(result.chart, file) }

  bytes = io.read(file.path(), chart_file.max_file_size) catch e { fail Failure.bad_input("{e}") }
  chart_file.decode(bytes) catch damage {
    fail Failure.bad_input("\"{file.text()}\": {damage.message}")
  }
}

fn print(text: Str) fails Failure {
  claim if succeeds { io.printed() == text.bytes }

  io.with_stdout(add => add(text)) catch e {
    fail Failure.write_failed("the listing is incomplete: {e}")
  }
}

fn standard_output() -> Path { "/dev/stdout" }

// The report would be added to the file, or be lost when the file is replaced.
fn refuse_standard_output(out: cli.File) fails Failure {
  is_same = io.is_same_file(out.path(), standard_output()) catch e {
    fail Failure.write_failed("{e}")
  }

  if not is_same { return }

  found = io.stat(out.path()) catch e { fail Failure.write_failed("{e}") }
  if found?.kind != :char_device {
    fail Failure.bad_input("--out is standard output, where the report goes")
  }
}

// Not even --replace lets an input be replaced, whatever name or link --out has for it.
fn refuse_input_as_output(file: cli.File, out: cli.File) fails Failure {
  is_same = io.is_same_file(file.path(), out.path()) catch e { fail Failure.bad_input("{e}") }
  if is_same {
    fail Failure.bad_input("--out would replace the input \"{file.text()}\"")
  }
}

// Replacing a boat's file with a shared one would destroy its private marks, so a file that has any
// is never replaced. A boat's file can't always be told from an earlier result, so any other file
// needs --replace.
fn refuse_protected_file(options: Options) fails Failure {
  out = options.out
  found = io.stat(out.path()) catch e { fail Failure.write_failed("{e}") }
  if found?.kind != :file { return }
  if not options.replace {
    fail Failure.bad_input("\"{out.text()}\" already exists. Give --replace to replace it")
  }

  bytes = io.read(out.path(), chart_file.max_file_size) catch e {
    if e.reason is :too_large { return }  // So it's no plotter's.
    fail Failure.bad_input("can't tell whether --out has private marks: {e}")
  }

  held = chart_file.decode(bytes) catch _ { return }
  if held.chart.marks.any(mark => mark.is_private) {
    fail Failure.bad_input("\"{out.text()}\" has private marks, so it's never replaced")
  }
}

// Returns false if the name is taken, even by a file that arrives during the save.
fn save_if_free(path: Path, bytes: [u8]) -> Bool fails io.Error {
  if io.exists(path) { return false }
  io.save_new(path, bytes) catch io.Error { reason: :exists, .. } { return false }
  true
}

fn save_output(options: Options, bytes: [u8]) fails Failure | io.Error {
  if save_if_free(options.out.path(), bytes) { return }
  refuse_protected_file(options)  // It may have arrived or changed since the run began.
  io.save(options.out.path(), bytes)
}

fn read_pool(files: [cli.File], out: cli.File) -> Pool fails Failure {
  claim if succeeds { were_read(result.charts, files) }
  claim if succeeds {
    every file in files { io.is_same_file(file.path(), out.path()) returned false }
  }

  var pool = Pool.new()
  for file in files {
    refuse_input_as_output(file, out)
    pool.add(read_chart_file(file).chart)
  }

  pool
}

fn names_of(files: [cli.File]) -> List<Text> {
  claim result.size == files.size and every index, file in files { result[index] == file.text() }

  files.map(file => copy file.text())
}

fn combine_files(files: [cli.File], options: Options) fails Failure {
  claim if succeeds { has_saved_and_told(files) and has_told_room(options) }

  refuse_standard_output(options.out)
  pool = read_pool(files, options.out)
  refuse_protected_file(options)
  plotter = options.plotter
  room = Room { holds: limits_of(plotter), spare: options.spare else 0 }
  file_names = names_of(files)
  tolerance = Int(options.tolerance) * 1000
  combined = combine(pool, plotter, room, tolerance, options.area) catch e {
    fail match e {
      TooCoarse(problem) =>
        Failure.cannot_fit(report.too_coarse(problem, pool, file_names, plotter))
      NothingInside(_) => Failure.bad_input("there's no shared mark inside --area")
      TooManyHazards(problem) =>
        Failure.cannot_fit(report.too_many_hazards(problem, plotter, options.area))
    }
  }

  save_output(options, chart_file.encode(combined.chart, plotter)) catch io.Error(e) {
    fail Failure.write_failed("{e}")
  }

  print(report.summary(pool, combined, plotter))
  if options.spare is not none { print(report.room_left(combined.chart, plotter)) }
  print(report.area_summary(pool, combined, options.area))
  print(report.left_out(pool, combined, file_names, room.holds))
  if options.details { print(report.details(pool, combined, file_names)) }
}

fn run(command: Command) fails Failure {
  match command {
    :combine(files, options) => combine_files(files, options)
    :show(file) => print(listing.contents(read_chart_file(file)))
  }
}

fn report_error(exit_code: u8, message: Str) -> u8 {
  io.report(exit_code, "plotmerge: {system.unquoted_line(message)}")
}

fn main() -> u8 {
  // A combine that exits with 0 has saved its file, and printed what it left out. With --spare, it
  // has also printed the room that's left.
  claim combine.combine.calls.size <= 1
  claim if result == 0 {
    after cli.read<Command>(_, _, _, _, _) returned :combine(files, options) {
      has_saved_and_told(files) and has_told_room(options)
    }
  }

  command = cli.read<Command>("plotmerge") catch e { return cli.report(e) }
  run(command) catch failure {
    return match failure {
      :cannot_fit(message) => report_error(1, message)
      :bad_input(message) => report_error(2, message)
      :write_failed(message) => report_error(3, message)
    }
  }

  0
}
