// The command line and the files. No other module reaches outside the program.
import cli
import io
import system
import ./chart_file { ChartFile }
import ./listing

// Combines boats' waypoint and route files into one that fits a chosen plotter.
type Command =
  | show(file: cli.File)  // list a file's marks and routes, including private marks

Command is cli.Cli

// The ways that a run can fail. Each one holds the message for the user.
type Failure = bad_input(Text) | write_failed(Text)

fn read_chart_file(file: cli.File) -> ChartFile fails Failure {
  bytes = io.read(file.path(), chart_file.max_file_size) catch e { fail Failure.bad_input("{e}") }
  chart_file.decode(bytes) catch damage {
    fail Failure.bad_input("\"{file.text()}\": {damage.message}")
  }
}

fn print(text: Str) fails Failure {
  io.with_stdout(add => add(text)) catch e {
    fail Failure.write_failed("the listing is incomplete: {e}")
  }
}

fn run(command: Command) fails Failure {
  match command {
    :show(file) => print(listing.contents(read_chart_file(file)))
  }
}

fn report_error(exit_code: u8, message: Str) -> u8 {
  io.report(exit_code, "plotmerge: {system.unquoted_line(message)}")
}

fn main() -> u8 {
  command = cli.read<Command>("plotmerge") catch e { return cli.report(e) }
  run(command) catch failure {
    return match failure {
      :bad_input(message) => report_error(2, message)
      :write_failed(message) => report_error(3, message)
    }
  }

  0
}
