// The command line. This is the only module that touches files.
import cli
import io
import system
import ./gauge { Gauge }
import ./gauge_file
import ./report
import ./sample

// Rebuilds a fuel gauge's table of depth against volume from its recorded sales.
type Command =
  | show(gauge: cli.File)   // print the table in a gauge file or a proposal
  | sample(file: cli.File)  // create a made-up gauge file to try

Command is cli.Cli

type Failure = bad_input(Text) | write_failed(Text)

fn read_gauge(file: cli.File) -> Gauge {
  contents = io.read(file.path()) catch e { fail Failure.bad_input("{e}") }
  gauge_file.decode(contents) catch damage {
    fail Failure.bad_input("can't use \"{file.text()}\": {damage.message}")
  }
}

fn print(text: Str) {
  io.with_stdout(add => add(text)) catch e {
    fail Failure.write_failed("the report is incomplete: {e}")
  }
}

// This never replaces a file, which might be a real gauge's.
fn save_sample(file: cli.File) {
  io.save_new(file.path(), gauge_file.encode(sample.month())) catch e {
    fail Failure.write_failed("{e}")
  }
}

fn run(command: Command) {
  match command {
    :show(file) => print(report.of_gauge(read_gauge(file)))
    :sample(file) => save_sample(file)
  }
}

fn report_error(exit_code: u8, message: Str) -> u8 {
  io.report(exit_code, "tankchart: {system.unquoted_line(message)}")
}

fn main() -> u8 {
  command = cli.read<Command>("tankchart") catch e { return cli.report(e) }
  run(command) catch failure {
    return match failure {
      :bad_input(message) => report_error(2, message)
      :write_failed(message) => report_error(3, message)
    }
  }

  0
}
