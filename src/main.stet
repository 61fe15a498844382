// The command line. This is the only module that touches files.
import cli
import io
import system
import ./gauge { Gauge }
import ./gauge_file
import ./rebuild
import ./report
import ./sample
import ./settings { Passes, SettleTime, Settings }
import ./units { Millimetres }

// Rebuilds a fuel gauge's table of depth against volume from its recorded sales.
type Command =
  | rebuild(gauge: cli.File, Options)  // propose a new table, and report losses
  | show(gauge: cli.File)              // print the table in a gauge file or a proposal
  | sample(SampleOptions)              // create a made-up gauge file to try

data Options {
  out: cli.File,                               // where to write the proposed table
  settle: SettleTime = settings.usual.settle,  // how long the fuel takes to rest after a delivery
  // how far readings of one level may differ
  noise: Noise = Millimetres.units(settings.usual.noise),
  passes: Passes = settings.usual.passes,  // how many trusted falls through a depth calibrate it
}

data SampleOptions {
  out: cli.File,  // the file to create
}

type Noise = Millimetres where 0 <= it.units <= units.max_depth, "has to be from 0 to 6553.5"

Command is cli.Cli
Options is cli.Cli { out as "-o --out", noise as "--noise MM" }
SampleOptions is cli.Cli { out as "-o --out" }

type Failure = no_evidence | bad_input(Text) | write_failed(Text)

fn rebuild_file(file: cli.File, options: Options) {
  // All that's saved is the proposal, and never over the gauge's own file.
  claim never uses files except [files.read, io.save]
  claim before io.save(path, contents, _) {
    io.is_same_file(file.path(), path) returned false
      and any rebuild.rebuild(_, _) returned rebuilt {
        contents == gauge_file.encode(rebuilt.proposal)
      }
  }

  gauge = read_gauge(file)
  out = options.out.path()
  is_input = io.is_same_file(file.path(), out) catch e { fail Failure.write_failed("{e}") }
  if is_input { fail Failure.bad_input("--out is the gauge's own file") }

  chosen = Settings { settle: options.settle, noise: options.noise.units, passes: options.passes }
  rebuilt = rebuild.rebuild(gauge, chosen) catch units.VolumeTooLarge(_) {
    fail Failure.bad_input("the sales call for a volume that's too large for the gauge's file")
  }

  has_table = rebuilt.is_any_depth_calibrated()
  if has_table {
    io.save(out, gauge_file.encode(rebuilt.proposal)) catch e { fail Failure.write_failed("{e}") }
  }

  print(report.of_rebuild(gauge, rebuilt))
  if not has_table { fail Failure.no_evidence }
}

fn read_gauge(file: cli.File) -> Gauge {
  contents = io.read(file.path()) catch e { fail Failure.bad_input("{e}") }
  gauge_file.decode(contents) catch damage {
    fail Failure.bad_input("can't use \"{file.text()}\": {damage.message}")
  }
}

fn print(text: Str) {
  io.with_stdout(add => add(text)) catch e {
    fail Failure.write_failed("the report is incomplete: {e}")
  }
}

// This never replaces a file, which might be a real gauge's.
fn save_sample(options: SampleOptions) {
  io.save_new(options.out.path(), gauge_file.encode(sample.month())) catch e {
    fail Failure.write_failed("{e}")
  }
}

fn run(command: Command) {
  match command {
    :rebuild(file, options) => rebuild_file(file, options)
    :show(file) => print(report.of_gauge(read_gauge(file)))
    :sample(options) => save_sample(options)
  }
}

fn report_error(exit_code: u8, message: Str) -> u8 {
  io.report(exit_code, "tankchart: {system.unquoted_line(message)}")
}

fn main() -> u8 {
  command = cli.read<Command>("tankchart") catch e { return cli.report(e) }
  run(command) catch failure {
    return match failure {
      :no_evidence => report_error(1, "no depth has enough evidence, so no table was written")
      :bad_input(message) => report_error(2, message)
      :write_failed(message) => report_error(3, message)
    }
  }

  0
}
