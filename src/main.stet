// The command line. This is the only module that touches files.
import cli
import io
import system
import ./audit
import ./gauge { Gauge, History }
import ./gauge_file { file_bytes }
import ./moving { Known }
import ./notes { Note }
import ./periods { describe_the_log }
import ./rebuild { Rebuilt }
import ./report
import ./sample
import ./settings { Passes, SettleTime, Settings }
import ./units { Depth, Millimetres, millimetres }

// Rebuilds a fuel gauge's table of depth against volume from its recorded sales.
type Command =
  | rebuild(gauge: cli.File, Options)  // propose a new table, and report losses
  | show(gauge: cli.File)              // print the table in a gauge file or a proposal
  | sample(SampleOptions)              // create a made-up gauge file to try

data Options {
  out: cli.File,                               // where to write the proposed table
  settle: SettleTime = settings.usual.settle,  // how long the fuel takes to rest after a delivery
  // how far readings of one level may differ
  noise: Noise = Millimetres.units(settings.usual.noise),
  passes: Passes = settings.usual.passes,  // how many trusted falls through a depth calibrate it
  notes: cli.File?,  // delivery notes, to check the deliveries and the stock against
  known: Known?,  // the true volume at one depth, to move the table to
}

data SampleOptions {
  out: cli.File,  // the file to create
}

type Noise = Millimetres where 0 <= it.units <= units.max_depth, "has to be from 0 to 6553.5"

Command is cli.Cli

Options is cli.Cli {
  out as "-o --out", noise as "--noise MM", known as "--known MM,LITRES"
}

SampleOptions is cli.Cli { out as "-o --out" }

type Failure = bad_input(Text) | write_failed(Text)

// The report was printed, but there was no table to save. Unlike a Failure, this can only come at
// the end of a rebuild.
data NoEvidence {}

// A file is only ever written by saving a proposal, or by creating a sample under a free name.
claim never uses files except [files.read, save_proposal, io.save_new]

// What's saved is the proposal for the file and the options on the command line. It goes where
// --out says, and never over the gauge's own file.
claim before save_proposal(path, contents) {
  any cli.read<Command>(_, _, _, _, _) returned command {
    command is :rebuild(file, options)
      and path == options.out.path()
      and io.is_same_file(file.path(), path) returned false
      and any io.read(from, _) returned input {
        from == file.path() and any rebuild.rebuild(gauge, chosen, known) returned rebuilt {
          input == file_bytes(gauge)
            and are_from(chosen, options)
            and known == options.known
            and rebuilt.is_any_depth_calibrated()
            and contents == file_bytes(rebuilt.proposal)
        }
      }
  }
}

// Nothing is saved unless any notes were read without a fault, and never over them.
claim before save_proposal(path, _) {
  any cli.read<Command>(_, _, _, _, _) returned command {
    command is :rebuild(_, options)
      and if options.notes is some(file) {
        read_notes(options.notes) returned _ and io.is_same_file(file.path(), path) returned false
      }
  }
}

// Nor is any other plain file replaced, unless nothing would be lost but a sound proposal.
claim before io.save(path, _, _) {
  (any io.stat(at) returned found { at == path and found?.kind != :file })
    or every contents: List<u8> {
      if io.holds(path.display(), contents) { is_expendable(contents) }
    }
}

spec fn is_expendable(contents: [u8]) -> Bool {
  contents.size == 0 or any gauge: Gauge {
    contents == file_bytes(gauge) and gauge.history == History {}
  }
}

spec fn are_from(chosen: Settings, options: Options) -> Bool {
  chosen.settle == options.settle
    and chosen.noise == options.noise.units
    and chosen.passes == options.passes
}

fn rebuild_file(file: cli.File, options: Options) {
  claim never uses files except [files.read, save_proposal]

  // Success means that a table was saved. With or without one, the report is on that same rebuild.
  claim if succeeds { save_proposal returned _ }
  claim rebuild.rebuild.calls.size <= 1
  claim before rebuild.rebuild(_, _, known) { known == options.known }
  claim if succeeds or fails NoEvidence(_) {
    any io.read(from, _) returned input {
      from == file.path() and any rebuild.rebuild(gauge, chosen, _) returned rebuilt {
        input == file_bytes(gauge)
          and are_from(chosen, options)
          and succeeds == rebuilt.is_any_depth_calibrated()
          and any read_notes(given) returned noted {
            given == options.notes and io.printed() == report_on(gauge, rebuilt, noted, chosen)
          }
      }
    }
  }

  gauge = read_gauge(file)
  refuse_above_the_top(options.known, gauge.chart.height())
  noted = read_notes(options.notes)
  out = options.out.path()
  if options.notes is some(input) { refuse_an_input(input, out, "--out is the notes file") }
  refuse_an_input(file, out, "--out is the gauge's own file")
  refuse_to_destroy(out) catch io.Error(e) { fail Failure.write_failed("{e}") }

  chosen = Settings { settle: options.settle, noise: options.noise.units, passes: options.passes }
  rebuilt = rebuild.rebuild(gauge, chosen, options.known) catch e {
    fail Failure.bad_input(match e {
      units.VolumeTooLarge(_) => "the sales call for a volume that's too large for the gauge's file"
      moving.Misfit(misfit) => "--known {misfit.message}"
    })
  }

  has_table = rebuilt.is_any_depth_calibrated()
  if has_table {
    save_proposal(out, gauge_file.encode(rebuilt.proposal)) catch io.Error(e) {
      fail Failure.write_failed("{e}")
    }
  }

  print(report_on(gauge, rebuilt, noted, chosen))

  // The claim on the report is slow to find this.
  prove io.printed() == report_on(gauge, rebuilt, noted, chosen)
  if not has_table { fail NoEvidence {} }
}

// Notes can only add to the end of the report.
fn report_on(gauge: Gauge, rebuilt: Rebuilt, noted: List<Note>?, chosen: Settings) -> Text {
  proved require describe_the_log(rebuilt.periods(), gauge.history, gauge.chart, chosen)
  claim result.starts_with(report.of_rebuild(gauge, rebuilt))
  claim if noted is none { result == report.of_rebuild(gauge, rebuilt) }

  audited = noted.map(all => audit.check(all, gauge, rebuilt, chosen))
  report.in_full(gauge, rebuilt, audited)
}

fn save_proposal(out: Path, contents: [u8]) {
  claim never uses files except [files.read, io.save, io.save_new]
  claim before io.save(path, saved, _) { path == out and saved == contents }
  claim before io.save_new(path, saved, _) { path == out and saved == contents }
  claim if succeeds { io.save returned _ or io.save_new returned _ }

  // A file may have appeared since the first check, and may take a free name at any moment.
  if not io.exists(out) {
    {
      io.save_new(out, contents)
      return
    } catch io.Error { reason: :exists, .. } {}
  }

  refuse_to_destroy(out)
  io.save(out, contents)
}

fn refuse_above_the_top(known: Known?, top: Depth) {
  claim fails == (known is some(given) and given.depth > top)

  if known is some(given) and given.depth > top {
    fail Failure.bad_input(
      "--known is above the top of the tank, which is at {millimetres(top)} mm"
    )
  }
}

fn refuse_an_input(input: cli.File, out: Path, message: Str) {
  is_input = io.is_same_file(input.path(), out) catch e { fail Failure.write_failed("{e}") }
  if is_input { fail Failure.bad_input(message) }
}

// Only a plain file is read, since a pipe or a terminal could keep the command waiting.
fn refuse_to_destroy(out: Path) {
  if io.stat(out)?.kind != :file { return }
  file = io.open(out)
  if file.size() == 0 { return }

  // This comes first, so that a large file of another kind isn't read whole.
  if file.read_exact(0, gauge_file.magic.size) != gauge_file.magic.bytes {
    fail Failure.bad_input("--out holds something other than a proposal")
  }

  if not is_proposal(file.read_all()) {
    fail Failure.bad_input("--out is a gauge file, and not a proposal")
  }
}

fn is_proposal(contents: [u8]) -> Bool {
  gauge = gauge_file.decode(contents) catch _ { return false }
  gauge.history == History {}
}

fn read_gauge(file: cli.File) -> Gauge {
  contents = io.read(file.path()) catch e { fail Failure.bad_input("{e}") }
  gauge_file.decode(contents) catch damage {
    fail Failure.bad_input("can't use \"{file.text()}\": {damage.message}")
  }
}

fn read_notes(given: cli.File?) -> List<Note>? {
  claim if succeeds and given is none { result is none }
  claim if succeeds and given is some(file) {
    any io.read(from, _) returned input { from == file.path() and result == notes.parse(input) }
  }

  file = try given
  contents = io.read(file.path()) catch e { fail Failure.bad_input("{e}") }
  notes.parse(contents) catch bad {
    fail Failure.bad_input(
      "can't use \"{file.text()}\": line {bad.number} isn't a note like 2027-01-02 03:00,12000.5"
    )
  }
}

fn print(text: Str) {
  io.with_stdout(add => add(text)) catch e {
    fail Failure.write_failed("the report is incomplete: {e}")
  }
}

// This never replaces a file, which might be a real gauge's.
fn save_sample(options: SampleOptions) {
  io.save_new(options.out.path(), gauge_file.encode(sample.month())) catch e {
    fail Failure.write_failed("{e}")
  }
}

fn run(command: Command) {
  match command {
    :rebuild(file, options) => rebuild_file(file, options)
    :show(file) => print(report.of_gauge(read_gauge(file)))
    :sample(options) => save_sample(options)
  }
}

fn report_error(exit_code: u8, message: Str) -> u8 {
  io.report(exit_code, "tankchart: {system.unquoted_line(message)}")
}

fn main() -> u8 {
  command = cli.read<Command>("tankchart", reject_repeats: true) catch e { return cli.report(e) }
  run(command) catch failure {
    return match failure {
      NoEvidence(_) => report_error(1, "no depth has enough evidence, so no table was written")
      Failure(:bad_input(message)) => report_error(2, message)
      Failure(:write_failed(message)) => report_error(3, message)
    }
  }

  0
}
