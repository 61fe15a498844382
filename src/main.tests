// These tests run the real main on a simulated machine, and so do those in end_to_end/.
import server/scenarios {
  CommandResult, check_all_or_nothing, check_concurrent, read_file_bytes, run_command,
  start_command, write_file,
}
import ./end_to_end/logs { logged, one_delivery, one_fall }
import ./gauge { Delivery, History, PumpTotal, Reading }
import ./helpers { box_chart, chart_of, history_of }
import ./units { Span }

// Runs a test's commands on a machine that has this gauge's file as "gauge".
pub fn with_gauge(gauge: Gauge, scene: fn()) {
  scenarios.run(main, autostart: false, () => {
    write_file("gauge", gauge_file.encode(gauge))
    scene()
  })
}

// Runs a rebuild, with a file of these notes if there are any.
pub fn expect_report(gauge: Gauge, options: Str, exit_code: Int, report: Str, noted: Str? = none) {
  with_gauge(gauge, () => {
    var command = "rebuild gauge --out new {options}"
    if noted is some(lines) {
      write_file("notes", lines)
      command += " --notes notes"
    }

    result = run_command(command)
    expect result.stdout == report
    expect result.exit_code == exit_code
    if exit_code == 0 { expect result.stderr == "" }
  })
}

fn small_gauge() -> Gauge {
  readings = [
    Reading { time: 0, depth: 900, totals: [0] },
    Reading { time: 600, depth: 890, totals: [none] },
  ]
  Gauge {
    point_limit: 4,
    chart: chart_of([(0, 0), (1000, 100_000)]),
    uncalibrated: [Span { low: 0, high: 255 }],
    history: History { pumps: 1, readings },
  }
}

// From 250 down to 200 mm, the tank holds 12 L a millimetre where its table says 10.
fn one_pass() -> Gauge {
  history = history_of([(2500, 0), (2300, 24_000), (2000, 60_000), (1900, none)])
  Gauge { point_limit: 4, chart: box_chart(), history }
}

// ## The commands and their options

test "rebuild saves a proposal and reports on it" with scenarios {
  expected = """
    Log: 4 readings, 1 pump, 0 deliveries, 1970-01-01 00:00 to 1970-01-01 00:30 UTC

    Periods:
      Count  Hours
          2   0:20  Trusted
          1   0:10  Set aside: a pump total is missing or went backward

    Proposed table: 4 points, where the gauge can hold 4
      Depth mm      Old L      New L  Change L
           0.0       0.00       0.00      0.00  uncalibrated
         200.0   2,000.00   2,000.00      0.00
         250.0   2,500.00   2,600.00    100.00
        1000.0  10,000.00  10,100.00    100.00  uncalibrated
      Keeping to the point limit moves a volume by up to 0.00 L.
      Sales only show how much fuel lies between two depths. Uncalibrated depths follow the
      old table's shape, and any error in that carries into every volume above them.

    Uncalibrated depths:
      0.0 to 200.0 mm
      250.0 to 1000.0 mm

    Unexplained losses: none found
      0:10 hours couldn't be checked, because of deliveries, or gaps or faults in the data.

    """
  proposal = Gauge {
    point_limit: 4,
    chart: chart_of([(0, 0), (2000, 200_000), (2500, 260_000), (10_000, 1_010_000)]),
    uncalibrated: [Span { low: 0, high: 2000 }, Span { low: 2500, high: 10_000 }],
  }

  with_gauge(one_pass(), () => {
    expect run_command("rebuild gauge --out new --passes 1") == CommandResult { stdout: expected }
    expect read_file_bytes("new") == gauge_file.encode(proposal)
    expect read_file_bytes("gauge") == gauge_file.encode(one_pass())
  })
}

test "with too little evidence, there's a report but no table" with scenarios {
  with_gauge(one_pass(), () => {
    result = run_command("rebuild gauge --out new " + each("", "--passes 1 --noise 20.5"))
    expect result.exit_code == 1
    expect result.stdout.contains("Uncalibrated depths:\n  0.0 to 1000.0 mm\n")
    expect result.stderr == "tankchart: no depth has enough evidence, so no table was written\n"
    expect read_file_bytes("new") is none
  })
}

test "losses have their own section, even when there's no table" with scenarios {
  history =
    history_of([(5000, 0), (4950, 0), (4700, 5000), (4692, 5000), (4682, 6000), (4674, 6000)])
  expected = """

    Unexplained losses: 266.00 L
      From              To                Depth mm  Fall mm  Lost L
      1970-01-01 00:00  1970-01-01 00:10     500.0      5.0   50.00  with no sales, uncertain at an uncalibrated depth
      1970-01-01 00:10  1970-01-01 00:20     495.0     25.0  200.00  during sales, uncertain at an uncalibrated depth
      Small falls in 0:20 hours without sales add up to 16.00 L, which may be a slow leak.
      With no sales, the tank lost 132.00 L an hour. If that's a leak, it comes to 110.00 L over the log, and the table reads low.

    """
  with_gauge(Gauge { ..one_pass(), history }, () => {
    expect run_command("rebuild gauge --out new").stdout.ends_with(expected)
  })
}

test "the settling time can be chosen" with scenarios {
  gauge = one_pass()
  history = History { ..gauge.history, deliveries: [Delivery { start: 0, end: 0 }] }
  with_gauge(Gauge { ..gauge, history }, () => {
    expect run_command("rebuild gauge --out new --passes 1").exit_code == 1
    expect run_command("rebuild gauge --out new --passes 1 --settle 9m").exit_code == 0
  })
}

test "a setting that makes no sense is refused" with scenarios {
  with_gauge(one_pass(), () => {
    option = each("--passes 0", "--noise=-1", "--noise 6553.6", "--settle=-1m")
    expect run_command("rebuild gauge --out new {option}").exit_code == 2
  })
}

test "an option that's given twice is named, and nothing is printed or written" with scenarios {
  (command, name) = each(
    ("rebuild gauge --out new --notes a.csv --notes b.csv", "--notes"),
    ("rebuild gauge --out new --passes 1 --notes=a.csv --notes a.csv", "--notes"),
    ("rebuild gauge --out new --passes 1 --out other", "--out"),
    ("rebuild gauge -o new --passes 1 --out other", "--out"),
    ("rebuild --passes 1 gauge --out new --passes 1", "--passes"),
    ("rebuild gauge --out new --passes 1 --noise 1 --noise 2", "--noise"),
    ("rebuild gauge --out new --passes 1 --settle 1m --settle 2m", "--settle"),
    ("rebuild gauge --out new --passes 1 --known 450,4500 --known 450,4600", "--known"),
    ("sample --out new --out other", "--out"),
  )
  with_gauge(one_delivery(), () => {
    write_file("a.csv", "2027-01-01 19:41,810\n")
    write_file("b.csv", "2027-01-01 19:45,500\n")
    result = run_command(command)
    expect result is CommandResult { exit_code: 2, stdout: "", .. }
    expect result.stderr.contains("{name} was given twice")
    expect read_file_bytes("new") is none and read_file_bytes("other") is none
  })
}

test "show prints a file's table" with scenarios {
  expected = """
    Log: 2 readings, 1 pump, 0 deliveries, 1970-01-01 00:00 to 1970-01-01 00:10 UTC

    Table: 2 points, where the gauge can hold 4
      Depth mm  Volume L
           0.0      0.00
         100.0  1,000.00

    Uncalibrated depths:
      0.0 to 25.5 mm

    """
  with_gauge(small_gauge(), () => {
    expect run_command("show gauge") == CommandResult { stdout: expected }
  })
}

test "a missing or foreign file is refused" with scenarios {
  with_gauge(small_gauge(), () => {
    expect run_command("show x")
      == CommandResult { exit_code: 2, stderr: "tankchart: \"x\": no such file or folder\n" }

    write_file("x", "depth,volume\n")
    stderr = "tankchart: can't use \"x\": it isn't a gauge file\n"
    expect run_command("show x") == CommandResult { exit_code: 2, stderr }
  })
}

test "a log with a damaged byte is refused, and nothing is written" with scenarios {
  var damaged = gauge_file.encode(logged(one_fall))
  damaged[40] += 1  // This is in the first reading's depth.
  with_gauge(small_gauge(), () => {
    write_file("x", damaged)
    result = run_command("rebuild x --out new --passes 1")
    expect result is CommandResult { exit_code: 2, stdout: "", .. }
    expect result.stderr.contains("checksum") and read_file_bytes("new") is none
  })
}

test "sample creates a gauge file, but never replaces one" with scenarios {
  with_gauge(small_gauge(), () => {
    expect run_command("sample --out new") == CommandResult {}
    expect run_command("show new").stdout.starts_with("Log: 4,320 readings, 4 pumps")

    refusal = run_command("sample --out gauge")
    expect refusal is CommandResult { exit_code: 3, stdout: "", .. }
    expect refusal.stderr.contains("\"gauge\"")
    expect read_file_bytes("gauge") == gauge_file.encode(small_gauge())
  })
}

test "a reader that goes away ends the tool with 141" with scenarios {
  with_gauge(small_gauge(), () => {
    process = start_command("show gauge")
    process.close_output()
    expect process.wait_for_exit(1m) == 141
  })
}

// ## What may be replaced

test "the gauge's own file is never the output" with scenarios {
  with_gauge(one_pass(), () => {
    expect run_command("rebuild gauge --out ./gauge --passes 1")
      == CommandResult { exit_code: 2, stderr: "tankchart: --out is the gauge's own file\n" }
    expect read_file_bytes("gauge") == gauge_file.encode(one_pass())
  })
}

const not_a_proposal = CommandResult {
  exit_code: 2,
  stderr: "tankchart: --out is a gauge file, and not a proposal\n",
}

test "another gauge's log isn't replaced" with scenarios {
  mine = logged([
    ("2027-01-01 08:00", 4900, 0),
    ("2027-01-01 09:00", 4700, 24_000),
    ("2027-01-01 10:00", 4400, 60_000),
  ])
  theirs = logged([("2027-01-01 08:00", 3900, 0), ("2027-01-01 09:00", 3700, 20_000)])
  other = gauge_file.encode(theirs)
  with_gauge(mine, () => {
    write_file("other", other)
    expect run_command("rebuild gauge --out other --passes 1") == not_a_proposal
    expect read_file_bytes("other") == other
  })
}

const something_else = CommandResult {
  exit_code: 2,
  stderr: "tankchart: --out holds something other than a proposal\n",
}

test "a log whose first byte is damaged isn't replaced, nor a compressed one, nor notes"
    with scenarios {
  gauge = logged(one_fall, point_limit: 4)
  log = gauge_file.encode(gauge)
  other = each(concat([[0], log[1..]]), concat([[0x1f, 0x8b, 8]]), concat(["2027-01-01 20:41,5\n"]))
  with_gauge(gauge, () => {
    write_file("other", other)
    expect run_command("rebuild gauge --out other --passes {each(1, 9)}") == something_else
    expect read_file_bytes("other") == other
  })
}

type Spoiling = intact | cut_short(u8) | flipped(at: u8, bits: u8) | overwritten(List<u8>)

test "a file is replaced just if it's empty or a sound proposal" (
  has_pumps: Bool,
  has_deliveries: Bool,
  has_readings: Bool,
  spoiling: Spoiling,
  is_evidence_enough: Bool,
) with scenarios {
  totals: List<PumpTotal?> = if has_pumps { [0] } else { [] }
  history = History {
    pumps: u8(totals.size),
    deliveries: if has_deliveries { [Delivery { start: 0, end: 0 }] } else { [] },
    readings: if has_readings { [Reading { time: 0, depth: 0, totals }] } else { [] },
  }

  sound = gauge_file.encode(Gauge { ..small_gauge(), history })
  var other = copy sound
  match spoiling {
    :intact => {}
    :cut_short(size) => other.truncate(size % sound.size)
    :flipped(at, bits) => other[at % sound.size] ^= bits
    :overwritten(contents) => other = contents
  }

  with_gauge(one_pass(), () => {
    write_file("other", other)
    result =
      run_command("rebuild gauge --out other --passes {if is_evidence_enough { 1 } else { 9 }}")
    if other.is_empty() or (other == sound and history == History {}) {
      expect result.exit_code == if is_evidence_enough { 0 } else { 1 }
    } else {
      expect result == if other.starts_with("TANK") { not_a_proposal } else { something_else }
    }

    expect (read_file_bytes("other") == other) == (result.exit_code != 0)
  })
}

test "a log that's created while a rebuild runs isn't replaced" with scenarios {
  with_gauge(one_pass(), () => {
    check_concurrent("rebuild gauge --out new --passes 1", "sample --out new")
  })
}

test "whatever fails, the proposal is whole or absent" with scenarios {
  with_gauge(one_pass(), () => check_all_or_nothing("rebuild gauge --out new --passes 1"))
}

test "two commands at once act as if one ran after the other" with scenarios {
  command = "rebuild gauge --out new --passes 1"
  with_gauge(one_pass(), () => check_concurrent(command, each(command, "show new")))
}
