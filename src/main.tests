// These tests run the real main on a simulated machine.
import server/scenarios { CommandResult, read_file_bytes, run_command, start_command, write_file }
import ./gauge { History, Reading }
import ./helpers { chart_of }
import ./units { Span }

// Runs a test's commands on a machine that has this gauge's file as "gauge".
fn with_gauge(gauge: Gauge, scene: fn()) {
  scenarios.run(main, autostart: false, () => {
    write_file("gauge", gauge_file.encode(gauge))
    scene()
  })
}

fn small_gauge() -> Gauge {
  readings = [
    Reading { time: 0, depth: 900, totals: [0] },
    Reading { time: 600, depth: 890, totals: [none] },
  ]
  Gauge {
    point_limit: 4,
    chart: chart_of([(0, 0), (1000, 100_000)]),
    uncalibrated: [Span { low: 0, high: 255 }],
    history: History { pumps: 1, readings },
  }
}

test "show prints a file's table" with scenarios {
  expected = """
    Log: 2 readings, 1 pump, 0 deliveries, 1970-01-01 00:00 to 1970-01-01 00:10 UTC

    Table: 2 points, where the gauge can hold 4
      Depth mm  Volume L
           0.0      0.00
         100.0  1,000.00

    Uncalibrated depths:
      0.0 to 25.5 mm

    """
  with_gauge(small_gauge(), () => {
    expect run_command("show gauge") == CommandResult { stdout: expected }
  })
}

test "a missing or foreign file is refused" with scenarios {
  with_gauge(small_gauge(), () => {
    expect run_command("show x")
      == CommandResult { exit_code: 2, stderr: "tankchart: \"x\": no such file or folder\n" }

    write_file("x", "depth,volume\n")
    stderr = "tankchart: can't use \"x\": it isn't a gauge file\n"
    expect run_command("show x") == CommandResult { exit_code: 2, stderr }
  })
}

test "sample creates a gauge file, but never replaces one" with scenarios {
  with_gauge(small_gauge(), () => {
    expect run_command("sample new") == CommandResult {}
    expect run_command("show new").stdout.starts_with("Log: 4,320 readings, 4 pumps")

    expect run_command("sample gauge").exit_code == 3
    expect read_file_bytes("gauge") == gauge_file.encode(small_gauge())
  })
}

test "a reader that goes away ends the tool with 141" with scenarios {
  with_gauge(small_gauge(), () => {
    process = start_command("show gauge")
    process.close_output()
    expect process.wait_for_exit(1m) == 141
  })
}
