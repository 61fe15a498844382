// The command with --known.
import server/scenarios { CommandResult, read_file_bytes, run_command, write_file }
import ../gauge { Gauge }
import ../gauge_file
import ../helpers { box_chart, chart_of }
import ../main { expect_report, with_gauge }
import ../units { litres, millimetres }
import ./delivery_notes { expect_sections, two_compartments }
import ./logs { logged, one_delivery, one_fall }

// The saved proposal has just the points that the report shows.
fn expect_moved(gauge: Gauge, options: Str, report: Str) {
  with_gauge(gauge, () => {
    expect run_command("rebuild gauge --out new --passes 1 {options}")
      == CommandResult { stdout: report }

    saved = gauge_file.decode(read_file_bytes("new") else panic("it was saved"))
    rows = report.split_text("\n\n").list()[2].lines()[2..].map(line => line.words().list())
    expect rows[..rows.size - 4].map(cells => "{cells[0]} {cells[2]}")
      == saved.chart.points.map(point => "{millimetres(point.depth)} {litres(point.volume)}")
  })
}

test "the table moves up to a known volume" with scenarios {
  expected = """
    Log: 4 readings, 8 pumps, 0 deliveries, 2027-01-01 08:00 to 2027-01-01 19:40 UTC

    Periods:
      Count  Hours
          3  11:40  Trusted

    Proposed table: 4 points, where the gauge can hold 4
      Depth mm      Old L      New L  Change L
           0.0       0.00     200.00    200.00  uncalibrated
         410.0   4,100.00   4,300.00    200.00
         520.0   5,200.00   5,510.00    310.00
        1000.0  10,000.00  10,310.00    310.00  uncalibrated
      Keeping to the point limit moves a volume by up to 0.00 L.
      Moved by 200.00 L, to hold 4,740.00 L at 450.0 mm.
      Uncalibrated depths follow the old table's shape, and any error in that carries into
      the volumes beyond them, counting from that depth.

    Uncalibrated depths:
      0.0 to 410.0 mm
      520.0 to 1000.0 mm

    Unexplained losses: none found

    """
  expect_moved(logged(one_fall, point_limit: 4), "--known 450,4740", expected)
}

test "the table moves down to a known volume between two points" with scenarios {
  expected = """
    Log: 4 readings, 8 pumps, 0 deliveries, 2027-01-01 08:00 to 2027-01-01 19:40 UTC

    Periods:
      Count  Hours
          3  11:40  Trusted

    Proposed table: 4 points, where the gauge can hold 4
      Depth mm      Old L      New L  Change L
           0.0     658.00     407.75   -250.25  uncalibrated
         410.0   4,758.00   4,507.75   -250.25
         520.0   5,858.00   5,717.75   -140.25
        1000.0  10,658.00  10,517.75   -140.25  uncalibrated
      Keeping to the point limit moves a volume by up to 0.00 L.
      Moved by -250.25 L, to hold 5,008.25 L at 455.5 mm.
      Uncalibrated depths follow the old table's shape, and any error in that carries into
      the volumes beyond them, counting from that depth.

    Uncalibrated depths:
      0.0 to 410.0 mm
      520.0 to 1000.0 mm

    Unexplained losses: none found

    """
  chart = chart_of([(0, 65_800), (10_000, 1_065_800)])
  expect_moved(logged(one_fall, chart: chart, point_limit: 4), "--known 455.5,5008.25", expected)
}

test "the table bottoms out at zero" with scenarios {
  expected = """
    Log: 4 readings, 8 pumps, 0 deliveries, 2027-01-01 08:00 to 2027-01-01 19:40 UTC

    Periods:
      Count  Hours
          3  11:40  Trusted

    Proposed table: 5 points, where the gauge can hold 5
      Depth mm      Old L      New L  Change L
           0.0       0.00       0.00      0.00  uncalibrated
          10.0     100.00      60.00    -40.00  uncalibrated
         410.0   4,100.00   4,060.00    -40.00
         520.0   5,200.00   5,270.00     70.00
        1000.0  10,000.00  10,070.00     70.00  uncalibrated
      Keeping to the point limit moves a volume by up to 0.00 L.
      Moved by -40.00 L, to hold 4,500.00 L at 450.0 mm.
      Uncalibrated depths follow the old table's shape, and any error in that carries into
      the volumes beyond them, counting from that depth.

    Uncalibrated depths:
      0.0 to 410.0 mm
      520.0 to 1000.0 mm

    Unexplained losses: none found

    """
  expect_moved(logged(one_fall, point_limit: 5), "--known 450.0,4500", expected)
}

test "a known volume at the top calibrates nothing, and changes no loss" with scenarios {
  gauge = logged(one_fall + [("2027-01-01 20:40", 3900, 121_000)])
  expected = """
    Log: 5 readings, 8 pumps, 0 deliveries, 2027-01-01 08:00 to 2027-01-01 20:40 UTC

    Periods:
      Count  Hours
          3  11:40  Trusted
          1   1:00  Set aside: no sales

    Proposed table: 2 points, where the gauge can hold 2
      Depth mm      Old L      New L  Change L
           0.0       0.00     140.50    140.50  uncalibrated
        1000.0  10,000.00  10,250.50    250.50  uncalibrated
      Keeping to the point limit moves a volume by up to 52.80 L.
      Moved by 140.50 L, to hold 10,250.50 L at 1000.0 mm.
      Uncalibrated depths follow the old table's shape, and any error in that carries into
      the volumes beyond them, counting from that depth.

    Uncalibrated depths:
      0.0 to 410.0 mm
      520.0 to 1000.0 mm

    Unexplained losses: 200.00 L
      From              To                Depth mm  Fall mm  Lost L
      2027-01-01 19:40  2027-01-01 20:40     410.0     20.0  200.00  with no sales, uncertain at an uncalibrated depth
      With no sales, the tank lost 200.00 L an hour. If that's a leak, it comes to 2,533.33 L over the log, and the table reads low.

    """
  expect_moved(gauge, "--known 1000,10250.5", expected)
}

test "a table that goes far down keeps rising, and holds the known volume" with scenarios {
  expected = """
    Log: 4 readings, 8 pumps, 0 deliveries, 2027-01-01 08:00 to 2027-01-01 19:40 UTC

    Periods:
      Count  Hours
          3  11:40  Trusted

    Proposed table: 6 points, where the gauge can hold 6
      Depth mm      Old L     New L  Change L
           0.0       0.00      0.00      0.00  uncalibrated
          80.0     800.00      0.01   -799.99  uncalibrated
          85.0     850.00      3.00   -847.00  uncalibrated
         410.0   4,100.00  3,253.00   -847.00
         520.0   5,200.00  4,463.00   -737.00
        1000.0  10,000.00  9,263.00   -737.00  uncalibrated
      Keeping to the point limit moves a volume by up to 0.00 L.
      Moved by -847.00 L, to hold 3.00 L at 85.0 mm.
      Uncalibrated depths follow the old table's shape, and any error in that carries into
      the volumes beyond them, counting from that depth.

    Uncalibrated depths:
      0.0 to 410.0 mm
      520.0 to 1000.0 mm

    Unexplained losses: none found

    """
  shown = """
    Log: no readings

    Table: 6 points, where the gauge can hold 6
      Depth mm  Volume L
           0.0      0.00
          80.0      0.01
          85.0      3.00
         410.0  3,253.00
         520.0  4,463.00
        1000.0  9,263.00

    Uncalibrated depths:
      0.0 to 410.0 mm
      520.0 to 1000.0 mm

    """
  with_gauge(logged(one_fall, point_limit: 6), () => {
    expect run_command("rebuild gauge --out new --passes 1 --known 85,3")
      == CommandResult { stdout: expected }
    expect run_command("show new") == CommandResult { stdout: shown }
  })
}

// Nothing is printed or written, and the proposal from an earlier run is left alone.
fn expect_refusal(options: Str, message: Str) {
  earlier = gauge_file.encode(Gauge { point_limit: 2, chart: box_chart() })
  with_gauge(logged(one_fall), () => {
    if each(false, true) { write_file("new", earlier) }
    before = read_file_bytes("new")
    result = run_command("rebuild gauge --out new {options}")
    expect result is CommandResult { exit_code: 2, stdout: "", .. }
    expect result.stderr.contains("--known") and result.stderr.contains(message)
    expect read_file_bytes("new") == before
  })
}

test "a bad known volume is refused, even with no table" with scenarios {
  (value, message) = each(
    ("1000.1,10000", "above the top of the tank, which is at 1000.0 mm"),
    ("450", "must be MM,LITRES"),
    ("-1,10", "must be MM,LITRES"),
    ("450,42949672.96", "must be MM,LITRES"),
  )
  expect_refusal("--passes {each(1, 3)} --known {value}", message)
}

test "a known volume that no table can hold is refused" with scenarios {
  (value, message) = each(("450,42949672.95", "too large"), ("450,0", "can't be 0 L"))
  expect_refusal("--passes 1 --known {value}", message)
}

test "a known volume that takes a calibrated depth below zero is refused" with scenarios {
  expect_refusal("--passes 1 --known {each("520,1209.99", "1000,1500")}", "too low for the sales")
}

test "the lowest calibrated depth may come to exactly zero" with scenarios {
  expected = """
    Log: 4 readings, 8 pumps, 0 deliveries, 2027-01-01 08:00 to 2027-01-01 19:40 UTC

    Periods:
      Count  Hours
          3  11:40  Trusted

    Proposed table: 4 points, where the gauge can hold 4
      Depth mm      Old L     New L   Change L
           0.0       0.00      0.00       0.00  uncalibrated
         410.0   4,100.00      0.01  -4,099.99
         520.0   5,200.00  1,210.00  -3,990.00
        1000.0  10,000.00  6,010.00  -3,990.00  uncalibrated
      Keeping to the point limit moves a volume by up to 0.00 L.
      Moved by -4,100.00 L, to hold 1,210.00 L at 520.0 mm.
      Uncalibrated depths follow the old table's shape, and any error in that carries into
      the volumes beyond them, counting from that depth.

    Uncalibrated depths:
      0.0 to 410.0 mm
      520.0 to 1000.0 mm

    Unexplained losses: none found

    """
  expect_moved(logged(one_fall, point_limit: 4), "--known 520,1210", expected)
}

test "with no table, a known volume changes nothing" with scenarios {
  with_gauge(logged(one_fall), () => {
    value = each("450,4740", "450,42949672.95", "450,0", "1000,1500")
    result = run_command("rebuild gauge --out new --known {value}")
    expect result == run_command("rebuild gauge --out new") and result.exit_code == 1
    expect read_file_bytes("new") is none
  })
}

test "Opening L and Closing L move with the table" with scenarios {
  expected = """
    Log: 6 readings, 8 pumps, 1 delivery, 2027-01-01 08:00 to 2027-01-01 21:40 UTC

    Periods:
      Count  Hours
          4  12:40  Trusted
          1   1:00  Set aside: a delivery, or settling after one

    Proposed table: 4 points, where the gauge can hold 4
      Depth mm      Old L      New L  Change L
           0.0       0.00     300.00    300.00  uncalibrated
         410.0   4,100.00   4,400.00    300.00
         520.0   5,200.00   5,610.00    410.00
        1000.0  10,000.00  10,410.00    410.00  uncalibrated
      Keeping to the point limit moves a volume by up to 0.00 L.
      Moved by 300.00 L, to hold 4,400.00 L at 410.0 mm.
      Uncalibrated depths follow the old table's shape, and any error in that carries into
      the volumes beyond them, counting from that depth.

    Uncalibrated depths:
      0.0 to 410.0 mm
      520.0 to 1000.0 mm

    Unexplained losses: none found
      1:00 hours couldn't be checked, because of deliveries, or gaps or faults in the data.

    Deliveries:
      From              To                 Noted L  By old L  By new L  Short L  Allowed L
      2027-01-01 19:40  2027-01-01 20:40  1,400.00  1,200.00  1,310.00    90.00      47.00  short

    Stock: 2027-01-01 08:00 to 2027-01-01 21:40
      Opening L   Noted L    Sold L  Closing L  Short L  Allowed L
       5,610.00  1,400.00  1,640.00   5,280.00    90.00      48.20  short
      Listed losses leave 90.00 L unexplained. Deliveries may be short, or a steady loss may make the table read low.

    """
  gauge = Gauge { ..one_delivery(), point_limit: 4 }
  expect_report(
    gauge,
    "--passes 1 --known 410,4400",
    0,
    expected,
    noted: "2027-01-01 19:41,1400.00\n",
  )
}

test "with no table, Opening L and Closing L don't move" with scenarios {
  expected = """
    Log: 6 readings, 8 pumps, 1 delivery, 2027-01-01 08:00 to 2027-01-01 21:40 UTC

    Periods:
      Count  Hours
          4  12:40  Trusted
          1   1:00  Set aside: a delivery, or settling after one

    Proposed table: none, since no depth has enough evidence

    Uncalibrated depths:
      0.0 to 1000.0 mm

    Unexplained losses: none found
      1:00 hours couldn't be checked, because of deliveries, or gaps or faults in the data.

    Deliveries:
      From              To                 Noted L  By old L  By new L  Short L  Allowed L
      2027-01-01 19:40  2027-01-01 20:40  1,310.00  1,200.00  1,200.00   110.00     156.55  agrees, uncertain at an uncalibrated depth

    Stock: 2027-01-01 08:00 to 2027-01-01 21:40
      Opening L   Noted L    Sold L  Closing L  Short L  Allowed L
       5,200.00  1,310.00  1,640.00   4,900.00   -30.00      78.20  agrees, uncertain at an uncalibrated depth

    """
  expect_report(
    one_delivery(),
    "--known 410,4400",
    1,
    expected,
    noted: "2027-01-01 19:41,1310.00\n",
  )
}

test "where the table bottoms out, the deliveries and the stock are judged as before"
    with scenarios {
  // A last fall, which is too long to be evidence, ends below the calibrated depths.
  gauge = one_delivery(later: [("2027-01-01 22:40", 3800, 282_000)])
  expected = """
    Deliveries:
      From              To                 Noted L  By old L  By new L  Short L  Allowed L
      2027-01-01 19:40  2027-01-01 20:40  1,310.00  1,200.00  1,310.00     0.00      46.55  agrees

    Stock: 2027-01-01 08:00 to 2027-01-01 22:40
      Opening L   Noted L    Sold L  Closing L  Short L  Allowed L
       1,300.00  1,310.00  2,820.00    -210.00     0.00      84.10  agrees

    """
  expect_sections(gauge, "--passes 1 --known 520,1300", two_compartments, 0, expected)
}
