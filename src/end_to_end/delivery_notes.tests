// The command with --notes.
import server/scenarios { CommandResult, read_file_bytes, run_command, write_file }
import ../gauge { Gauge }
import ../helpers { box_chart }
import ../main { expect_report, with_gauge }
import ./logs { logged, one_delivery }

pub const two_compartments =
  "\u{feff}# Two compartments\r\n2027-01-01 19:50,810.5\r\n\r\n 2027-01-01 19:50 , 499.50\r\n"

test "a bad line in the notes is named, and nothing is printed or written" with scenarios {
  stderr = "tankchart: can't use \"notes\": line 3 isn't a note like 2027-01-02 03:00,12000.5\n"
  with_gauge(one_delivery(), () => {
    write_file(
      "notes",
      "# January\n2027-01-02 03:00,810.50\n2027-01-02 03:00,12,000\n2027-02-30 03:00,500\n",
    )
    expect run_command("rebuild gauge --out new --passes {each(1, 9)} --notes notes")
      == CommandResult { exit_code: 2, stderr }
    expect read_file_bytes("new") is none
  })
}

test "notes that can't be read are refused in the same way" with scenarios {
  with_gauge(one_delivery(), () => {
    expect run_command("rebuild gauge --out new --passes 1 --notes {each("x", "new")}")
      is CommandResult { exit_code: 2, stdout: "", .. }
    expect read_file_bytes("new") is none
  })
}

test "the notes file is never the output" with scenarios {
  with_gauge(one_delivery(), () => {
    write_file("notes", two_compartments)
    expect run_command("rebuild gauge --out ./notes --passes {each(1, 9)} --notes notes")
      == CommandResult { exit_code: 2, stderr: "tankchart: --out is the notes file\n" }
    expect read_file_bytes("notes") == two_compartments.bytes
  })
}

// The notes add these sections to the report, and change nothing else that the command does.
pub fn expect_sections(gauge: Gauge, options: Str, noted: Str, exit_code: Int, sections: Str) {
  with_gauge(gauge, () => {
    write_file("notes", noted)
    without = run_command("rebuild gauge --out plain {options}")
    result = run_command("rebuild gauge --out new {options} --notes notes")
    expect result == CommandResult { ..without, stdout: "{without.stdout}\n{sections}" }
    expect result.exit_code == exit_code
    expect read_file_bytes("new") == read_file_bytes("plain")
  })
}

test "a delivery's notes are added, and it's measured by the table before that's cut down"
    with scenarios {
  expected = """
    Deliveries:
      From              To                 Noted L  By old L  By new L  Short L  Allowed L
      2027-01-01 19:40  2027-01-01 20:40  1,310.00  1,200.00  1,310.00     0.00      46.55  agrees

    Stock: 2027-01-01 08:00 to 2027-01-01 21:40
      Opening L   Noted L    Sold L  Closing L  Short L  Allowed L
       5,310.00  1,310.00  1,640.00   4,980.00     0.00      48.20  agrees

    """
  expect_sections(one_delivery(), "--passes 1", two_compartments, 0, expected)
}

test "just the allowance agrees, and more is short or over, even with no table" with scenarios {
  gauge = logged(
    [
      ("2027-01-01 08:00", 3100, 0),
      ("2027-01-01 09:00", 3100, 0),
      ("2027-01-01 10:00", 4100, 0),
      ("2027-01-01 19:40", 4100, 0),
      ("2027-01-01 20:40", 4900, 0),
      ("2027-01-01 21:40", 4900, 0),
      ("2027-01-01 22:40", 5900, 0),
      ("2027-01-01 23:40", 5900, 0),
    ],
    marked: [
      ("2027-01-01 09:01", "2027-01-01 09:10"),
      ("2027-01-01 19:41", "2027-01-01 19:50"),
      ("2027-01-01 21:41", "2027-01-01 21:52"),
    ],
  )
  noted = "2027-01-01 21:40,855.00\n2027-01-01 09:00,1145.72\n2027-01-01 19:40,924.63\n"
  expected = """
    Deliveries:
      From              To                 Noted L  By old L  By new L  Short L  Allowed L
      2027-01-01 09:00  2027-01-01 10:00  1,145.72  1,000.00  1,000.00   145.72     145.72  agrees, uncertain at an uncalibrated depth
      2027-01-01 19:40  2027-01-01 20:40    924.63    800.00    800.00   124.63     124.62  short, uncertain at an uncalibrated depth
      2027-01-01 21:40  2027-01-01 22:40    855.00  1,000.00  1,000.00  -145.00     144.27  over, uncertain at an uncalibrated depth

    Stock: 2027-01-01 08:00 to 2027-01-01 23:40
      Opening L   Noted L  Sold L  Closing L  Short L  Allowed L
       3,100.00  2,925.35    0.00   5,900.00   125.35     320.00  agrees, uncertain at an uncalibrated depth

    """
  expect_sections(gauge, "", noted, 1, expected)
}

test "a short delivery isn't explained by the listed losses" with scenarios {
  gauge = logged(
    [
      ("2027-01-01 08:00", 5200, 0),
      ("2027-01-01 09:00", 4900, 27_000),
      ("2027-01-01 10:00", 4400, 72_000),
      ("2027-01-01 19:40", 4100, 99_000),
      ("2027-01-01 20:40", 5200, 99_000),
      ("2027-01-01 21:40", 5200, 99_000),
      ("2027-01-01 22:40", 4900, 126_000),
      ("2027-01-01 23:40", 4900, 126_000),
      ("2027-01-02 00:40", 4880, 126_000),
    ],
    marked: [("2027-01-01 19:41", "2027-01-01 19:50")],
  )
  noted = "2027-01-01 19:45,1100.00\n"
  expected = """
    Deliveries:
      From              To                 Noted L  By old L  By new L  Short L  Allowed L
      2027-01-01 19:40  2027-01-01 20:40  1,100.00  1,100.00    990.00   110.00      45.50  short

    Stock: 2027-01-01 08:00 to 2027-01-02 00:40
      Opening L   Noted L    Sold L  Closing L  Short L  Allowed L
       5,090.00  1,100.00  1,260.00   4,802.00   128.00      46.30  short
      Listed losses leave 110.00 L unexplained. Deliveries may be short, or a steady loss may make the table read low.

    """
  expect_sections(gauge, "--passes 1", noted, 0, expected)
}

test "each note goes to the nearest delivery, to its own row or outside the log" with scenarios {
  gauge = logged(
    [
      ("2027-01-01 08:00", 3100, 0),
      ("2027-01-01 09:00", 3100, 0),
      ("2027-01-01 10:00", 3100, 0),
      ("2027-01-01 19:40", 3100, 0),
      ("2027-01-01 20:40", 4100, 0),
      ("2027-01-01 21:40", 4100, 0),
      ("2027-01-01 22:40", 4900, 0),
      ("2027-01-01 23:40", 4900, 0),
      ("2027-01-02 00:40", 4900, 0),
      ("2027-01-02 01:40", 4900, 0),
      ("2027-01-02 03:00", 5900, 0),
      ("2027-01-02 04:00", 5900, 0),
    ],
    marked: [
      ("2027-01-01 19:41", "2027-01-01 19:50"),
      ("2027-01-01 21:41", "2027-01-01 21:52"),
      ("2027-01-02 01:42", "2027-01-02 01:50"),
    ],
  )
  noted = """
    2027-01-02 05:00,1000.00
    2027-01-02 05:01,50.00
    2027-01-01 21:10,600.00
    2027-01-01 17:40,400.00
    2027-01-01 17:39,25.00
    2026-12-31 08:00,3000.00

    """
  expected = """
    Deliveries:
      From              To                 Noted L  By old L  By new L  Short L  Allowed L
      2027-01-01 17:39  -                    25.00         -         -        -          -  no delivery marked
      2027-01-01 19:40  2027-01-01 20:40  1,000.00  1,000.00  1,000.00     0.00     145.00  agrees, uncertain at an uncalibrated depth
      2027-01-01 21:40  2027-01-01 22:40         -    800.00    800.00        -          -  no note
      2027-01-02 01:40  2027-01-02 03:00  1,000.00  1,000.00  1,000.00     0.00     145.00  agrees, uncertain at an uncalibrated depth
      Notes outside the log: 2

    Stock: can't be balanced, since a delivery has no note

    """
  expect_sections(gauge, "", noted, 1, expected)
}

test "a rise is part of a delivery only if it touches a marked one" with scenarios {
  gauge = logged(
    [
      ("2027-01-01 08:00", 3100, 0),
      ("2027-01-01 09:00", 3100, 0),
      ("2027-01-01 10:00", 3600, 0),
      ("2027-01-01 19:40", 4900, 0),
      ("2027-01-01 20:40", 4900, 0),
      ("2027-01-01 21:40", 4900, 0),
      ("2027-01-01 22:40", 4900, 0),
      ("2027-01-01 23:40", 4900, 0),
      ("2027-01-02 00:40", 5900, 0),
      ("2027-01-02 01:40", 5900, 0),
      ("2027-01-02 03:00", 5900, 0),
    ],
    marked: [("2027-01-01 10:01", "2027-01-01 10:10")],
  )
  noted = "2027-01-01 09:00,1800.00\n2027-01-01 23:50,1000.00\n"
  expected = """
    Deliveries:
      From              To                 Noted L  By old L  By new L  Short L  Allowed L
      2027-01-01 09:00  2027-01-01 19:40  1,800.00  1,800.00  1,800.00     0.00     229.00  agrees, uncertain at an uncalibrated depth
      2027-01-01 23:50  -                 1,000.00         -         -        -          -  no delivery marked

    Stock: 2027-01-01 08:00 to 2027-01-02 03:00
      Opening L   Noted L  Sold L  Closing L  Short L  Allowed L
       3,100.00  2,800.00    0.00   5,900.00     0.00     320.00  agrees, uncertain at an uncalibrated depth

    """
  expect_sections(gauge, "", noted, 1, expected)
}

test "a delivery at either end of the log, or with a reset pump, can't be measured" with scenarios {
  gauge = logged(
    [
      ("2027-01-01 08:00", 3100, 0),
      ("2027-01-01 09:00", 4100, 0),
      ("2027-01-01 10:00", 3900, 20_000),
      ("2027-01-01 19:40", 4900, 0),
      ("2027-01-01 20:40", 4700, 20_000),
      ("2027-01-01 21:40", 5900, 20_000),
    ],
    marked: [
      ("2027-01-01 08:01", "2027-01-01 08:10"),
      ("2027-01-01 10:01", "2027-01-01 10:10"),
      ("2027-01-01 20:41", "2027-01-01 20:50"),
    ],
  )
  noted = "2027-01-01 08:00,1000.00\n2027-01-01 10:10,1000.00\n"
  expected = """
    Deliveries:
      From              To                 Noted L  By old L  By new L  Short L  Allowed L
      2027-01-01 08:00  2027-01-01 09:00  1,000.00         -         -        -          -  can't be measured
      2027-01-01 10:00  2027-01-01 19:40  1,000.00         -         -        -          -  can't be measured
      2027-01-01 20:40  2027-01-01 21:40         -         -         -        -          -  no note

    Stock: can't be balanced, since a pump total went backward

    """
  expect_sections(gauge, "", noted, 1, expected)
}

test "with no rows, the notes outside the log are still counted" with scenarios {
  (noted, count) = each(("", ""), ("1969-12-31 23:59,5", "  Notes outside the log: 1\n"))
  gauge = Gauge { point_limit: 2, chart: box_chart() }
  expected = "Deliveries: none\n{count}\nStock: can't be balanced, since no period can be checked\n"
  expect_sections(gauge, "", noted, 1, expected)
}

test "a log with no readings still gets every section" with scenarios {
  expected = """
    Log: no readings

    Periods:
      Count  Hours
          0   0:00  Trusted

    Proposed table: none, since no depth has enough evidence

    Uncalibrated depths:
      0.0 to 1000.0 mm

    Unexplained losses: none found

    Deliveries: none
      Notes outside the log: 1

    Stock: can't be balanced, since no period can be checked

    """
  expect_report(logged([]), "", 1, expected, noted: "2027-01-01 19:45,1100\n")
}

test "a delivery takes in the hour in which sales hid the start of its rise" with scenarios {
  gauge = logged(
    [
      ("2027-01-01 19:40", 4700, 0),
      ("2027-01-01 20:40", 4400, 30_000),
      ("2027-01-01 21:40", 4400, 130_000),
      ("2027-01-01 22:40", 8000, 160_000),
      ("2027-01-01 23:40", 7700, 190_000),
    ],
    marked: [("2027-01-01 21:41", "2027-01-01 21:45")],
  )
  expected = """
    Log: 5 readings, 8 pumps, 1 delivery, 2027-01-01 19:40 to 2027-01-01 23:40 UTC

    Periods:
      Count  Hours
          2   2:00  Trusted
          1   1:00  Set aside: the level fell less than the sales call for
          1   1:00  Set aside: a delivery, or settling after one

    Proposed table: none, since no depth has enough evidence

    Uncalibrated depths:
      0.0 to 1000.0 mm

    Unexplained losses: none found
      2:00 hours couldn't be checked, because of deliveries, or gaps or faults in the data.

    Deliveries:
      From              To                 Noted L  By old L  By new L  Short L  Allowed L
      2027-01-01 20:40  2027-01-01 22:40  4,900.00  4,900.00  4,900.00     0.00     424.50  agrees, uncertain at an uncalibrated depth

    Stock: 2027-01-01 19:40 to 2027-01-01 23:40
      Opening L   Noted L    Sold L  Closing L  Short L  Allowed L
       4,700.00  4,900.00  1,900.00   7,700.00     0.00     349.50  agrees, uncertain at an uncalibrated depth

    """
  noted = "2027-01-01 21:38,4900.00\n"
  expect_report(gauge, "", 1, expected, noted)
}

test "a delivery takes in a depth above the top, and the stock doesn't open within one"
    with scenarios {
  gauge = logged(
    [
      ("2027-01-01 19:40", 31_000, 0),
      ("2027-01-01 19:45", 1100, 0),
      ("2027-01-01 20:10", 1100, 50_000),
      ("2027-01-01 20:50", 2100, 50_000),
      ("2027-01-01 21:40", 2100, 50_000),
      ("2027-01-01 22:05", 4100, 50_000),
      ("2027-01-01 22:10", 31_000, 50_000),
      ("2027-01-01 22:15", 5900, 50_000),
      ("2027-01-01 22:35", 8000, 50_000),
      ("2027-01-01 23:15", 8000, 50_000),
      ("2027-01-01 23:40", 8000, 50_000),
    ],
    marked: [("2027-01-01 20:11", "2027-01-01 20:15"), ("2027-01-01 22:17", "2027-01-01 22:35")],
  )
  expected = """
    Log: 11 readings, 8 pumps, 2 deliveries, 2027-01-01 19:40 to 2027-01-01 23:40 UTC

    Periods:
      Count  Hours
          0   0:00  Trusted
          1   0:25  Set aside: the level fell less than the sales call for
          2   0:15  Set aside: a depth above the top of the tank
          2   1:40  Set aside: a delivery, or settling after one
          2   1:15  Set aside: no sales
          1   0:25  Set aside: a rise with no delivery marked, or settling after one

    Proposed table: none, since no depth has enough evidence

    Uncalibrated depths:
      0.0 to 1000.0 mm

    Unexplained losses: none found
      2:45 hours couldn't be checked, because of deliveries, or gaps or faults in the data.

    Deliveries:
      From              To                 Noted L  By old L  By new L   Short L  Allowed L
      2027-01-01 19:40  2027-01-01 20:50  1,500.00         -         -         -          -  can't be measured
      2027-01-01 21:40  2027-01-01 23:15  6,900.00  5,900.00  5,900.00  1,000.00     664.50  short, uncertain at an uncalibrated depth

    Stock: 2027-01-01 20:50 to 2027-01-01 23:40
      Opening L   Noted L  Sold L  Closing L   Short L  Allowed L
       2,100.00  6,900.00    0.00   8,000.00  1,000.00     630.00  short, uncertain at an uncalibrated depth
      Listed losses leave 1,000.00 L unexplained. Deliveries may be short, or a steady loss may make the table read low.

    """
  noted = "2027-01-01 20:05,1500.00\n2027-01-01 22:00,6900.00\n"
  expect_report(gauge, "", 1, expected, noted)
}

test "a delivery takes in a missed answer before its marker" with scenarios {
  gauge = logged(
    [
      ("2027-01-01 00:00", 2000, 0),
      ("2027-01-01 00:10", 2000, 0),
      ("2027-01-01 00:20", 4000, none),
      ("2027-01-01 00:30", 6000, 0),
      ("2027-01-01 00:40", 8000, 0),
      ("2027-01-01 01:20", 8000, 0),
      ("2027-01-01 01:30", 8000, 0),
    ],
    marked: [("2027-01-01 00:31", "2027-01-01 00:40")],
  )
  expected = """
    Deliveries:
      From              To                 Noted L  By old L  By new L  Short L  Allowed L
      2027-01-01 00:10  2027-01-01 01:20  6,000.00  6,000.00  6,000.00     0.00     670.00  agrees, uncertain at an uncalibrated depth

    Stock: 2027-01-01 00:00 to 2027-01-01 01:30
      Opening L   Noted L  Sold L  Closing L  Short L  Allowed L
       2,000.00  6,000.00    0.00   8,000.00     0.00     640.00  agrees, uncertain at an uncalibrated depth

    """
  expect_sections(gauge, "", "2027-01-01 00:10,6000", 1, expected)
}

test "notes whose lines end in CR alone are read" with scenarios {
  gauge = logged(
    [
      ("2027-01-01 19:40", 4700, 0),
      ("2027-01-01 20:40", 4400, 30_000),
      ("2027-01-01 21:40", 8000, 60_000),
      ("2027-01-01 22:40", 7700, 90_000),
    ],
    marked: [("2027-01-01 20:41", "2027-01-01 20:50")],
  )
  expected = """
    Log: 4 readings, 8 pumps, 1 delivery, 2027-01-01 19:40 to 2027-01-01 22:40 UTC

    Periods:
      Count  Hours
          2   2:00  Trusted
          1   1:00  Set aside: a delivery, or settling after one

    Proposed table: none, since no depth has enough evidence

    Uncalibrated depths:
      0.0 to 1000.0 mm

    Unexplained losses: none found
      1:00 hours couldn't be checked, because of deliveries, or gaps or faults in the data.

    Deliveries:
      From              To                 Noted L  By old L  By new L  Short L  Allowed L
      2027-01-01 20:40  2027-01-01 21:40  3,900.00  3,900.00  3,900.00     0.00     419.50  agrees, uncertain at an uncalibrated depth

    Stock: 2027-01-01 19:40 to 2027-01-01 22:40
      Opening L   Noted L  Sold L  Closing L  Short L  Allowed L
       4,700.00  3,900.00  900.00   7,700.00     0.00     344.50  agrees, uncertain at an uncalibrated depth

    """
  noted = "# January\r2027-01-01 20:41,2000\r\r2027-01-01 20:45,1900\r"
  expect_report(gauge, "", 1, expected, noted)
}
