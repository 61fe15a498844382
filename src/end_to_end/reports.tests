// The command's whole report on short logs, with no notes or known volume.
import server/scenarios { run_command }
import ../helpers { chart_of, trough_chart }
import ../main { expect_report, with_gauge }
import ./logs { logged }

test "sloping walls aren't a gradual loss" with scenarios {
  gauge = logged(
    [
      ("2027-01-03 08:00", 1570, 0),
      ("2027-01-03 09:00", 1320, 7225),
      ("2027-01-03 10:00", 820, 17_925),
      ("2027-01-03 11:00", 1070, 17_925),
      ("2027-01-03 12:00", 1070, 17_925),
      ("2027-01-03 13:00", 600, 25_774),
      ("2027-01-03 14:00", 380, 27_930),
      ("2027-01-03 15:00", 320, 28_350),
    ],
    chart: trough_chart(),
    point_limit: 7,
  )
  expected = """
    Log: 8 readings, 8 pumps, 0 deliveries, 2027-01-03 08:00 to 2027-01-03 15:00 UTC

    Periods:
      Count  Hours
          5   5:00  Trusted
          1   2:00  Set aside: a rise with no delivery marked, or settling after one

    Proposed table: 7 points, where the gauge can hold 7
      Depth mm      Old L     New L  Change L
           0.0       0.00      0.00      0.00  uncalibrated
          70.0      56.00     68.30     12.30
         140.0     208.00    212.50      4.50
         260.0     676.00    670.40     -5.60  uncalibrated
         520.0   2,704.00  2,698.40     -5.60  uncalibrated
         600.0   3,600.00  3,594.40     -5.60  uncalibrated
        1000.0  10,000.00  9,994.40     -5.60  uncalibrated
      Keeping to the point limit moves a volume by up to 9.25 L.
      Sales only show how much fuel lies between two depths. Uncalibrated depths follow the
      old table's shape, and any error in that carries into every volume above them.

    Uncalibrated depths:
      0.0 to 40.0 mm
      150.0 to 1000.0 mm

    Unexplained losses: none found
      2:00 hours couldn't be checked, because of deliveries, or gaps or faults in the data.

    """
  expect_report(gauge, "--passes 1 --noise 0.1", 0, expected)
}

test "sloping walls aren't a gradual gain" with scenarios {
  gauge = logged(
    [
      ("2027-01-03 08:00", 550, 0),
      ("2027-01-03 09:00", 50, 3000),
      ("2027-01-03 10:00", 1630, 3000),
      ("2027-01-03 11:00", 1630, 3000),
      ("2027-01-03 12:00", 1330, 11_880),
      ("2027-01-03 13:00", 860, 22_173),
      ("2027-01-03 14:00", 370, 28_200),
      ("2027-01-03 15:00", 310, 28_608),
    ],
    chart: trough_chart(),
    point_limit: 7,
  )
  expected = """
    Log: 8 readings, 8 pumps, 0 deliveries, 2027-01-03 08:00 to 2027-01-03 15:00 UTC

    Periods:
      Count  Hours
          5   5:00  Trusted
          1   2:00  Set aside: a rise with no delivery marked, or settling after one

    Proposed table: 7 points, where the gauge can hold 7
      Depth mm      Old L     New L  Change L
           0.0       0.00      0.00      0.00  uncalibrated
          80.0      64.00     71.20      7.20
         150.0     247.00    231.83    -15.17
         260.0     676.00    651.43    -24.57  uncalibrated
         520.0   2,704.00  2,679.43    -24.57  uncalibrated
         600.0   3,600.00  3,575.43    -24.57  uncalibrated
        1000.0  10,000.00  9,975.43    -24.57  uncalibrated
      Keeping to the point limit moves a volume by up to 10.99 L.
      Sales only show how much fuel lies between two depths. Uncalibrated depths follow the
      old table's shape, and any error in that carries into every volume above them.

    Uncalibrated depths:
      0.0 to 10.0 mm
      160.0 to 1000.0 mm

    Unexplained losses: none found
      2:00 hours couldn't be checked, because of deliveries, or gaps or faults in the data.

    """
  expect_report(gauge, "--passes 1 --noise 0.1", 0, expected)
}

test "a loss that's within the noise in each period is listed as one gradual loss" with scenarios {
  // Each fall of 25.6 mm sells 51.20 L before the delivery, and only 42 L after it.
  gauge = logged(
    [
      ("2027-01-01 08:00", 5456, 0),
      ("2027-01-01 09:00", 5200, 5120),
      ("2027-01-01 10:00", 4944, 10_240),
      ("2027-01-01 19:40", 4688, 15_360),
      ("2027-01-01 20:40", 4432, 20_480),
      ("2027-01-01 21:40", 4176, 25_600),
      ("2027-01-01 22:40", 3920, 30_720),
      ("2027-01-01 23:40", 3664, 35_840),
      ("2027-01-02 00:40", 3408, 40_960),
      ("2027-01-02 01:40", 5200, 40_960),
      ("2027-01-02 03:00", 4944, 45_160),
      ("2027-01-02 04:00", 4688, 49_360),
      ("2027-01-02 14:10", 4432, 53_560),
      ("2027-01-02 15:10", 4176, 57_760),
      ("2027-01-02 16:10", 3920, 61_960),
      ("2027-01-02 17:10", 3664, 66_160),
    ],
    marked: [("2027-01-02 00:42", "2027-01-02 00:51")],
    chart: chart_of([(0, 0), (10_000, 200_000)]),
  )
  expected = """
    Log: 16 readings, 8 pumps, 1 delivery, 2027-01-01 08:00 to 2027-01-02 17:10 UTC

    Periods:
      Count  Hours
          8  16:40  Trusted
          6  15:30  Set aside: part of a gradual loss
          1   1:00  Set aside: a delivery, or settling after one

    Proposed table: 2 points, where the gauge can hold 2
      Depth mm     Old L     New L  Change L
           0.0      0.00      0.00      0.00  uncalibrated
        1000.0  2,000.00  2,000.00      0.00  uncalibrated
      Keeping to the point limit moves a volume by up to 0.00 L.
      Sales only show how much fuel lies between two depths. Uncalibrated depths follow the
      old table's shape, and any error in that carries into every volume above them.

    Uncalibrated depths:
      0.0 to 350.0 mm
      540.0 to 1000.0 mm

    Unexplained losses: 55.20 L
      From              To                Depth mm  Fall mm  Lost L
      2027-01-02 01:40  2027-01-02 17:10     520.0    153.6   55.20  during sales
      1:00 hours couldn't be checked, because of deliveries, or gaps or faults in the data.

    """
  expect_report(gauge, "--passes 1 --noise 5", 0, expected)
}

test "a loss that begins at an uncalibrated depth is uncertain" with scenarios {
  gauge = logged([
    ("2027-01-02 16:00", 4400, 0),
    ("2027-01-02 17:00", 4200, 20_000),
    ("2027-01-02 18:00", 3900, 50_000),
    ("2027-01-02 19:00", 4700, 50_000),
    ("2027-01-02 20:00", 4700, 50_000),
    ("2027-01-02 21:00", 4400, 55_000),
    ("2027-01-02 22:00", 4200, 60_000),
  ])
  expected = """
    Log: 7 readings, 8 pumps, 0 deliveries, 2027-01-02 16:00 to 2027-01-02 22:00 UTC

    Periods:
      Count  Hours
          2   2:00  Trusted
          2   2:00  Set aside: the level fell more than the sales explain
          1   2:00  Set aside: a rise with no delivery marked, or settling after one

    Proposed table: 2 points, where the gauge can hold 2
      Depth mm      Old L      New L  Change L
           0.0       0.00       0.00      0.00  uncalibrated
        1000.0  10,000.00  10,000.00      0.00  uncalibrated
      Keeping to the point limit moves a volume by up to 0.00 L.
      Sales only show how much fuel lies between two depths. Uncalibrated depths follow the
      old table's shape, and any error in that carries into every volume above them.

    Uncalibrated depths:
      0.0 to 390.0 mm
      440.0 to 1000.0 mm

    Unexplained losses: 400.00 L
      From              To                Depth mm  Fall mm  Lost L
      2027-01-02 20:00  2027-01-02 22:00     470.0     50.0  400.00  during sales, uncertain at an uncalibrated depth
      2:00 hours couldn't be checked, because of deliveries, or gaps or faults in the data.

    """
  expect_report(gauge, "--passes 1", 0, expected)
}

test "a false reading of 0 is listed, but marked" with scenarios {
  gauge = logged([
    ("2027-01-02 00:00", 4900, 0),
    ("2027-01-02 01:00", 4700, 20_000),
    ("2027-01-02 02:00", 0, 50_000),
    ("2027-01-02 03:00", 4200, 70_000),
  ])
  expected = """
    Log: 4 readings, 8 pumps, 0 deliveries, 2027-01-02 00:00 to 2027-01-02 03:00 UTC

    Periods:
      Count  Hours
          1   1:00  Trusted
          1   1:00  Set aside: the level fell more than the sales explain
          1   1:00  Set aside: a rise with no delivery marked, or settling after one

    Proposed table: none, since no depth has enough evidence

    Uncalibrated depths:
      0.0 to 1000.0 mm

    Unexplained losses: 4,400.00 L
      From              To                Depth mm  Fall mm    Lost L
      2027-01-02 01:00  2027-01-02 02:00     470.0    470.0  4,400.00  during sales, uncertain at an uncalibrated depth, may be a faulty reading
      Of this, 4,400.00 L may be faulty readings.
      1:00 hours couldn't be checked, because of deliveries, or gaps or faults in the data.

    """
  expect_report(gauge, "", 1, expected)
}

test "the drop of a float that was stuck is listed, but marked" with scenarios {
  gauge = logged([
    ("2027-01-02 00:00", 4900, 0),
    ("2027-01-02 01:00", 4900, 20_000),
    ("2027-01-02 02:00", 4900, 50_000),
    ("2027-01-02 03:00", 4200, 70_000),
  ])
  expected = """
    Log: 4 readings, 8 pumps, 0 deliveries, 2027-01-02 00:00 to 2027-01-02 03:00 UTC

    Periods:
      Count  Hours
          0   0:00  Trusted
          2   2:00  Set aside: the level fell less than the sales call for
          1   1:00  Set aside: the level fell more than the sales explain

    Proposed table: none, since no depth has enough evidence

    Uncalibrated depths:
      0.0 to 1000.0 mm

    Unexplained losses: 500.00 L
      From              To                Depth mm  Fall mm  Lost L
      2027-01-02 02:00  2027-01-02 03:00     490.0     70.0  500.00  during sales, uncertain at an uncalibrated depth, may be a faulty reading
      Of this, 500.00 L may be faulty readings.
      2:00 hours couldn't be checked, because of deliveries, or gaps or faults in the data.

    """
  expect_report(gauge, "", 1, expected)
}

test "winning back just half of a fall doesn't mark it, and half the idle time isn't a leak"
    with scenarios {
  gauge = logged([
    ("2027-01-02 00:00", 4900, 0),
    ("2027-01-02 01:00", 4900, 0),
    ("2027-01-02 02:00", 4700, 20_000),
    ("2027-01-02 03:00", 4100, 20_000),
    ("2027-01-02 04:00", 4400, 20_000),
  ])
  expected = """
    Log: 5 readings, 8 pumps, 0 deliveries, 2027-01-02 00:00 to 2027-01-02 04:00 UTC

    Periods:
      Count  Hours
          1   1:00  Trusted
          2   2:00  Set aside: no sales
          1   1:00  Set aside: a rise with no delivery marked, or settling after one

    Proposed table: none, since no depth has enough evidence

    Uncalibrated depths:
      0.0 to 1000.0 mm

    Unexplained losses: 600.00 L
      From              To                Depth mm  Fall mm  Lost L
      2027-01-02 02:00  2027-01-02 03:00     470.0     60.0  600.00  with no sales, uncertain at an uncalibrated depth
      1:00 hours couldn't be checked, because of deliveries, or gaps or faults in the data.

    """
  expect_report(gauge, "", 1, expected)
}

test "a leak is given by the hour, and over the whole log" with scenarios {
  gauge = logged([
    ("2027-01-02 00:00", 4900, 0),
    ("2027-01-02 01:00", 4880, 0),
    ("2027-01-02 02:00", 4660, 20_000),
    ("2027-01-02 03:00", 4640, 20_000),
    ("2027-01-02 04:00", 4620, 20_000),
  ])
  expected = """
    Log: 5 readings, 8 pumps, 0 deliveries, 2027-01-02 00:00 to 2027-01-02 04:00 UTC

    Periods:
      Count  Hours
          1   1:00  Trusted
          2   3:00  Set aside: no sales

    Proposed table: none, since no depth has enough evidence

    Uncalibrated depths:
      0.0 to 1000.0 mm

    Unexplained losses: 60.00 L
      From              To                Depth mm  Fall mm  Lost L
      2027-01-02 00:00  2027-01-02 01:00     490.0      2.0   20.00  with no sales, uncertain at an uncalibrated depth
      2027-01-02 02:00  2027-01-02 04:00     466.0      4.0   40.00  with no sales, uncertain at an uncalibrated depth
      With no sales, the tank lost 20.00 L an hour. If that's a leak, it comes to 80.00 L over the log, and the table reads low.

    """
  expect_report(gauge, "", 1, expected)
}

test "small falls without sales add up to a slow leak" with scenarios {
  gauge = logged([
    ("2027-01-01 19:40", 4900, 0),
    ("2027-01-01 20:40", 4892, 0),
    ("2027-01-01 21:40", 4872, 2000),
    ("2027-01-01 22:40", 4864, 2000),
  ])
  expected = """
    Log: 4 readings, 8 pumps, 0 deliveries, 2027-01-01 19:40 to 2027-01-01 22:40 UTC

    Periods:
      Count  Hours
          0   0:00  Trusted
          1   1:00  Set aside: too little sold to measure
          2   2:00  Set aside: no sales

    Proposed table: none, since no depth has enough evidence

    Uncalibrated depths:
      0.0 to 1000.0 mm

    Unexplained losses: 16.00 L
      Small falls in 2:00 hours without sales add up to 16.00 L, which may be a slow leak.
      With no sales, the tank lost 8.00 L an hour. If that's a leak, it comes to 24.00 L over the log, and the table reads low.

    """
  expect_report(gauge, "", 1, expected)
}

test "a fall isn't a loss while a delivery is settling, up to its last moment" with scenarios {
  gauge = logged(
    [
      ("2027-01-01 19:40", 4100, 0),
      ("2027-01-01 20:40", 5200, 0),
      ("2027-01-01 21:40", 4900, 0),
      ("2027-01-01 22:40", 4700, 20_000),
    ],
    marked: [("2027-01-01 19:41", "2027-01-01 19:50")],
  )
  expected = """
    Log: 4 readings, 8 pumps, 1 delivery, 2027-01-01 19:40 to 2027-01-01 22:40 UTC

    Periods:
      Count  Hours
          1   1:00  Trusted
          1   2:00  Set aside: a delivery, or settling after one

    Proposed table: none, since no depth has enough evidence

    Uncalibrated depths:
      0.0 to 1000.0 mm

    Unexplained losses: none found
      2:00 hours couldn't be checked, because of deliveries, or gaps or faults in the data.

    """
  expect_report(gauge, "--settle 50m", 1, expected)
}

test "a day with no readings could only be checked roughly" with scenarios {
  gauge = logged([
    ("2027-01-01 19:40", 9500, 0),
    ("2027-01-01 20:40", 9000, 50_000),
    ("2027-01-02 20:00", 3400, 590_000),
    ("2027-01-02 21:00", 2600, 620_000),
    ("2027-01-02 22:00", 2600, 650_000),
  ])
  expected = """
    Log: 5 readings, 8 pumps, 0 deliveries, 2027-01-01 19:40 to 2027-01-02 22:00 UTC

    Periods:
      Count  Hours
          1   1:00  Trusted
          1  23:20  Set aside: too long a fall between readings
          1   1:00  Set aside: the level fell more than the sales explain
          1   1:00  Set aside: the level fell less than the sales call for

    Proposed table: none, since no depth has enough evidence

    Uncalibrated depths:
      0.0 to 1000.0 mm

    Unexplained losses: 500.00 L
      From              To                Depth mm  Fall mm  Lost L
      2027-01-02 20:00  2027-01-02 21:00     340.0     80.0  500.00  during sales, uncertain at an uncalibrated depth
      1:00 hours couldn't be checked, because of deliveries, or gaps or faults in the data.
      23:20 hours could only be checked roughly, because of long gaps in the readings or totals.

    """
  expect_report(gauge, "", 1, expected)
}

test "a day with a silent pump could only be checked roughly" with scenarios {
  gauge = logged([
    ("2027-01-01 00:00", 9000, 0),
    ("2027-01-01 10:00", 6000, none),
    ("2027-01-01 20:00", 3400, 540_000),
  ])
  expected = """

    Unexplained losses: none found
      20:00 hours could only be checked roughly, because of long gaps in the readings or totals.

    """
  with_gauge(gauge, () => {
    expect run_command("rebuild gauge --out new").stdout.ends_with(expected)
  })
}
