# tankchart

When an underground tank settles, its gauge turns fuel depth into the wrong volume. `tankchart` reads the gauge's file, picks the quiet periods between deliveries, and compares each fall in depth with the fuel sold. It writes a proposed table within the gauge's point limit, lists the depths that it couldn't calibrate, and reports unexplained losses separately. FORMAT.md describes the file.

## Running it

    stet release -o out/tankchart

    out/tankchart sample --out station.tank                 # a made-up month, with two thefts
    out/tankchart rebuild station.tank --out proposed.tank  # the new table, and a report
    out/tankchart show proposed.tank

The report says how the time was used, sets the new table beside the old one, and ends like this:

    Uncalibrated depths:
      0.0 to 525.0 mm
      2000.0 to 2500.0 mm

    Unexplained losses: 566.25 L
      From              To                Depth mm  Fall mm  Lost L
      2026-12-10 00:00  2026-12-10 04:50     681.7      7.6  172.43  with no sales
      2026-12-18 13:10  2026-12-18 13:20    1612.3     29.0  393.82  during sales
      24:40 hours couldn't be checked, because of deliveries or gaps in the data.

| Option of `rebuild` | Default | Meaning |
|-|-|-|
| `--settle TIME` | `30m` | How long the fuel takes to come to rest after a delivery |
| `--noise MM` | `1.0` | The most that two readings of the same level differ by. Raise it if you see many tiny losses or unmarked rises |
| `--passes N` | `3` | How many trusted periods have to fall through a depth to calibrate it |

It exits with 0 if it wrote a table, whether or not there are losses. It exits with 1 if no depth had enough evidence, and then prints the report but writes nothing. 2 means a bad file or option, and 3 that output couldn't be written. A year of readings, one a minute from 12 pumps, takes under a second and about 160 MB.

Sales only show how much fuel lies *between* two depths. Uncalibrated depths keep the old table's shape, so any error in it below the lowest calibrated depth shifts every volume above by the same amount. NOTES.md has the finer rules.

## What's proved

For every history that yields a table:
- Each point of the new table is deeper, and holds more fuel, than the one before. The table covers the whole tank, and is within the point limit.
- The table is worked out from the old one and the trusted periods alone, and no two of those overlap.
- From each reading of a trusted period to the next, no marked delivery was running or settling, every pump gave a total that didn't go backward, and some fuel was sold.
- A depth that fewer than `--passes` trusted periods fell through is listed as uncalibrated in the proposal.
- All that `rebuild` saves is that proposal's encoding, and only after checking that the output isn't the gauge's own file.

## What's only tested

- That good periods are trusted, and that the volumes are right. On two simulated tanks with a reading every 10 to 30 minutes, the fuel between two well-used depths is out by less than 40 L, where the old tables are out by 150 to 900 L. More frequent readings need a longer log to do as well.
- Finding losses, stuck floats and unmarked deliveries, and keeping them out of the table. A loss during sales that's under about 5% of them goes unnoticed.
- That the points which are kept are the best choice.
- Reading and writing the file, refusing a damaged one, and the report's text.
- That a crash leaves a whole proposal or none.
