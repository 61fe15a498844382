# tankchart

When an underground tank settles, its gauge turns fuel depth into the wrong volume. `tankchart` reads the gauge's log, and compares each fall in depth with the fuel that was sold. It proposes a new table that fits in the gauge, names the depths that it couldn't calibrate, and lists the fuel that went missing.

Read the [limits](#limits) before you install a table or accuse anyone. NOTES.md has the finer rules, and FORMAT.md describes the gauge's file.

## Rebuilding a table

Run these from the project's folder. They build the tool, make up a month's log with two thefts in it, and rebuild its table. In the examples, `...` stands for lines that are left out.

```console
$ stet release -o out/tankchart
...
$ out/tankchart sample --out station.tank
$ out/tankchart rebuild station.tank --out proposed.tank
...
Proposed table: 32 points, where the gauge can hold 32
  Depth mm      Old L      New L  Change L
...
    1000.0  18,335.61  18,507.90    172.29
...
Uncalibrated depths:
  0.0 to 525.0 mm
  2000.0 to 2500.0 mm

Unexplained losses: 566.25 L
  From              To                Depth mm  Fall mm  Lost L
  2026-12-10 00:00  2026-12-10 04:50     681.7      7.6  172.43  with no sales
  2026-12-18 13:10  2026-12-18 13:20    1612.3     29.0  393.82  during sales
  24:40 hours couldn't be checked, because of deliveries, or gaps or faults in the data.
$ out/tankchart show proposed.tank
...
```

The new table is in `proposed.tank`, and `show` prints it. Uncalibrated depths keep the old table's shape. All times are in UTC. A year of readings, one a minute from 12 pumps, takes under a second and about 190 MB.

| Option | Default | Meaning |
|-|-|-|
| `--settle TIME` | `30m` | The fuel takes this long to come to rest after a delivery. |
| `--noise MM` | `1.0` | Two readings of one level differ by this much at most. Raise it if you see many tiny losses or unmarked rises. |
| `--passes N` | `3` | This many trusted periods have to fall through a depth to calibrate it. |
| `--known MM,LITRES` | none | The table is moved to hold this volume at this depth. |
| `--notes FILE` | none | The deliveries and the stock are checked against these notes. |

| Exit code | Meaning |
|-|-|
| 0 | The table was written, whether or not there are losses or shortages. |
| 1 | No depth had enough evidence, so there's a report but no table. |
| 2 | A file or an option was bad, or an option was given twice. There's no report, and nothing is written. |
| 3 | The output couldn't be written. |

`rebuild` only replaces a file that's empty or holds a sound proposal, and never its own log or notes. It refuses any other with exit code 2. `sample` never replaces a file.

### If you know one true volume

Sales only show how much fuel lies *between* two depths. If you've measured the volume at one depth, as by a fill from empty, every volume can be moved by one amount to match it.

```console
$ out/tankchart rebuild station.tank --out proposed.tank --known 1000,19319.4
...
  Moved by 811.50 L, to hold 19,319.40 L at 1000.0 mm.
...
```

### If you have delivery notes

Each line of the notes gives a time and the litres, as in `2026-12-04 15:46,37000`. Blank lines and lines that start with `#` are skipped. The sample's notes overstate one load by 1,000 L.

```console
$ out/tankchart rebuild station.tank --out proposed.tank --notes examples/notes.csv
...
Deliveries:
  From              To                  Noted L   By old L   By new L   Short L  Allowed L
  2026-12-02 19:00  2026-12-02 20:10  34,000.00  33,960.39  34,003.65     -3.65     281.70  agrees
  2026-12-04 15:40  2026-12-04 17:00  37,000.00  36,000.57  35,991.80  1,008.20     281.26  short
...
Stock: 2026-12-01 00:00 to 2026-12-30 23:50
  Opening L     Noted L      Sold L  Closing L   Short L  Allowed L
  39,185.87  545,000.00  546,007.57  36,598.75  1,579.55   2,808.56  agrees
```

Short L is the fuel that's missing by the new table. A row is `short` or `over` if it's out by more than Allowed L.

## What's proved

These hold for every log and every choice of options, unless the program crashes. They go by what the log records, and not by the real tank.

- **The table.** More depth always means more fuel, and the table covers the whole tank within the gauge's point limit. It comes from the old table, the trusted periods and any known volume alone. Cutting it to the point limit moves no volume at a dropped point by more than the report says.
- **The evidence.** No trusted period has a delivery, settling fuel, a missing total or a time without sales in it, and no time counts twice. A band of depths is uncalibrated exactly if too few of those periods fell through some depth in it.
- **The verdicts.** A period of sales is trusted if it can be measured and agrees with most of the falls near it, and is set aside if it's well outside them. The exception is a period in a gradual loss or gain. At well-used depths, no run that's out by more than its allowance is left among the periods that passed.
- **The losses.** Every idle period that fell by more than `--noise` is in a listed loss, and so is every period that was judged to have lost fuel, including outages that can be checked. No part of a listed loss is evidence. Slow leaks, unchecked hours and roughly checked hours are worked out as NOTES.md says.
- **A known volume.** Any table that's written read exactly your litres at your depth before the cut, and the move takes no calibrated depth below zero. Your volume changes no loss, verdict or uncalibrated range, and no figure in the deliveries or the stock but Opening L and Closing L.
- **Delivery notes.** They never change the table or the losses. The deliveries, their notes, the stock and each verdict are worked out as NOTES.md says, and no noted litre is counted twice. A delivery with no note, or that can't be measured, never agrees.
- **Files.** A gauge's file is read just if it's sound, so a proposal reads back the same. `rebuild` saves only the proposal that it reports on. It replaces a plain file only if that's empty or a sound proposal, so long as nothing else changes it meanwhile.

## What's only tested

- **The table matches the real tank.** It's exact in a box with a perfect gauge. On two noisy simulated tanks that are read every 10 to 30 minutes, the fuel between well-used depths is out by under 40 L, where the old tables are out by 150 to 900 L. On a tilted one, a known volume brings those depths within 5 L.
- **Real losses stand out.** Tests cover thefts, siphons, stuck floats, how much a loss held and which losses may be faulty readings. They also cover how short each period of a run is, which depths are well used, that honest runs aren't set aside, and the verdict where the falls nearby are split or missing.
- **An honest load agrees, and a steady loss shows as short.** In a perfect box, a load agrees if any moment of it is marked, and a loss of 2% to 90% of the sales is short, given one refill.
- **The text is right.** Tests cover the reading of options and notes, the report's words and rows, the error messages and the exit codes.
- **Nothing crashes or is left half written.** Tests also cover a log that appears at `--out` during the run. It can only be lost if it's put over an existing file just as that's being replaced.
- **The rest is as the claims assume.** The cut keeps the best points, uncalibrated ranges don't overlap, and the claims' version of the format is FORMAT.md's. The claims share a few one-line helpers with the code, such as a table's height, a period's fall and whether an outage counts as sales.

## Limits

### The table

- The fuel below the calibrated depths comes from the old table, and every volume above shares its error, unless you give `--known`.
- A tank that settles during the log gets a blend of both shapes, so use a log from after it moved.
- A pump that's silent throughout means no table.
- A quiet station that's read every minute may calibrate nothing. More frequent readings need a longer log to do as well.

### The losses

- A loss during sales goes unnoticed if it's under about 7% of them. So can one that's repeated on most passes, or is gradual and cut up by unchecked gaps. The table then reads low. A gradual loss of 10% of the sales is listed about a tenth too low.
- A one-off siphon below the usual depths is compared with itself, and isn't listed.
- Noise right at `--noise` gives false losses.
- A pump total that freezes, or only moves when a sale ends, gives false losses with no mark.
- A loss that "may be a faulty reading" is still counted. A thief who tops the tank up or jams the float gets that mark too, and so does a real loss just before an unmarked delivery. A fault goes unmarked if the level wavers or comes back by degrees, if sales hide half of its recovery, or if a marked delivery or the log's end comes first. A falsely high reading can leave an unmarked loss as it drops back.
- "If that's a leak" is an estimate for a steady leak, and isn't part of the total. A theft or a faulty reading while idle makes it too high, a late leak is averaged over the whole log, and short or few idle periods make it noisy. There's no estimate if the pumps are never idle, or the leak is lost in the noise or is only in outages. The table reads low by the leak's share of the sales, so mend it and rebuild from a fresh log.
- Hours that "could only be checked roughly" are long gaps, each judged as a whole. One can hide 5% of its sales plus the fuel in `--noise`, even at night, which is over 600 L in a day of 12,000 L. More can hide at sloping walls or seldom-used depths.
- A pump that misses answers often blurs gradual losses. With one answer in eight missed, a quarter of an idle leak wasn't listed, though its estimate was right. With one in five missed and noise right at `--noise`, honest months had up to seven false losses, of about 75 L in all.

### A known volume

- An error in your depth or litres goes into every volume. Most slips aren't refused, so read the `Moved by` line before you install the table.
- Measure at a calibrated depth if you can, or else the old table's error between there and the calibrated depths goes into all of them.
- Below the calibrated depths, the table bottoms out at zero, so it can show nothing where there's still fuel. Opening L and Closing L can be negative there.
- Once a table that bottomed out is in the gauge, the next rebuild can leave that bottom uncalibrated and far out.
- Keeping to the point limit can move your volume too, by about as much as the report says.

### The deliveries and the stock

- Temperature is ignored. A load that cools by 5 °C uses up its whole allowance of 0.5%, and so can notes that are corrected to 15 °C. Use the litres as delivered.
- A shortage doesn't name its cause. A steady loss, pumps that count too little and a supplier who's always short all make every delivery look short by about the same share. One short row among rows that agree points to that delivery.
- A delivery takes in the unchecked hours around its marker, so check From and To against the tanker's times. An honest load can be short if a checked period lies between the marker and the rise, or if it gets the note of an unmarked second tanker.
- Fuel that's stolen in those hours shows as short, and isn't a listed loss. A long outage or a stuck float beside a delivery makes them longer.
- Each figure rests on two readings. A faulty one, or fuel that's still moving after `--settle`, goes straight into Short L.
- The notes are taken as true. One that's entered twice or is for another tank shows as short, and one in local time may miss its delivery. A note just before the log ends, for a load that comes after it, makes the stock short.
- The stock's allowance grows with the log, to over 50,000 L for 10 million litres, so a loss of under 0.5% of the sales always agrees.
- A gain can cancel a loss in the stock, even in another month. So can a pump total that jumps forward, or an unmarked delivery with no note, which has no row.
- A steady loss narrows the new table, which hides part of it from the stock if the level fell, and adds to it if the level rose. A simulated leak of 14,400 L was 13,914 L short. With no delivery in the log, such a loss can't be seen.
- One marked delivery without a note, or one reset pump, stops the whole stock from being balanced.
