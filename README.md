# tankchart

When an underground tank settles, its gauge turns fuel depth into the wrong volume. `tankchart` reads the gauge's file, picks the quiet periods between deliveries, and compares each fall in depth with the fuel sold. It writes a proposed table within the gauge's point limit, lists the depths that it couldn't calibrate, and reports unexplained losses separately. Given the true volume at one depth, it moves the table to hold it. Given the delivery notes, it also checks each delivery and balances the stock. FORMAT.md describes the file.

## Running it

    stet release -o out/tankchart

    out/tankchart sample --out station.tank                 # a made-up month, with two thefts
    out/tankchart rebuild station.tank --out proposed.tank  # the new table, and a report
    out/tankchart show proposed.tank

The report says how the time was used, sets the new table beside the old one, and ends like this:

    Uncalibrated depths:
      0.0 to 525.0 mm
      2000.0 to 2500.0 mm

    Unexplained losses: 566.25 L
      From              To                Depth mm  Fall mm  Lost L
      2026-12-10 00:00  2026-12-10 04:50     681.7      7.6  172.43  with no sales
      2026-12-18 13:10  2026-12-18 13:20    1612.3     29.0  393.82  during sales
      24:40 hours couldn't be checked, because of deliveries, or gaps or faults in the data.

| Option of `rebuild` | Default | Meaning |
|-|-|-|
| `--settle TIME` | `30m` | How long the fuel takes to come to rest after a delivery |
| `--noise MM` | `1.0` | The most that two readings of the same level differ by. Raise it if you see many tiny losses or unmarked rises |
| `--passes N` | `3` | How many trusted periods have to fall through a depth to calibrate it |
| `--notes FILE` | none | Delivery notes, to check the deliveries and the stock against |
| `--known MM,LITRES` | none | The true volume at one depth, to move the table to |

It exits with 0 if it wrote a table, whether or not there are losses or shortages. It exits with 1 if no depth had enough evidence, and then prints the report but writes nothing. 2 means a bad file or option, or an option that's given twice, and 3 that output couldn't be written. A plain file at `--out` is only replaced if it's empty or a sound proposal, and isn't the gauge's own file or the notes file. For any other, even with no table, `rebuild` exits with 2, prints no report and changes nothing. A year of readings, one a minute from 12 pumps, takes under a second and about 190 MB.

Sales only show how much fuel lies *between* two depths, so uncalibrated depths keep the old table's shape. NOTES.md has the finer rules.

### Limits of the report

**"May be a faulty reading"** ends a loss's row if the level came straight back, or was stuck during the sales just before. The log can't settle which it was, so the loss is still counted, and the marked ones are added up below the rows. A thief who tops the tank up or jams the float gets the same mark, and so does a real loss just before an unmarked delivery. A fault goes unmarked if the level comes back by degrees or wavers first, if the next sales hide half of its recovery, or if a marked delivery or the end of the log comes first. A reading that's falsely high can also leave an unmarked loss as it drops back.

**"If that's a leak"** gives what the tank lost for each idle hour, and what that rate comes to over the whole log. It's an estimate, and isn't part of the total. It assumes a steady leak, so a theft or a faulty reading while idle makes it too high, and one that began late is averaged over the whole log. Noise makes it rough if the idle periods are short or few. A leak gets no line if the pumps are never idle, if it's lost in the noise, or if it's only in the outages. The leak isn't subtracted, so the table reads low by its share of the sales: mend it, and rebuild from a fresh log.

**"Could only be checked roughly"** gives the hours of sales in which the level fell by more than 5% of the tank's height in one period, as when the gauge was off or a pump was silent. Each such gap is judged as a whole, so it can hide a loss of 5% of all that was sold in it, plus the fuel in `--noise`, even if that went at night. In a day of 12,000 L, that's over 600 L. More can hide where the walls slope, and at seldom-used depths, where the old table's error adds to it. Hours that are unchecked or in a listed loss aren't counted again.

**A checked outage adds nothing to a run's sum,** which shows if a pump misses answers very often. With one answer in eight missed, a quarter of an idle leak wasn't listed, though the leak's line had its true rate. With one in five missed, and noise right at `--noise`, honest simulated months had up to seven false gradual losses, of about 75 L in all.

**The fuel below the calibrated depths** comes from the old table, and every volume above shares any error in it. Only a measured fill from empty would settle it, and `--known` takes that figure.

## Moving the table to a known volume

    out/tankchart rebuild station.tank --out proposed.tank --known 455.5,5008.25

The depth is from 0 to the tank's top, with one decimal at most. The litres are from 0 to 42949672.95, with two at most. Before the table is cut to the point limit, all its volumes move by one amount: your litres, less what it read at your depth. The report says so below the table:

      Moved by -250.25 L, to hold 5,008.25 L at 455.5 mm.
      Uncalibrated depths follow the old table's shape, and any error in that carries into
      the volumes beyond them, counting from that depth.

With `--notes`, Opening L and Closing L move by the same amount. The losses, Short L, Allowed L and the verdicts stay as they were, and no depth becomes calibrated. If there's no table to write, nothing moves. For a bad value, even with no table, a moved volume that's too large for the file, or a figure so low that it would take a calibrated depth below zero, `rebuild` exits with 2, prints no report and writes nothing.

### Limits of the move

- **An error in your figure goes into every volume.** It's only refused as too low for the sales if a calibrated depth would go below zero. Smaller slips, and figures that are too high, still pass, so read the `Moved by` line before you install the table. If your litres are 50 L too high, so is the whole table, and an error in the depth does the same by the fuel that it holds.
- **Measure at a calibrated depth if you can.** Otherwise the old table's error between your depth and the calibrated ones goes into all of those.
- **Below the calibrated depths, the table bottoms out at zero,** so it can show nothing where there's still some fuel. Each point has to hold more than the one before, so a bottom of several points rises by 0.01 L, and 0 L at a depth above 0 is refused with exit code 2. Opening L and Closing L don't bottom out, and can be negative there.
- **The cut can move your volume too,** by about as much as the report gives for keeping to the point limit. The table is exact at your depth before it's cut.

## Checking against delivery notes

Each line of the `--notes` file is a UTC time and the litres delivered, from 0.01 to 42949672.95, with two decimals at most:

    # Two compartments
    2027-01-01 19:50,810.5
    2027-01-01 19:50,499.50

The notes may be in any order, with blank lines, lines that start with `#`, spaces around a field and a byte-order mark. A line may end in LF, CRLF or CR alone. For any other line, or an unreadable file, `rebuild` exits with 2, prints no report and writes nothing. It names the first bad line. Otherwise the report gains two sections, even if there's no table:

    Deliveries:
      From              To                 Noted L  By old L  By new L  Short L  Allowed L
      2027-01-01 19:40  2027-01-01 20:40  1,310.00  1,200.00  1,310.00     0.00      46.55  agrees

    Stock: 2027-01-01 08:00 to 2027-01-01 21:40
      Opening L   Noted L    Sold L  Closing L  Short L  Allowed L
       5,310.00  1,310.00  1,640.00   4,980.00     0.00      48.20  agrees

A delivery is an unbroken run of unchecked hours with a marker in it, so it takes in a rise that began before its marker or went on after it. A note belongs to the nearest delivery within two hours. What arrived is the rise in volume plus the sales meanwhile, and Short L is the notes less that, by the new table. For the stock, it's Opening + Noted - Sold - Closing. Allowed L is 0.5% of the notes (for the stock, of the sales), plus 10% of the uncalibrated fuel between the two readings, plus the fuel in about four times `--noise`. Beyond that either way, a row is `short` or `over`. If the listed losses don't explain a short stock, a last line says how much is left. NOTES.md has the finer rules.

### Limits of these checks

- **Temperature is ignored.** Fuel changes in volume by about 0.1% for each °C, so a load that cools by 5 °C in the tank uses up the whole 0.5%. So can notes that are corrected to 15 °C. Use the litres as delivered, if the note gives both.
- **A shortage doesn't name its cause.** A steady loss, or pumps that count too little, make the table read low, and then honest deliveries all look short by about the same share. A supplier who's always short looks the same. One short row among rows that agree points to that delivery.
- **The stock's allowance grows with the log.** At 10 million litres a year it's over 50,000 L, and a loss of under 0.5% of the sales agrees however long it lasts. A gain in one month can cancel a loss in another.
- **The stock goes by the new table.** A steady loss narrows that, which hides its share of the fall from opening to closing, or adds its share of a rise. In a simulated month, a 14,400 L leak was 13,914 L short. With no delivery in the log, it can't be seen at all.
- **Fuel that arrives beyond a delivery's run isn't counted,** so an honest load can still show as short. That happens if a marker is so far out that a checked period lies between it and the rise, or if the note of an unmarked second tanker goes to the first. Check a row's From and To against the tanker's own times.
- **Fuel that's stolen within the run shows as short,** and isn't a listed loss. A long outage or a stuck float beside a delivery makes its run that much longer.
- **Each figure rests on two readings.** A faulty one at either end of a delivery or of the stock goes straight into Short L. So does fuel that's still moving after `--settle`.
- **The notes are taken as true.** One that's entered twice, or is for another tank, shows as short. One in local time may miss its delivery. An unmarked delivery with no note has no row, and doesn't stop the stock from being balanced. It counts as over in the stock, where it can cancel a loss.
- **One missing note or one reset pump** within the stretch stops the whole stock from being balanced.

## What's proved

These hold for every log and every choice of options, unless the program crashes. They go by what the log records, so they don't prove that the table matches the real tank, or that every real loss is found.

Here, "idle" means that every pump answered and sold nothing, with no delivery, unmarked rise, settling or depth above the top. An outage is a period of missing totals. "The cut" brings the table down to the point limit.

**The table**
- Each point of the new table is deeper, and holds more fuel, than the one before, and between points a greater depth never reads as less fuel. The table covers the whole tank, and is within the point limit.
- It's worked out from the old table, the trusted periods and any known volume alone, and no two of those periods overlap.
- The tank is divided into 100 bands, and a band is listed as uncalibrated exactly if fewer than `--passes` trusted periods fell through some depth in it.
- Before the table is moved or cut, an uncalibrated band holds what the old table says. A calibrated one holds the fuel sold there for each full fall through it, which is between the least and the most that its periods say, to within 0.01 L. Either holds at least 0.01 L.
- Without `--known`, each point's volume is the old table's at depth 0, plus the bands below it. Where the cut drops a point, the table is out there by no more than the error in the report.
- A sound log is only refused if those volumes are too large for the file.

**A known volume**, once it's been read
- Any table that's written read exactly your litres at your depth before it was cut, with the line between two points rounded down to 0.01 L.
- From the lowest band edge that the move leaves above zero, every depth moves by one amount. Each band edge below that reads 0 or 0.01 L.
- The move takes no calibrated depth below zero.
- The cut only drops points. Where it does, the table is out by no more than the error in the report.
- Your volume changes no loss, no period's verdict and no uncalibrated range. It changes nothing in the deliveries or the stock, except that Opening L and Closing L move by that amount.
- With no table to write, nothing is moved. A known volume is only refused if it's above the top, or if there's a table and a moved volume is too large for the file, a calibrated depth would go below zero, or it's 0 L above depth 0.

**Which periods are trusted**
- Every step from one reading to the next is in exactly one period, and is counted as a delivery, a gap in the data, idle time or sales just as NOTES.md says. A period of missing totals is checked just when NOTES.md says, against the sales from its first reading to its last, and is never trusted.
- From each reading of a trusted period to the next, no marked delivery was running or settling, every pump gave a total that didn't go backward, and some fuel was sold.
- The level never rose by more than `--noise` during a trusted period, or in the settling time before it. That includes a slow rise, one with totals missing, and one by way of a depth above the top. The exception is a rise during a marked delivery or its settling time, which only has to wait for that delivery to settle.
- Unless it's part of a gradual loss or gain, a period that can be measured is trusted if it agrees, within `--noise` plus 5%, with most of the falls near its depth that count toward the median (see NOTES.md). If it fell further than those allow, there and a band to each side, it's a loss, and if it fell less it's set aside. Where the falls nearby are split, or there are none, the verdict is only tested.
- No run of trusted and idle periods is short, or over, by more than 5% of its sales plus the fuel in about four times `--noise`. A checked outage doesn't break the run, and adds nothing to it. Each period is measured against the others near its depth, so a loss that most of them share doesn't count. Three things here are only tested: working out each period's shortage, skipping depths with less than a whole pass near them, and that runs within the allowance aren't set aside too.

**Losses**
- Each idle period with a net fall of more than `--noise` is listed as a loss, with the fuel that the fall held, or else is within a gradual loss. Each period that was judged above to have fallen too far for its sales is listed, and so is each gradual loss. Nothing else is listed, and the listed litres add up to what those periods lost.
- A checked outage with no sales is listed in the same way. If one with sales fell further than most of the falls near it allow, as above, it's listed or its hours are unchecked. An outage is judged as a whole, so a long one can hide a loss of 5% of its sales, even one at night. No outage counts toward a median or a slow leak.
- Wherever the level fell by more than three times `--noise` while the station was idle, that's within a listed loss.
- No part of a listed loss is in a trusted period. A loss is uncertain if any period in it fell through an uncalibrated depth.
- The other idle falls are added up, and count as a slow leak just when NOTES.md says. A leak's rate and volume are given just when it says too, and are right to the nearest 0.01 L, going by the new table. The time that's reported as unchecked is all of the deliveries, settling and gaps in the data that can't be checked, and the periods that fell too little for their sales.
- The time that's reported as only checked roughly is all of the periods with sales, checked outages included, that fell by more than 5% of the tank's height and are neither unchecked nor in a listed loss.

**Delivery notes**, once they've been read
- They never change the saved table, and only add to the end of the report, so the listed losses are the same.
- The deliveries are just the runs that NOTES.md describes, and each note goes to the one that it says, or has its own row, or is counted as outside the log. No litre is left out of that or counted twice.
- No delivery begins or ends next to unchecked hours that it leaves out. That its run holds the whole load is only tested.
- A delivery is measured just when NOTES.md says. What arrived, Short L, Allowed L, the verdict and whether it's uncertain are as it says too. A delivery is never judged, and so never agrees, unless it can be measured and has a note within two hours.
- The stock is balanced just when NOTES.md says, or else has the first reason that applies. Its stretch, figures and verdict are as it says, and so is what the listed losses leave.
- If the stock is balanced, and more than the allowance is missing by the new table, it's short, whatever losses were listed. That the table is near enough to the real tank is only tested.

**Files**
- A file is read only if it has exactly the bytes that FORMAT.md gives for some gauge, with the right checksum. Every such file is read, so a saved proposal reads back as the same table and ranges.
- All that `rebuild` saves is the proposal for the file and the options on its command line. It goes to `--out`, after a check that this isn't the gauge's own file or the notes file, and only if any notes were read without a fault. No command replaces any other file.
- A plain file is only replaced if it's empty or a sound proposal. That's if nothing else changes it during the run.
- `rebuild` only succeeds if it saved a table, which needs a calibrated band. With or without one, what it prints is the report on that same rebuild.

The claims share a few one-line helpers with the code, such as a table's height, a period's fall and whether a checked outage counts as sales. Those are only tested, and so are the exit codes.

## What's only tested

- That the table matches the real tank. With a perfect gauge in a box, it's exact, whatever mix of thefts, outages and deliveries is drawn. On two simulated tanks with noise and a reading every 10 to 30 minutes, the fuel between two well-used depths is out by less than 40 L, where the old tables are out by 150 to 900 L. More frequent readings need a longer log to do as well.
- That real thefts, siphons and stuck floats stand out from the periods near them. A loss during sales goes unnoticed if it's under about 7% of them, and can if it's repeated on most passes through a depth, or is gradual and cut up by frequent gaps that can't be checked. It then makes the table read low.
- How much a loss held, and that a gradual one always comes to some fuel. A gradual one of 10% of the sales comes out about a tenth too low.
- Which losses may be faulty readings.
- Which lines of a notes file are accepted, what's read from them, and which bad line is named.
- That an option which is given twice is refused.
- Which values of `--known` are accepted, what's read from them, and that a refusal names the option, exits with 2 and prints no report.
- That one true volume corrects the whole table. On a simulated tank with either end sunk 80 mm, the well-used depths go from over 100 L out to under 5 L.
- That no two uncalibrated ranges overlap, which would count their fuel twice in an allowance.
- That an honest load agrees. In a box with a perfect gauge it does, if any moment of its unloading is marked, whatever sales, missed answers or depths above the top hide the rest.
- That a steady loss shows as short in the real stock. In a box with a perfect gauge, any from 2% to 90% of the sales does, given one refill.
- The text of the Deliveries and Stock sections, that it shows what was worked out, and the order of the rows. They're compared with a slow model on drawn logs and notes.
- That the points which are kept are the best choice.
- The report's text, including that it has a row for every loss and every uncalibrated range, and that no other loss is marked as uncertain.
- That the claims' version of the format is FORMAT.md's, and which kind of damage is named.
- That no input crashes the program. Overflows, indexes and the rules on a gauge's data, such as the order of its readings, are checked as it runs.
- That a log which appears at `--out` during the run is refused too. It can only be lost if another program puts it over an existing file just as that's being replaced.
- That a crash leaves a whole proposal or none.
