# Reviews

## 2027-01-09, at c8c66bb

### What I tried
All with the built program, on files written from FORMAT.md alone.
- About 350 simulated logs of dented, stepped and tilted tanks, read every 1 to 240 minutes. They were honest, or had thefts, siphons, leaks, outages, frozen or reset pumps, false depths, and late, early or missing markers.
- 12,000 random logs with extreme sizes and options, most of them also with `--known`. None crashed. With `--known`, each saved table had the report's points and read the known litres, to within the cut's error and 0.01 L. No loss or delivery row changed.
- Odd notes and option values, cut and doubled files, links, pipes and full outputs.
- A year of readings with 500,000 notes and 100,000 deliveries. No run took over 1.5 s.

### Bugs
**1. One missed pump answer makes an honest delivery `short`, if its marker starts late.** The tank is 1,000 mm high and holds 10 L a millimetre, with one pump that sells nothing. A delivery is marked from 00:31 to 00:40 on 2027-01-01, and the one note is `2027-01-01 00:10,6000`.

| Time | 00:00 | 00:10 | 00:20 | 00:30 | 00:40 | 01:20 | 01:30 |
|-|-|-|-|-|-|-|-|
| Depth mm | 200 | 200 | 400 | 600 | 800 | 800 | 800 |
| Total L | 0 | 0 | missing | 0 | 0 | 0 | 0 |

- Right answer: `agrees`, or else `can't be measured`. All 6,000 L arrived in one unbroken rise, with totals at both ends of it. With a total at 00:20, the program says `agrees`.
- What it did: the row runs from 00:30, and says that 2,000.00 L arrived, 4,000.00 L `short`. The stock below it is 0.00 L short.
- In a simulated month with every marker 15 minutes late, one missed answer turned an honest load into a plain `short` of 5,099.83 L, among 15 rows that agree. README.md says that such a row "points to that delivery".

This follows the letter of NOTES.md's rule on what a delivery is, so that rule may have to change. I count it because it accuses an honest supplier, with no warning.

### For the owner to decide
Each of these follows the rules as they're written, but could hurt. The worst are first.
1. **A loss on most passes goes into the table.** With 172,800 L siphoned over 20 days of 30, only 8,458 L was listed, and the table read up to 3,739 L low, with exit code 0. `--notes` showed it all as short.
2. **A long outage hides a theft, and its hours count as checked.** A night theft of 600 L is listed. With one pump of four silent for that day, it's `none found`, no more hours are unchecked, and the stock `agrees`.
3. **A slip in `--known` gets no warning, even if calibrated depths bottom out.** `1000,1500`, for a true 15,394 L, saved a table that reads 0.01 L at 912 mm, with exit code 0. The log shows thousands of litres sold below that depth.
4. **Markers that are 90 minutes out make honest deliveries `short` by the whole load,** as 15 of 16 were. Their rows show about 0 L arriving.
5. **A note just before the log ends can make the stock short by the whole load.** The last reading was at 02:00, the note at 01:55, and the delivery marked from 02:05. The row said `no delivery marked`, and the stock was 6,000 L short.
6. **An unmarked delivery with no note cancels a loss in the stock.** 20,000 L `short` became 5,033 L `over`. The listed losses stayed.
7. **Some faults are listed as plain losses.** A last reading of 0 gave 15,149 L, and a short stock. A pump total that froze for five hours and then caught up gave 901 L. Neither was marked as a possible faulty reading.
8. **Readings that are too close or too far apart calibrate little.** At 2,800 L a day, 60 days of readings a minute apart calibrated nothing, though every 30th of them calibrated half the tank. With readings four hours apart, honest logs also listed up to 10,947 L of losses, all marked uncertain.
9. **`--out` replaces a log whose first four bytes are damaged,** since it no longer begins with `TANK`. It also replaces a notes file that is piped in.
10. **Notes can be dropped without an error.** If `--notes` is given twice, only one file is read. A file whose lines end in CR alone is read as empty if it begins with a comment. Marked deliveries then say `no note`.
11. **`--known 40,0` is refused,** though an empty tank may read above depth 0. This is NOTES.md's first open question.

## 2027-01-09, a second review, at 3c41b0d

### What I tried
All with the built program, on files written from FORMAT.md alone. The code is as it was for the review above, so I looked elsewhere.
- 6,000 honest logs of a box with a perfect gauge. They mixed gaps in the readings, two tankers, overfills, error readings, resets, and markers that were late, early or missing.
- 18 simulated years with markers up to five minutes late, and about 170 honest logs with coarse gauges or noise up to `--noise`.
- Tanks that settle during the log, siphons at seldom-used depths, jumps in a pump's total, and rebuilding again with a proposal installed.
- 10,000 logs that mixed outages with gradual losses. Every listed loss was above zero, and the litres and hours added up. In 25 others, the cut's error matched a search of every choice of points.
- Twenty runs at once with one `--out`, a log reached through an open descriptor, odd file names and odd option values. Logs of up to 2 million readings, or with 250,000 losses, took under a second. Nothing crashed.

### Bugs
Both end as the first review's bug does, with an honest load called `short`, but every pump answers. They also follow the letter of NOTES.md's rule on what a delivery is. In each, the tank is 1,000 mm high and holds 10 L a millimetre, with one pump, on 2027-01-01.

**1. A marker that's a few minutes late makes an honest delivery `short`, if sales hide the start of the rise.** No reading or total is faulty. The tanker starts at 01:58, and 1,000 L is in by 02:00. The delivery is marked from 02:01 to 02:08, and the one note is `2027-01-01 01:58,5000`.

| Time | 00:00 | 01:00 | 02:00 | 03:00 | 04:00 |
|-|-|-|-|-|-|
| Depth mm | 300 | 200 | 200 | 500 | 400 |
| Total L | 0 | 1,000 | 2,000 | 3,000 | 4,000 |

- Right answer: `agrees`, or else `can't be measured`. From 01:00 to 03:00 the tank gained 3,000 L and sold 2,000 L, so all 5,000 L arrived. The report itself sets 01:00 to 02:00 aside, because the level fell less than the sales call for. With 202 mm at 02:00, it says `agrees`.
- What it did: the row runs from 02:00, and says that 4,000.00 L arrived, 1,000.00 L `short, uncertain at an uncalibrated depth`. The stock below it is 0.00 L short.
- At calibrated depths there's no warning. In a simulated year at 36,000 L a day, with hourly readings and markers five minutes late, 21 of 388 honest loads were a plain `short`, by up to 2,118.87 L. With a reading every ten minutes and markers two minutes late, 14 of 387 were, by about 300 L. With markers on time, none was. README.md says that such a row "points to that delivery".

**2. So does one depth above the top, in the part of a rise that the marker misses.** The pump sells nothing. The delivery is marked from 00:31 to 00:40, and the one note is `2027-01-01 00:10,6000`.

| Time | 00:00 | 00:10 | 00:20 | 00:25 | 00:30 | 00:40 | 01:20 | 01:30 |
|-|-|-|-|-|-|-|-|-|
| Depth mm | 200 | 200 | 400 | 6553.5 | 600 | 800 | 800 | 800 |

- Right answer: `agrees`, or else `can't be measured`. All 6,000 L arrived between two sound readings. Without the reading at 00:25, the program says `agrees`.
- What it did: the row runs from 00:30, and says that 2,000.00 L arrived, 4,000.00 L `short, uncertain at an uncalibrated depth`. The stock is 0.00 L short.
- A real overfill does the same if the marker ends early. The row stopped at the last reading below the top, and three loads of about 8,300 L were each about 2,300 L `short`.

### For the owner to decide
These are in addition to the list above. Each follows the rules as they're written, but could hurt. The worst are first.
1. **A one-off siphon isn't listed if it runs below the usual depths.** It's the only pass there, so it's compared with itself and trusted. A siphon of 1,000 L, during 2,000 L of sales, was listed in full at well-used depths. On the one pass from 500 to 200 mm it was `none found`, and its hours counted as checked. `--notes` showed it as short. In a simulated month, 1,179 L of 8,440 L was listed.
2. **A second tanker's note can go to the first tanker.** Two honest loads of 3,000 L came an hour apart, and only the first was marked. It was 3,000 L `short`, and the second had no row, though the report counts its rise. If both are marked but the log ends between them, the stock is 3,000 L short too.
3. **A day without readings hides a theft, and its hours count as checked.** A night theft of 600 L is listed. With the gauge off for those 24 hours, it's `none found`, and no more hours are unchecked. If the gap touches a delivery, that delivery is `short` instead. README.md only warns of this for pump outages.
4. **A tank that settles during the log gets a blend of both shapes, as calibrated.** With one end sinking 80 mm on day 50 of 60, the new table's shape was still out by 185 L, where the old one's was out by 217 L. The sinking was listed as a plain loss of 981 L. Nothing says to use only a log from after the tank moved.
5. **Once a slip in `--known` is in the gauge, the next rebuild can't undo it.** I installed the table from `--known 1000,1500`, and rebuilt from a fresh month with the right figure. The sales below 900 mm were set aside, the new table read 14,953 L for an empty tank, and five thefts of 300 L came to 0.04 L. It exited with 0.
6. **A pump total that jumps forward cancels a loss in the stock.** With a jump of 5,000 L, as when a counter is replaced, 3,010 L `short` became `agrees`. Only a total that goes backward stops the balance.
7. **A false low reading within the settling time before a marker becomes the delivery's first reading,** even if the report marks it as a possible fault and sound readings follow it. One reading of 0 made an honest 3,000 L load 5,000 L `over`.
8. **Noise that stays within `--noise` can give plain losses, with no outage.** Spread evenly, it gave up to 103 L in a year. With every reading 0.5 mm high or low, a minute apart, it gave 826 L in 40 days.
9. **`--out` replaces a compressed log,** even the one that's being piped in, as in `rebuild <(zcat s.tank.gz) --out s.tank.gz`.
