# Reviews

## 2027-01-09, at c8c66bb

### What I tried
All with the built program, on files written from FORMAT.md alone.
- About 350 simulated logs of dented, stepped and tilted tanks, read every 1 to 240 minutes. They were honest, or had thefts, siphons, leaks, outages, frozen or reset pumps, false depths, and late, early or missing markers.
- 12,000 random logs with extreme sizes and options, most of them also with `--known`. None crashed. With `--known`, each saved table had the report's points and read the known litres, to within the cut's error and 0.01 L. No loss or delivery row changed.
- Odd notes and option values, cut and doubled files, links, pipes and full outputs.
- A year of readings with 500,000 notes and 100,000 deliveries. No run took over 1.5 s.

### Bugs
**1. One missed pump answer makes an honest delivery `short`, if its marker starts late.** The tank is 1,000 mm high and holds 10 L a millimetre, with one pump that sells nothing. A delivery is marked from 00:31 to 00:40 on 2027-01-01, and the one note is `2027-01-01 00:10,6000`.

| Time | 00:00 | 00:10 | 00:20 | 00:30 | 00:40 | 01:20 | 01:30 |
|-|-|-|-|-|-|-|-|
| Depth mm | 200 | 200 | 400 | 600 | 800 | 800 | 800 |
| Total L | 0 | 0 | missing | 0 | 0 | 0 | 0 |

- Right answer: `agrees`, or else `can't be measured`. All 6,000 L arrived in one unbroken rise, with totals at both ends of it. With a total at 00:20, the program says `agrees`.
- What it did: the row runs from 00:30, and says that 2,000.00 L arrived, 4,000.00 L `short`. The stock below it is 0.00 L short.
- In a simulated month with every marker 15 minutes late, one missed answer turned an honest load into a plain `short` of 5,099.83 L, among 15 rows that agree. README.md says that such a row "points to that delivery".

This follows the letter of NOTES.md's rule on what a delivery is, so that rule may have to change. I count it because it accuses an honest supplier, with no warning.

### For the owner to decide
Each of these follows the rules as they're written, but could hurt. The worst are first.
1. **A loss on most passes goes into the table.** With 172,800 L siphoned over 20 days of 30, only 8,458 L was listed, and the table read up to 3,739 L low, with exit code 0. `--notes` showed it all as short.
2. **A long outage hides a theft, and its hours count as checked.** A night theft of 600 L is listed. With one pump of four silent for that day, it's `none found`, no more hours are unchecked, and the stock `agrees`.
3. **A slip in `--known` gets no warning, even if calibrated depths bottom out.** `1000,1500`, for a true 15,394 L, saved a table that reads 0.01 L at 912 mm, with exit code 0. The log shows thousands of litres sold below that depth.
4. **Markers that are 90 minutes out make honest deliveries `short` by the whole load,** as 15 of 16 were. Their rows show about 0 L arriving.
5. **A note just before the log ends can make the stock short by the whole load.** The last reading was at 02:00, the note at 01:55, and the delivery marked from 02:05. The row said `no delivery marked`, and the stock was 6,000 L short.
6. **An unmarked delivery with no note cancels a loss in the stock.** 20,000 L `short` became 5,033 L `over`. The listed losses stayed.
7. **Some faults are listed as plain losses.** A last reading of 0 gave 15,149 L, and a short stock. A pump total that froze for five hours and then caught up gave 901 L. Neither was marked as a possible faulty reading.
8. **Readings that are too close or too far apart calibrate little.** At 2,800 L a day, 60 days of readings a minute apart calibrated nothing, though every 30th of them calibrated half the tank. With readings four hours apart, honest logs also listed up to 10,947 L of losses, all marked uncertain.
9. **`--out` replaces a log whose first four bytes are damaged,** since it no longer begins with `TANK`. It also replaces a notes file that is piped in.
10. **Notes can be dropped without an error.** If `--notes` is given twice, only one file is read. A file whose lines end in CR alone is read as empty if it begins with a comment. Marked deliveries then say `no note`.
11. **`--known 40,0` is refused,** though an empty tank may read above depth 0. This is NOTES.md's first open question.
