# Notes

## Open questions about the spec
None.

## Rules that must always hold
1. In the new table, more depth always means more fuel.
2. The new table never has more points than the gauge can hold.
3. A period with a delivery never influences the table. No number from a period with missing totals, or without sales, goes into the table's volumes.
4. A depth with too little evidence is never passed off as calibrated.
5. Fuel that goes missing is reported to me, and isn't hidden in the table. In a pump outage, a loss beyond the usual allowances is reported, or its hours are unchecked.
6. No gauge's log is ever changed or replaced, and a damaged one is refused. `rebuild` never replaces a file that holds anything but a sound proposal.
7. My notes never change the table or the listed losses.
8. When the stock is balanced, fuel that's missing by the new table, beyond the allowance, shows as short, however steadily it went.
9. A delivery with no note, or that can't be measured, never agrees.
10. A delivery's row never begins or ends next to unchecked hours that it leaves out.
11. Whenever a table is written with `--known`, it read exactly my litres at my depth before it was cut, and the move took no calibrated depth below zero.
12. My known volume never changes the listed losses, or any Short L, Allowed L or verdict.

## Other rules that a user would notice
A *measurable sale* is four times `--noise`, times the old table's capacity over its height, rounded down to 0.01 L.

### Periods
- A marked delivery rules out every period that touches it or its settling time, even at just one end. A rise doesn't restart that settling, so if markers end early, raise `--settle`, or moving fuel can be listed as lost.
- A rise of more than `--noise` with no marker is treated as a delivery, and has to settle, even if totals are missing. It's measured from the lowest reading since the last rise or marked delivery.
- A depth above the table's top rules out the periods beside it. A jump to one is a rise, and if the level comes back higher than it left, it settles from then.
- An *outage* is a period in which any pump's total is missing or goes backward. It's a *checked outage* if its first and last readings have every total, no total goes backward in it (even across missed answers), and it meets no rise, settling or depth above the top. It's then judged as one period of sales or idle time, but Periods lists it with the other outages, and it never counts as evidence, toward a median or toward a leak.
- Sales are gathered until they make a measurable sale, but never across an idle reading. Less than that isn't evidence, and nor is a fall of more than 5% of the tank's height in one period.
- A period with sales is set aside if its fall is out by more than `--noise` plus 5%, compared with the median of the periods near its depth, and a band to each side. If it fell too far, that's a loss. Periods that differ from the old table by more than a factor of two don't count toward the median, and where there's no median the old table stands in.

### Gradual losses and gains
- A run of periods, idle or not, is one gradual loss if it's short by more than 5% of its sales plus a measurable sale. It's listed as "during sales". A run that's over by as much is a gradual gain, and its hours are unchecked. No period in either is evidence.
- Runs are only looked for at well-used depths, where the falls behind the median add up to a whole pass. A period that couldn't be checked ends a run, except that a gain carries on across an unmarked rise, or a period that fell too little. A sudden loss ends a gain.
- A checked outage adds nothing to a run's sum, and nor does a sudden loss, but each is included if it's inside the run.
- A gradual loss always comes to some fuel. If its outages would cancel it, those that fell less than their sales call for are left unchecked, and end the run.

### The table
- The tank is calibrated in 100 equal bands, so a proposal has at most 101 points, or 102 with `--known`. The uncalibrated ranges in an input file are ignored.
- The table starts from the old one's volume at depth 0. A calibrated band holds the fuel sold there for each full fall through it, and every band holds at least 0.01 L. If that calls for a volume that the file can't hold, the log is refused, even if `--known` would move it down.
- The cut to the point limit keeps the points that leave the smallest worst error, measured from the table after any move.

### A known volume
- Its depth is from 0 to the tank's top, with one decimal at most, and its litres are from 0 to 42949672.95, with two at most. Both are written like a note's litres, with no spaces, and trailing zeros count, so `450.00` is a bad depth. A bad value is refused even with no table, and before `--notes` and `--out` are looked at.
- Before the cut, every volume moves by its litres, less what the table read at its depth, rounded down to 0.01 L. With no table to write, nothing moves.
- If the move takes depth 0 below zero, it holds 0 L. Any other points that reach zero or below are dropped, except that the highest of them holds 0.01 L if the next point holds more. If the line then misses the known volume, that becomes a point too.
- The move is refused if a volume would be too large for the file, if that new point would hold 0 L, or if the lowest calibrated depth would go below zero. The first of those that applies is named. So 0 L above depth 0 is refused, unless the moved table is so flat there that it reads 0 L already.

### Losses
- With no sales, a net fall of more than `--noise` is a loss. Smaller falls are reported together, as a possible slow leak, if their sum is more than `--noise` times the square root of the number of such periods, and comes to some fuel.
- If there's such a slow leak, or over half the idle time is in listed losses, the report gives the net fuel lost in all idle periods for each of their hours, and that rate, unrounded, times the log's length. Both are to the nearest 0.01 L, and the line is left out unless the rounded rate is above zero.
- A loss that's even partly at an uncalibrated depth is marked as uncertain.
- A loss may be a faulty reading if the next different depth wins back more than half its fall, with no marked delivery or its settling up to then. It also may be if the readings just before it stayed within `--noise` of its first depth while more than half its volume was sold. For that, each pump's sales count from one answer to its next, unless its total went backward. The report adds up the marked losses.
- Hours are *unchecked*, and no loss is looked for in them, during deliveries (marked or not), settling, outages that can't be checked and depths above the top, and while the level falls less than the sales call for.
- A period or a checked outage with sales is only checked roughly if the level fell by more than 5% of the tank's height, unless it's unchecked or in a listed loss.

### Delivery notes
- A note's time may be in any year. Its litres are from 0.01 to 42949672.95, with two decimals at most, digits on both sides of any point, and no sign, exponent or commas.
- The notes may be in any order, with spaces around a field and a byte-order mark. A line may end in LF, CRLF or CR alone. A comment may be in any encoding, and a tab isn't a space, except on a blank line. The first bad line is named, counting every line from 1.
- A delivery is an unbroken run of unchecked periods, with at least one marked.
- A note belongs to the nearest delivery, the earlier on a tie, if it's inside it or at most two hours away, even from outside the log. A delivery's notes are added together. Any other note has its own row if it's within the log, ends included, and else is only counted. Rows go by time, and then by the file's order.
- What arrived is the rise in volume from a delivery's first reading to its last, plus the sales between them. It can't be measured if it includes the log's first or last reading, either end lacks a total or is above the top, or a total goes backward in it (even across missed answers). `no note` outranks that.
- A delivery is short by what was noted, less what arrived. It's allowed 0.5% of the noted litres, 10% of the fuel at uncalibrated depths between its two readings, and a measurable sale, each rounded down to 0.01 L. The verdict is uncertain if over half the fuel between the two readings is uncalibrated.
- The stock is balanced from the start of the first period of sales, idle time or checked outage that's in no delivery, to the end of the last. It's short by the opening volume, plus notes, less sales, less the closing volume, and is judged like a delivery, but with 0.5% of the sales. It counts the notes of each delivery in that stretch, and each note with its own row whose time is in it, ends included.
- The stock isn't balanced if there's no such period, a total goes backward in the stretch, or a delivery in it has no note. The first of those that applies is named.
- If the stock is still short beyond its allowance once the unexplained losses are taken off, the report says how much is left. Those include a slow leak's small falls, but not the possible faulty readings, or a leak's estimate.
- Deliveries and the stock go by the new table before it's moved or cut. `--known` then adds its one amount to Opening L and Closing L.

### With no table to write
- The notes are still read and reported on, by the old table's volume at the edge of each band.
- `--out` is still checked. With or without a table, a file there that can't be read may be a log, so it's left alone and the exit code is 3.
