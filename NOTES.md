# Notes

## Open questions about the spec
None.

## Rules that must always hold
1. In the new table, more depth always means more fuel.
2. The new table never has more points than the gauge can hold.
3. A period with a delivery never influences the table. No number from a period with missing totals, or without sales, goes into the table's volumes.
4. A depth with too little evidence is never passed off as calibrated.
5. Fuel that goes missing is reported to me, and isn't hidden in the table.
6. No gauge's log is ever changed or replaced, and a damaged one is refused. `rebuild` never replaces a file that holds anything but a sound proposal.
7. A loss beyond the usual allowances during a pump outage is reported, or its hours are unchecked.
8. My notes never change the table or the listed losses.
9. When the stock is balanced, fuel that's missing by the new table, beyond the allowance, shows as short, however steadily it went.
10. A delivery with no note, or that can't be measured, never agrees.
11. Whenever a table is written with `--known`, it read exactly my litres at my depth before it was cut.
12. My known volume never changes the listed losses, or any Short L, Allowed L or verdict.
13. A delivery's row never begins or ends next to unchecked hours that it leaves out.
14. `--known` never takes a calibrated depth below zero.

## Other rules that a user would notice
- A delivery rules out every period that touches it or its settling time, even at just one end.
- A rise doesn't restart a marked delivery's settling, however large it is. If markers end early, fuel that's still moving can be listed as lost, so raise `--settle`.
- A pump total that goes backward, by a reset or by rolling over, counts as missing. One pump that's missing rules out the period for all of them.
- A period of missing totals is checked by its first and last readings, as one period of sales or idle time. It stays unchecked if either reading lacks a total, a pump's total goes backward anywhere in it (even across missed answers), or it meets a rise, settling or a depth above the top. It keeps its label under Periods, and never counts as evidence, toward a median, or toward a slow leak.
- A rise of more than `--noise` with no marker is treated as a delivery, and needs time to settle, even if totals are missing. It's measured from the lowest reading since the last rise or marked delivery, so a slow rise counts too.
- A depth above the table's top rules out the periods beside it. A jump to one is a rise, and if the level comes back higher than it left, it settles from then.
- Sales are gathered until they'd lower the level by about four times `--noise`, but never across an idle reading, so a quiet station that's read often may calibrate little. Less than that isn't evidence, and nor is a fall of more than 5% of the tank's height between readings.
- A period with sales is set aside if its fall is out by more than `--noise` plus 5%, compared with the median of the periods near its depth. If it fell too far, that's a loss. Periods that differ from the old table by more than a factor of two don't count toward the median, and where there's no median the old table stands in.
- Periods that follow each other, idle or not, are also added up. If together they're short by more than 5% of their sales plus the fuel in about four times `--noise`, that's one gradual loss, listed as "during sales", and none of them is evidence. A sudden loss doesn't count toward that sum, but is included if it's inside the run.
- So a fall without sales may set aside the sales around it, when both are part of one gradual loss.
- A run that's over by as much, as when fuel trickles in or a pump counts too much, isn't evidence either, and its hours count as unchecked.
- A gradual loss or gain is only looked for at depths where the falls behind the median add up to a whole pass, and not across a period that couldn't be checked, except that a gain carries on across an unmarked rise.
- A gradual loss or gain carries on across a checked period of missing totals, which adds nothing to the sum, but is included if it's inside the run. As with any other period, one that fell too little ends a gradual loss, and one that's a loss ends a gradual gain.
- A gradual loss always comes to some fuel. If its outages would cancel it, those that fell less than their sales call for are left unchecked, and end the run.
- The tank is calibrated in 100 equal bands, so a proposal has at most 101 points, or 102 with `--known`. A band is uncalibrated if any depth in it lacks evidence.
- A band always holds at least 0.01 L. If the sales call for a volume that the file can't hold, the file is refused, even if `--known` would move it down.
- `--known` moves every volume by its litres, less what the table read at its depth, rounded down to 0.01 L. That's before the table is cut. It calibrates no depth, and with no table to write it moves nothing.
- Both numbers in `--known` are written like a note's litres, with no spaces. Trailing zeros count as decimals, so `450.00` is a bad depth. A bad value, or a depth above the top, is refused even with no table, and before `--notes` and `--out` are looked at.
- The move is refused as too low if it would take the lowest calibrated depth below zero. Exactly zero is allowed, and bottoms out with the depths below it. 0 L at a depth above 0 is refused in its own words, even if it's too low as well.
- If the move takes depth 0 below zero, it holds 0 L. Any other points that reach zero or below are dropped, except that the highest of them holds 0.01 L if the next point holds more.
- Bottoming out bends the line up to the first point above zero. If that line then misses the known volume, the known volume becomes a point too. If it's 0 L, it can't, and is refused like a moved volume that's too large.
- The points that are kept leave the smallest worst error, and the report gives that error. With `--known` it's measured from the moved table, and the known depth gets no special place.
- With no sales, a net fall of more than `--noise` is a loss. Smaller falls are reported together, as a possible slow leak, if their sum is more than `--noise` times the square root of the number of such periods, and comes to some fuel.
- If there's such a slow leak, or over half the idle time is in listed losses, the report gives the net fuel lost in all idle periods for each of their hours, and that rate, unrounded, times the log's length. Both are to the nearest 0.01 L, and the line is left out unless the rounded rate is above zero. Periods of missing totals aren't idle time here. A leak is never subtracted from the sales, nor is this estimate added to the losses.
- A loss that's even partly at an uncalibrated depth is marked as uncertain, since the tank's shape may explain it.
- A loss is marked as a possible faulty reading, but still listed and counted, if the next different depth wins back more than half its fall with no marked delivery or its settling up to then, or if the readings just before it stayed within `--noise` of its first depth while more than half its volume was sold. For that, each pump's sales count from one answer to its next, unless its total went backward.
- No loss is looked for during deliveries (marked or not), settling, missing totals that can't be checked or depths above the table, or while the level falls less than the sales call for, as when the float is stuck. The report gives those hours.
- A period with sales, or a checked outage with sales, is only checked roughly if the level fell by more than 5% of the tank's height, unless it's unchecked or in a listed loss. The report gives those hours last in the losses section. They aren't unchecked, so they join no delivery.
- The uncalibrated ranges in an input file are ignored, so a proposal lists every depth that this history doesn't vouch for.
- Temperature is ignored.
- `rebuild` checks `--out` even if it has no table to write. If a file there can't be read, it may be a log, so it's left alone and the exit code is 3.
- A note's time is written just as `2027-01-02 03:00` is, in any year. Its litres have digits on both sides of any point, and no sign, exponent or commas. A comment's `#` comes first on its line, and the rest may be in any encoding. A tab isn't a space, except on a blank line.
- `--notes` is read and checked against `--out` even if there's no table to write. Lines are numbered from 1, counting blank lines and comments.
- A delivery is an unbroken run of periods whose hours are unchecked, for any reason, with at least one marked. So two tankers with no checked period between them are one delivery.
- A note belongs to the nearest delivery, the earlier on a tie, if it's inside it or at most two hours away, even from outside the log. A delivery's notes are added together. Any other note has its own row if it's within the log, ends included, and else is only counted. Rows go by time, and then by the file's order.
- What arrived is the rise in volume from a delivery's first reading to its last, plus the sales between them. It can't be measured if it includes the log's first or last reading, either end lacks a total or is above the top, or a total goes backward in it (even across missed answers). `no note` outranks that.
- Deliveries and the stock go by the new table before it's moved or cut to the point limit. If no depth is calibrated, that has the old table's volume at the edge of each band. `--known` then adds its one amount to Opening L and Closing L, which don't bottom out.
- A delivery is short by what was noted, less what arrived. It's allowed 0.5% of the noted litres, 10% of the fuel at uncalibrated depths between its two readings, and four times `--noise` times the old table's capacity over its height, each rounded down to 0.01 L. Beyond that it's `short` or `over`, and else it `agrees`. That's uncertain if over half the fuel between the two readings is uncalibrated.
- The stock is balanced from the start of the first period of sales, idle time or checked missing totals to the end of the last, counting only those that are in no delivery. It's short by the opening volume, plus notes, less sales, less the closing volume, and is judged like a delivery, but with 0.5% of the sales. It counts the notes of each delivery in that stretch, and each note with its own row whose time is in it, ends included.
- The stock isn't balanced if there's no such period, a total goes backward in the stretch, or a delivery in it has no note. The first of those that applies is named.
- If the stock is still short beyond its allowance once the unexplained losses are taken off, the report says how much is left. Those include the small falls that may be a slow leak, but not the possible faulty readings, or a leak's estimate.
- `sample` never replaces a file. Times are in UTC.
