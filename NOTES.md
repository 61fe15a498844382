# Notes

## Open questions about the spec
- **How much fuel lies below the lowest calibrated depth?** Sales only show differences in volume, so the log can't say. The new table takes that amount from the old one, and every volume above it shares any error in it. A measured fill from empty would settle it.
- **Should a leak that shows while the pumps are idle be subtracted from the periods with sales?** It isn't, since the spec says that such periods never influence the table. So a small, steady leak makes the table read slightly low. Mend the leak, and rebuild from a fresh log.
- **Does temperature matter?** The spec's file has no temperatures, so nothing is corrected for them.

## Rules that must always hold
1. In the new table, more depth always means more fuel.
2. The new table never has more points than the gauge can hold.
3. A period with a delivery, a missing pump total, or a falling level without sales never influences the table.
4. A depth with too little evidence is never passed off as calibrated.
5. Fuel that goes missing is reported to me, and isn't hidden in the table.
6. My gauge's file is never changed, and a damaged one is refused.
