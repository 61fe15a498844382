# The gauge's file

Every number is unsigned and little-endian. A depth is in tenths of a millimetre, a volume is in hundredths of a litre, and a time is in seconds since 1970, in UTC.

| Part | Bytes | Contents |
|-|-|-|
| Magic | 4 | `TANK` |
| Version | 1 | 1 |
| Pumps | 1 | How many pumps draw from this tank |
| Point limit | 2 | The most points that the gauge's table can hold, which is at least 2 |
| Table | 4, and 6 each | A count, and then each point's depth (2) and volume (4) |
| Uncalibrated ranges | 4, and 4 each | A count, and then each range's low depth (2) and high depth (2) |
| Deliveries | 4, and 8 each | A count, and then each delivery's start time (4) and end time (4) |
| Readings | 4, and 6 + 4 × pumps each | A count, and then each reading's time (4), depth (2) and one total for each pump (4) |
| Checksum | 4 | The CRC-32, as in zip, of all the bytes before it |

- The table has from 2 points up to the limit. It starts at depth 0 and ends at the top of the tank, and both depth and volume rise from each point to the next. The gauge draws straight lines between them.
- An uncalibrated range lies within the table.
- Each delivery starts after the one before it has ended, and each reading is later than the one before it.
- A pump's total is all that it had ever sold at the moment of the reading. `FF FF FF FF` means that the pump didn't answer.

A file that breaks any of these rules is refused.

A proposed table is a file in this same format, with no pumps, deliveries or readings.
