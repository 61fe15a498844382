// The gauge's units, and how they're shown. Their ranges are those of the fields in its file.
import time

pub const max_depth = 0xffff
pub const max_volume = 0xffff_ffff

pub type Depth = Int where 0 <= it <= max_depth    // Tenths of a millimetre.
pub type Volume = Int where 0 <= it <= max_volume  // Hundredths of a litre.
pub type Time = Int where 0 <= it <= 0xffff_ffff   // Seconds since 1970, in UTC.

// The history calls for a volume that the gauge's file can't hold.
pub data VolumeTooLarge {}

// The volume in one unit of depth, in millionths. It's a whole number so that claims can be exact.
pub type Rate = Int where it >= 0
pub const rate_scale = 1_000_000

// Turns a rate times a depth into the nearest volume.
pub fn unscaled(amount: i128) -> i128 { (amount + rate_scale / 2).floor_div(rate_scale) }

// The depths from `low` to `high`.
pub data Span { low: Depth, high: Depth } where low <= high

pub fn Span.height(self) -> Depth { @high - @low }

pub fn Span.moved(self, by: Int) -> Span { Span { low: @low + by, high: @high + by } }

pub fn Span.overlap(self, other: Span) -> Int {
  max(0, min(@high, other.high) - max(@low, other.low))
}

pub type Millimetres = Decimal(1)

pub fn millimetres(depth: Int) -> Text { Millimetres.units(depth).text() }

pub fn litres(volume: i128) -> Text {
  sign = if volume < 0 { "-" } else { "" }
  "{sign}{Int(volume.abs() / 100).with_commas()}.{Int(volume.abs() % 100).zero_pad(2)}"
}

// Reads digits with at most this many decimals, in units of the last place. Unlike a Decimal, it
// takes no sign, exponent, bare point or extra zeros after the point.
pub fn parse_decimal(field: [u8], places: Int) -> i128? {
  (whole, decimals) = field.cut('.')
  fraction = decimals else "0".bytes
  if fraction.size > places { return none }
  i128(try whole.parse_digits(10)) * 10.pow(places)
    + (try fraction.parse_digits(10)) * 10.pow(places - fraction.size)
}

pub fn date_and_time(at: Time) -> Text {
  time_of_day = hours_and_minutes(at % 86_400).pad_start(5, '0')
  "{time.date(Moment.from_seconds(at))} {time_of_day}"
}

pub fn hours_and_minutes(seconds: Int) -> Text {
  "{seconds / 3600}:{(seconds / 60 % 60).zero_pad(2)}"
}

expect millimetres(12_345) == "1234.5"
expect litres(-123_450) == "-1,234.50"
expect litres(-5) == "-0.05"
expect date_and_time(1_799_485_559) == "2027-01-09 09:05"
expect hours_and_minutes(90_060) == "25:01"
