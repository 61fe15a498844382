// The gauge's units. Their ranges are those of the fields in its file.

pub const max_depth = 0xffff
pub const max_volume = 0xffff_ffff

pub type Depth = Int where 0 <= it <= max_depth    // Tenths of a millimetre.
pub type Volume = Int where 0 <= it <= max_volume  // Hundredths of a litre.
pub type Time = Int where 0 <= it <= 0xffff_ffff   // Seconds since 1970, in UTC.

// The depths from `low` to `high`.
pub data Span { low: Depth, high: Depth } where low <= high

pub fn Span.height(self) -> Depth { @high - @low }
