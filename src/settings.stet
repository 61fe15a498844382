// The choices that decide which periods are trusted, and how much evidence is enough.
import ./units { Depth }

pub type SettleTime = Duration where it >= 0s, "can't be negative"
pub type Passes = Int where it >= 1, "has to be at least 1"

pub data Settings {
  settle: SettleTime = 30m,  // How long the fuel takes to come to rest after a delivery.
  noise: Depth = 10,  // The most that two readings of the same level differ by.
  passes: Passes = 3,  // How many times the level has to fall through a depth to calibrate it.
}

pub const usual = Settings {}
