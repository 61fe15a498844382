// What a gauge knows: its conversion table, and the history that it has recorded.
import ./chart { Chart }
import ./units { Depth, Span, Time }

pub type PointLimit = Int where 2 <= it <= 0xffff

// A pump's lifetime sales, in hundredths of a litre. The file uses the next number for "missing".
pub type PumpTotal = Int where 0 <= it < 0xffff_ffff

// The depth and each pump's total at one moment. A total is none if that pump didn't answer.
pub data Reading { time: Time, depth: Depth, totals: List<PumpTotal?> }

pub data Delivery { start: Time, end: Time } where start <= end

pub data History { pumps: u8 = 0, deliveries: List<Delivery> = [], readings: List<Reading> = [] }
  where every reading in readings { reading.totals.size == pumps },
    every i in 1..readings.size { readings[i - 1].time < readings[i].time },
    every i in 1..deliveries.size { deliveries[i - 1].end < deliveries[i].start }

pub data Gauge {
  point_limit: PointLimit,
  chart: Chart,
  uncalibrated: List<Span> = [],
  history: History = History {},
} where chart.points.size <= point_limit, every span in uncalibrated { span.high <= chart.height() }
