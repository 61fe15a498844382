// A made-up month at a station whose tank has settled. It gives the command something to be tried
// on, and the tests a tank whose true shape is known. Here lengths are in millimetres and volumes
// are in litres, until they're recorded.
import math { pi }
import random
import ./chart { Chart, Point }
import ./gauge { Delivery, Gauge, History, PumpTotal, Reading }
import ./units { Depth, Time, Volume }

const diameter = 2500
const length = 10_000.0
const point_limit = 32
const pumps: u8 = 4
const first_midnight = 1_796_083_200  // 1 December 2026.
const minutes_in_a_day = 1440
const days = 30

// The tank lies on its side, with the probe at one end. The other end has sunk by this much.
const sinking = 80.0

// What goes wrong, by the minute that it happens in.
const night_theft_at = 9 * minutes_in_a_day + 150
const day_theft_at = 17 * minutes_in_a_day + 800
const pump_outage_at = 5 * minutes_in_a_day + 600
pub const night_theft = 180.0
pub const day_theft = 400.0

// The fuel in the settled tank when the probe is `depth` deep.
pub fn true_litres(depth: F64) -> F64 {
  slices = List.filled_by(20, i => level_litres(depth + sinking * (F64(i) + 0.5) / 20.0))
  slices.sum() / 20.0
}

// The fuel that the tank held at this depth while it was level.
fn level_litres(depth: F64) -> F64 {
  radius = F64(diameter) / 2.0
  angle = 2.0 * (1.0 - min(depth / radius, 2.0)).acos()
  radius * radius / 2.0 * (angle - angle.sin()) * length / 1e6
}

fn true_depth(litres: F64) -> F64 {
  var low = 0.0, high = F64(diameter)
  for _ in 0..20 {
    middle = (low + high) / 2.0
    if true_litres(middle) < litres { low = middle } else { high = middle }
  }

  low
}

fn factory_chart() -> Chart {
  points = List.filled_by(21, i => {
    depth = F64(diameter * i / 20)
    Point { depth: recorded_depth(depth), volume: recorded_volume(level_litres(depth)) }
  })

  Chart.of(points) else panic("a cylinder's volume rises with its depth")
}

fn recorded_depth(depth: F64) -> Depth {
  (depth * 10.0).round().to_int() else panic("a depth is finite")
}

fn recorded_volume(litres: F64) -> Volume {
  (litres * 100.0).round().to_int() else panic("a volume is finite")
}

type Station {
  rng: random.Rng,
  litres: F64 = 40_000.0,
  totals: List<PumpTotal> = List.filled(pumps, 0),
  deliveries: List<Delivery> = [],
}

// The gauge's file after a month, with a reading every `interval` minutes.
pub fn month(seed: u64 = 1, interval: Int = 10) -> Gauge {
  require interval >= 1

  var station = Station { rng: random.new(seed) }, readings = List<Reading>()
  for minute in 0..days * minutes_in_a_day {
    station.run(minute)
    if minute % interval == 0 { readings.push(station.reading(minute)) }
  }

  history = History { pumps, deliveries: station.deliveries, readings }
  Gauge { point_limit, chart: factory_chart(), history }
}

fn time_of(minute: Int) -> Time { first_midnight + minute * 60 }

fn Station.run(edit self, minute: Int) {
  now = time_of(minute)
  if @deliveries.last() is some(delivery) and now <= delivery.end {
    @litres += 1000.0
  } else if @litres < 8000.0 {
    @deliveries.push(Delivery { start: now, end: now + 60 * @rng.between(30, 37) })
  }

  if @rng.chance(chance_of_sale(minute)) {
    sale = @rng.between(1500, 9000)
    @totals[@rng.below(pumps)] += sale
    @litres -= F64(sale) / 100.0
  }

  if minute == night_theft_at { @litres -= night_theft }
  if minute == day_theft_at { @litres -= day_theft }
}

// The night's thief waits until the forecourt is empty, and the day's works under cover of a sale.
fn chance_of_sale(minute: Int) -> F64 {
  if (minute - night_theft_at).abs() <= 60 { return 0.0 }
  if minute == day_theft_at { return 1.0 }
  if minute % minutes_in_a_day < 5 * 60 { 0.01 } else { 0.3 }
}

fn Station.reading(edit self, minute: Int) -> Reading {
  time = time_of(minute)
  is_sloshing = @deliveries.last() is some(delivery) and time < delivery.end + 20 * 60
  error = (@rng.float() - 0.5) * if is_sloshing { 16.0 } else { 0.6 }

  var totals = @totals.map(total => some(total))
  if 0 <= minute - pump_outage_at < 6 * 60 { totals[2] = none }
  Reading { time, depth: recorded_depth(true_depth(@litres) + error), totals }
}

test "a level tank holds what a cylinder does" {
  expect (level_litres(2500.0) - pi * 1.25 * 1.25 * 10_000.0).abs() < 1e-6
  expect (level_litres(1250.0) - level_litres(2500.0) / 2.0).abs() < 1e-6
}

test "the factory's table is wrong for the settled tank" {
  expect true_litres(1250.0) - F64(factory_chart().volume_at(12_500)) / 100.0 > 900.0
}
