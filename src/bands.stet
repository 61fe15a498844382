// The tank's height is cut into equal bands, each thin enough that its walls are nearly upright.
import ./units { Depth, Span }

const band_count = 100

pub fn up_to(height: Depth) -> List<Span> {
  require height >= 1
  claim result.size >= 1 and result[0].low == 0 and result[result.size - 1].high == height
  claim every band in result { band.low < band.high <= height }
  claim every i in 1..result.size { result[i].low == result[i - 1].high }

  count = min(band_count, height)
  List.filled_by(count, i => Span { low: height * i / count, high: height * (i + 1) / count })
}

expect up_to(2) == [Span { low: 0, high: 1 }, Span { low: 1, high: 2 }]
expect up_to(25_000)[99] == Span { low: 24_750, high: 25_000 }
