// The tank's height is cut into equal bands, each thin enough that its walls are nearly upright.
import ./units { Depth, Span }

const band_count = 100

pub fn up_to(height: Depth) -> List<Span> {
  require height >= 1
  claim result.size >= 1 and result[0].low == 0 and result[result.size - 1].high == height
  claim every band in result { band.low < band.high <= height }
  claim every i in 1..result.size { result[i].low == result[i - 1].high }
  claim result.size == count_in(height)
  claim every i, band in result {
    band.low == edge(i, height) and band.high == edge(i + 1, height)
  }

  count = min(band_count, height)
  List.filled_by(count, i => Span { low: height * i / count, high: height * (i + 1) / count })
}

pub spec fn count_in(height: Int) -> Int { max(1, min(100, height)) }

// The bottom of the band with this number, which is also the top of the one below.
pub spec fn edge(band: Int, height: Int) -> Int { height * band / count_in(height) }

expect up_to(2) == [Span { low: 0, high: 1 }, Span { low: 1, high: 2 }]
expect up_to(25_000)[99] == Span { low: 24_750, high: 25_000 }
