// The claims say that a segment is fitted to its own values, and this checks the formulas.
import changepoints { Change }
import ./plain
import ./samples

test "each segment has the textbook's fit and cost" {
  (change, min_size) = (each(Change.all), each(1, 4))
  for seed in 0..10 {
    series = samples.shifting(seed, 80)
    for piece in changepoints.segment(series, change, min_size, 4.0).segments {
      expect plain.is_close(piece.cost, plain.cost(series, change, piece.start, piece.end))

      values = series[piece.start..piece.end]
      size = F64(values.size)
      mean = values.sum() / size
      match piece.fit {
        :level(level) => expect change is :level and plain.is_close(level, mean)
        :rate(rate) => expect change is :rate and plain.is_close(rate, mean)
        :spread(scatter) => {
          deviation = (values.sum(x => (x - mean) * (x - mean)) / size).sqrt()
          expect change is :spread and plain.is_close(scatter.mean, mean)
          expect plain.is_close(scatter.deviation, deviation)
        }
        :slope(line) => {
          (textbook, _) = plain.line(List.filled_by(values.size, at => at), values)
          expect change is :slope and plain.is_close(line.slope, textbook.slope)
          expect plain.is_close(line.first + line.slope * (size - 1.0) / 2.0, mean)
        }
      }
    }
  }
}

test "the unit of the values changes nothing about a spread but the unit of its fit" {
  exponent = each(-1000, -700, -530, -510, -100, 320)
  precision: F64? = each(none, 0.01, 3.0)
  scaled_precision = precision.map(step => step.ldexp(exponent))
  for seed in 0..20 {
    series = samples.shifting(seed, 80)
    expected = changepoints.segment(series, :spread, 5, 8.0, precision)
    found =
      changepoints.segment(series.map(x => x.ldexp(exponent)), :spread, 5, 8.0, scaled_precision)
    expect found.splits() == expected.splits()
    for i, piece in found.segments {
      expect plain.is_close(piece.cost, expected.segments[i].cost)
      expect piece.fit is :spread(scaled)
        and expected.segments[i].fit is :spread(scatter)
        and plain.is_close(scaled.mean.ldexp(-exponent), scatter.mean)
        and plain.is_close(scaled.deviation.ldexp(-exponent), scatter.deviation)
    }
  }
}
