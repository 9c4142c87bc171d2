// Turns a value into a position on a chart.
import ./lift { Lift }

pub data Scale { low: F64, high: F64 } where low < high

// How far along the scale a value is, from 0 to 100. One that's off the scale goes at its end.
pub fn Scale.percent(self, value: F64) -> F64 {
  ((value - @low) / (@high - @low) * 100.0).clamp(0.0, 100.0).round_to(1)
}

// How far down a chart a value is, from 0 to 100.
pub fn Scale.percent_down(self, value: F64) -> F64 { @percent(@high + @low - value) }

// The smallest of a few round scales that holds the range. No lift is below −100%.
pub fn lift_scale(lift: Lift) -> Scale {
  reach = [0.5, 1.0, 2.0].first_where(it => -it <= lift.low and lift.high <= it) else 5.0
  Scale { low: -min(reach, 1.0), high: reach }
}

// It holds every day's estimate and the last range. An early range can be huge, and is cut off.
pub fn history_scale(history: [Lift]) -> Scale {
  var hull = history.last() else Lift { estimate: 0.0, low: 0.0, high: 0.0 }
  for lift in history {
    hull.low = min(hull.low, lift.estimate)
    hull.high = max(hull.high, lift.estimate)
  }

  lift_scale(hull)
}

// From zero to the first round click rate that's above all of these.
pub fn rate_scale(rates: [F64]) -> Scale {
  tops = [0.002, 0.005, 0.01, 0.02, 0.04, 0.06, 0.08, 0.1, 0.15, 0.2, 0.3, 0.5]
  Scale { low: 0.0, high: tops.first_where(top => rates.all(rate => rate < top)) else 1.0 }
}

// The middle of one of several equal columns, from 0 to 100.
pub fn column_middle(index: Int, columns: Int) -> F64 {
  ((F64(index) + 0.5) / F64(columns) * 100.0).round_to(2)
}

test "a scale fits the range, up to +500%" {
  usual = lift_scale(Lift { estimate: 0.1, low: -0.2, high: 0.4 })
  expect [-0.2, 0.0, 0.4].map(it => usual.percent(it)) == [30.0, 50.0, 90.0]
  expect lift_scale(Lift { estimate: -0.4, low: -0.6, high: 0.0 }) == Scale { low: -1.0, high: 1.0 }
  expect lift_scale(Lift { estimate: 9.0, low: 2.0, high: 30.0 }).percent(30.0) == 100.0
}
