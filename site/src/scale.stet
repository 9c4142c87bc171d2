// Turns a value into a position on a chart.
import ./lift { Lift }

pub data Scale { low: F64, high: F64 } where low < high

// How far along the scale a value is, from 0 to 100. One that's off the scale goes at its end.
pub fn Scale.percent(self, value: F64) -> F64 {
  ((value - @low) / (@high - @low) * 100.0).clamp(0.0, 100.0).round_to(1)
}

// The smallest of a few round scales that holds the range. No lift is below −100%.
pub fn lift_scale(lift: Lift) -> Scale {
  reach = [0.5, 1.0, 2.0].first_where(it => -it <= lift.low and lift.high <= it) else 5.0
  Scale { low: -min(reach, 1.0), high: reach }
}

test "a scale fits the range, up to +500%" {
  usual = lift_scale(Lift { estimate: 0.1, low: -0.2, high: 0.4 })
  expect [-0.2, 0.0, 0.4].map(it => usual.percent(it)) == [30.0, 50.0, 90.0]
  expect lift_scale(Lift { estimate: -0.4, low: -0.6, high: 0.0 }) == Scale { low: -1.0, high: 1.0 }
  expect lift_scale(Lift { estimate: 9.0, low: 2.0, high: 30.0 }).percent(30.0) == 100.0
}
