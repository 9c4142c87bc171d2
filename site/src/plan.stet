// What a trial promises, at its start, to wait for.
import json { Json }
import time { Date }
import ./lift { z_95 }

pub const max_sample = 1_000_000_000
pub const max_days = 365

pub type Sample = Int where 1 <= it <= max_sample, "Give a whole number from 1 to 1,000,000,000."
pub type Days = Int where 1 <= it <= max_days, "Give a whole number from 1 to 365."

// Each shared day's smaller views have to add up to `views`, over at least `days` such days.
pub data Plan { first_day: Date, views: Sample, days: Days }
pub Plan is Json

// A normal variable stays below this many standard deviations 80% of the time.
const z_power = 0.841621

// How many views each headline needs, to have an 80% chance of showing a real lift of this size.
// Both arguments are fractions. It's rounded up to a hundred, and is none if no sample would do.
pub fn views_to_find(usual_rate: F64, lift: F64) -> Sample? {
  lifted_rate = usual_rate * (1.0 + lift)
  if not (0.0 < usual_rate < lifted_rate <= 1.0) { return none }

  mean_rate = (usual_rate + lifted_rate) / 2.0
  spread_if_same = (2.0 * variance(mean_rate)).sqrt()
  spread_if_lifted = (variance(usual_rate) + variance(lifted_rate)).sqrt()
  views =
    ((z_95 * spread_if_same + z_power * spread_if_lifted) / (lifted_rate - usual_rate)).powi(2)
  Sample.of(try ((views / 100.0).ceil() * 100.0).to_int())
}

fn variance(rate: F64) -> F64 { rate * (1.0 - rate) }

// Before rounding, the usual formula for two proportions gives 10,317, 686 and 53,211.
expect views_to_find(0.04, 0.2) == 10_400
expect views_to_find(0.1, 0.5) == 700
expect views_to_find(0.03, 0.1) == 53_300

test "there's no sample for a lift that can't happen or can't be seen" {
  expect views_to_find(0.0, 0.2) is none
  expect views_to_find(0.9, 0.2) is none
  expect views_to_find(0.04, 0.0) is none
  expect views_to_find(0.000_000_1, 0.1) is none
}
