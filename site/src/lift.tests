import random
import ./fixtures { count, march }

// Each row is the challenger's views and clicks on a day, and then the favorite's.
fn lift_over(rows: [(Int, Int, Int, Int)]) -> Lift {
  days = rows.map(row => SharedDay {
    date: march(1),
    challenger: count(row.0, row.1),
    favorite: count(row.2, row.3),
  })

  estimate_lift(days) else panic("there are days")
}

fn is_near(lift: Lift, estimate: F64, low: F64, high: F64) -> Bool {
  (lift.estimate - estimate).abs() < 0.0001
    and (lift.low - low).abs() < 0.0001
    and (lift.high - high).abs() < 0.0001
}

// The margin is exp(1.96 × √(1/60 − 1/1000 + 1/40 − 1/1000)), which is 1.4775.
test "one day gives the textbook interval for a ratio of rates" {
  expect is_near(lift_over([(1000, 60, 1000, 40)]), 0.5, 0.0152, 1.2163)
}

// These are the tolbutamide trial's two age groups, from Rothman's Epidemiology: An Introduction.
// The ratio is 1.33, where the totals alone would say 1.44.
test "several days give the Mantel-Haenszel ratio" {
  expect is_near(lift_over([(106, 8, 120, 5), (98, 22, 85, 16)]), 0.3256, -0.2021, 1.2021)
}

test "getting most of the views on a good day isn't a lift" {
  // The totals are 9.1% against 2.0%, but the challenger lost on both days.
  lift = lift_over([(90_000, 9000, 10_000, 1100), (10_000, 90, 90_000, 900)])
  expect lift.is_clearly_worse()
}

test "a side with no clicks still gets a finite range" {
  expect lift_over([(5000, 200, 5000, 0)]).is_clearly_better()
  expect lift_over([(5000, 0, 5000, 200)]).is_clearly_worse()
  expect not lift_over([(5000, 1, 5000, 0)]).is_clearly_better()
  expect lift_over([(5000, 0, 5000, 0)]).estimate == 0.0
}

test "a wildly uneven split still gets a finite range" {
  expect lift_over([(1, 0, 253_675, 1), (1, 1, 1, 0)]).high.is_finite()
  expect not lift_over([(1, 1, 50_000, 2000)]).is_clearly_better()
}

test "the estimate lies within a finite range" (days: List<SharedDay>) {
  lift = estimate_lift(days) else return
  expect -1.0 <= lift.low <= lift.estimate <= lift.high and lift.high.is_finite()
}

test "a challenger that never led on any day isn't called better" (days: List<SharedDay>) {
  behind = days.filter(day => day.challenger.rate() <= day.favorite.rate())
  lift = estimate_lift(behind) else return
  expect not lift.is_clearly_better()
}

// The Mantel-Haenszel ratio and its variance, by the table of counts that textbooks use.
fn textbook_lift(rows: [(Int, Int, Int, Int)]) -> Lift {
  var ours = 0.0, theirs = 0.0, spread = 0.0
  for row in rows {
    (our_views, our_clicks) = (F64(row.0), F64(row.1))
    (their_views, their_clicks) = (F64(row.2), F64(row.3))
    all = our_views + their_views
    ours += our_clicks * their_views / all
    theirs += their_clicks * our_views / all
    spread += (
      our_views * their_views * (our_clicks + their_clicks) - our_clicks * their_clicks * all
    ) / (all * all)
  }

  (center, error) = ((ours / theirs).ln(), (spread / (ours * theirs)).sqrt())
  Lift {
    estimate: center.exp() - 1.0,
    low: (center - 1.959964 * error).exp() - 1.0,
    high: (center + 1.959964 * error).exp() - 1.0,
  }
}

// Each side gets enough clicks here that none has to be lent.
test "any days give the textbook's ratio and range" (seed: u32) {
  var rng = random.new(seed), rows = List<(Int, Int, Int, Int)>()
  for _ in 0..=rng.below(20) {
    (ours, theirs) = (200 + rng.below(5000), 200 + rng.below(5000))
    rows.push((ours, 20 + rng.below(ours / 2), theirs, 20 + rng.below(theirs / 2)))
  }

  expected = textbook_lift(rows)
  expect is_near(lift_over(rows), expected.estimate, expected.low, expected.high)
}

fn clicks_among(edit rng: random.Rng, views: Int, rate: F64) -> Int {
  var clicks = 0
  for _ in 0..views {
    if rng.float() < rate { clicks += 1 }
  }

  clicks
}

test "the range holds the true lift about 95 times in 100" {
  var rng = random.new(7), held = 0
  for _ in 0..400 {
    lift = lift_over([
      (300, clicks_among(edit rng, 300, 0.24), 100, clicks_among(edit rng, 100, 0.2)),
      (200, clicks_among(edit rng, 200, 0.12), 400, clicks_among(edit rng, 400, 0.1)),
    ])
    if lift.low <= 0.2 <= lift.high { held += 1 }
  }

  expect 368 <= held <= 392
}
