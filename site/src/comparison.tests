import ./counts { Count }
import ./fixtures { in_march, march }

const two_days = Plan { first_day: march(1), views: 2000, days: 2 }

fn finding_for(challenger: [(Int, Int, Int)], favorite: [(Int, Int, Int)]) -> Finding {
  compare(two_days, in_march(challenger), in_march(favorite)).finding()
}

test "a complete sample is better, worse or too close" {
  favorite = [(1, 1000, 50), (2, 1000, 50)]
  expect finding_for([(1, 1000, 80), (2, 1000, 80)], favorite) == :better
  expect finding_for([(1, 1000, 25), (2, 1000, 25)], favorite) == :worse
  expect finding_for([(1, 1000, 60), (2, 1000, 60)], favorite) == :no_clear_gain
  expect finding_for([(1, 1000, 45), (2, 1000, 45)], favorite) == :no_clear_gain
  expect finding_for(favorite, favorite) == :no_clear_gain
}

test "a landslide is too early while either side is one view short" {
  expect finding_for([(1, 1000, 900), (2, 999, 900)], [(1, 1000, 5), (2, 1000, 5)]) == :too_early
  expect finding_for([(1, 1000, 900), (2, 1000, 900)], [(1, 1000, 5), (2, 999, 5)]) == :too_early
}

test "one huge afternoon doesn't stand in for the planned days" {
  expect finding_for([(1, 90_000, 9000)], [(1, 90_000, 900)]) == :too_early
}

test "views from a day alone don't count toward the sample" {
  challenger = in_march([(1, 700, 7), (2, 600, 6), (3, 50_000, 9000)])
  comparison = compare(two_days, challenger, in_march([(1, 800, 8), (2, 400, 4), (4, 9000, 0)]))
  expect comparison.challenger() == Total { views: 1300, clicks: 13 }
  expect comparison.favorite() == Total { views: 1200, clicks: 12 }
  expect (comparison.views_to_go(), comparison.days_to_go()) == (900, 0)
}

test "the history adds one shared day at a time" {
  challenger = in_march([(2, 1000, 20), (1, 1000, 80)])
  comparison = compare(two_days, challenger, in_march([(1, 1000, 40), (2, 1000, 40)]))
  expect comparison.history().map(lift => lift.estimate.to_fixed(2)) == ["1.00", "0.25"]
}

test "a day that only one headline ran changes nothing" (
  rows: List<(u8, Count, Count)>,
  alone: Count,
) {
  ours = Map.of(rows, row => (march(row.0 % 30 + 1), row.1))
  theirs = Map.of(rows, row => (march(row.0 % 30 + 1), row.2))
  var more_of_ours = copy ours, more_of_theirs = copy theirs
  more_of_ours[march(31)] = alone
  more_of_theirs[march(31)] = alone
  expect compare(two_days, more_of_ours, theirs) == compare(two_days, ours, theirs)
  expect compare(two_days, ours, more_of_theirs) == compare(two_days, ours, theirs)
}

type DailyViews = Int where 1 <= it <= 1500

test "views that the other headline didn't match that day bring a verdict no closer" (
  days: List<(DailyViews, DailyViews, Bool)>,
) {
  var even = List<(Int, Int, Int)>(), ours = copy even, theirs = copy even
  for index, (views, extra, is_ours) in days[..min(31, days.size)] {
    even.push((index + 1, views, 0))
    ours.push((index + 1, views + if is_ours { extra } else { 0 }, 0))
    theirs.push((index + 1, views + if is_ours { 0 } else { extra }, 0))
  }

  matched = compare(two_days, in_march(even), in_march(even))
  lopsided = compare(two_days, in_march(ours), in_march(theirs))
  expect lopsided.views_to_go() == matched.views_to_go()
  expect lopsided.last_day() == matched.last_day()
}
