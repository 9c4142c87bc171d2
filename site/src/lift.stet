// How much better or worse a challenger does than the favorite, and how sure that is.
import ./counts { Count, SharedDay }

// A normal variable stays within this many standard deviations 95% of the time.
pub const z_95 = 1.959964

// This is a little under the half that one click adds to a sum when the views are split evenly.
const least_sum = 0.4

// Each figure is a fraction of the favorite's click rate, so 0.12 is "12% more clicks per view".
// `low` to `high` is the 95% confidence interval.
pub data Lift { estimate: F64, low: F64, high: F64 }

pub fn Lift.is_clearly_better(self) -> Bool { @low > 0.0 }
pub fn Lift.is_clearly_worse(self) -> Bool { @high < 0.0 }

// This is the Mantel-Haenszel risk ratio, with Greenland and Robins's variance. It compares within
// each day and then combines the days. Dividing one total by the other would flatter whichever
// headline happened to get more of its views on a day when everybody clicked.
pub fn estimate_lift(days: [SharedDay]) -> Lift? {
  claim (result is none) == days.is_empty()

  if days.is_empty() { return none }
  var sums = Sums {}
  for day in days { sums.add(day) }

  // A ratio needs clicks on each side. If one has next to none, both are lent one in a tied day.
  if min(sums.challenger, sums.favorite) < least_sum { sums.add(tie_on(days[0])) }

  ratio = sums.challenger / sums.favorite
  margin = (z_95 * (sums.variance / (sums.challenger * sums.favorite)).sqrt()).exp()
  Lift { estimate: ratio - 1.0, low: ratio / margin - 1.0, high: ratio * margin - 1.0 }
}

// Each side's daily click rates, added up with the same weight for both on each day.
data Sums { challenger: F64 = 0.0, favorite: F64 = 0.0, variance: F64 = 0.0 }

fn Sums.add(edit self, day: SharedDay) {
  (ours, theirs) = (day.challenger.rate(), day.favorite.rate())
  (our_views, their_views) = (F64(day.challenger.views), F64(day.favorite.views))
  all_views = our_views + their_views
  weight = our_views * their_views / all_views
  @challenger += weight * ours
  @favorite += weight * theirs
  @variance += weight / all_views
    * (our_views * ours * (1.0 - theirs) + their_views * theirs * (1.0 - ours))
}

fn tie_on(day: SharedDay) -> SharedDay {
  SharedDay {
    date: day.date,
    challenger: Count { views: 2, clicks: 1 },
    favorite: Count { views: 2, clicks: 1 },
  }
}
