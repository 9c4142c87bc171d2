// How long trials have left, if the page's traffic is split evenly among the running headlines.
import time { Date }
import ./board { Board }
import ./card { Card }
import ./comparison { Comparison, views_side_by_side }
import ./standing { comparison_for }

const recent_days = 7

// The views that all headlines got together on a typical recent day. It's the median, so that one
// spike, or a day that's only half over, doesn't set the pace.
pub fn daily_views(board: Board) -> Int? {
  var totals = Map<Date, Int>()
  for _, card in board.cards {
    for date, count in card.counts { totals.get_or_insert(date, 0) += count.views }
  }

  dates = totals.keys().sorted_by(date => -date.day_number())
  recent = dates[..min(recent_days, dates.size)].map(date => totals[date]).sorted()
  recent.get(recent.size / 2)
}

// The days until a headline has `views` more, over at least `days` more days.
pub fn days_needed(views: Int, days: Int, daily_views: Int, running: Int) -> Int {
  require views >= 0 and days >= 0 and daily_views >= 1 and running >= 1

  // It's enough time for this headline's share of the traffic, and a day less wouldn't be.
  claim result >= days and result * daily_views >= views * running
  claim result == days or (result - 1) * daily_views < views * running

  max(days, (views * running).ceil_div(daily_views))
}

pub proof fn another_never_speeds_up(views: Int, days: Int, daily_views: Int, running: Int) {
  require 0 <= views <= 1_000_000_000 and days >= 0 and daily_views >= 1 and 1 <= running <= 100
  claim days_needed(views, days, daily_views, running + 1)
    >= days_needed(views, days, daily_views, running)
}

// How many headlines share the traffic, counting the favorite.
pub fn running_count(board: Board) -> Int { board.challengers().size + 1 }

// The days that an open trial has left, as things are and with one more challenger.
pub data Delay { card: Card, days_now: Int, days_with_another: Int }

pub fn delays(board: Board, daily_views: Int) -> List<Delay> {
  running = running_count(board)
  open_trials(board).map(((card, comparison)) => Delay {
    card,
    days_now: days_left(comparison, daily_views, running),
    days_with_another: days_left(comparison, daily_views, running + 1),
  })
}

pub fn days_left(comparison: Comparison, daily_views: Int, running: Int) -> Int {
  days_needed(comparison.views_to_go(), comparison.days_to_go(), daily_views, running)
}

// The challengers whose samples aren't complete.
fn open_trials(board: Board) -> List<(Card, Comparison)> {
  board.challengers().filter_map(card => {
    comparison = try comparison_for(board, card)
    if comparison.is_complete() { none } else { some((card, comparison)) }
  })
}

// One more challenger makes the others' views take this much longer to come, as a fraction.
pub fn slowdown(board: Board) -> F64 {
  // There's a cost exactly if some trial is still short of views.
  claim (result > 0.0) == any _, card in board.cards { is_short_of_views(board, card) }

  is_waiting = board.cards.any((_, card) => {
    card.stage == :testing and (comparison_for(board, card)?.views_to_go() else 0) > 0
  })

  if is_waiting { 1.0 / F64(running_count(board)) } else { 0.0 }
}

spec fn is_short_of_views(board: Board, card: Card) -> Bool {
  card.stage == :testing
    and comparison_for(board, card) is some(found)
    and views_side_by_side(found.days) < found.plan.views
}
