// Compares a challenger with the favorite, and says what the evidence allows.
import time { Date }
import ./counts { Counts, SharedDay, Total, agree_through, shared_days, shared_days_begin_alike }
import ./lift { Lift, estimate_lift }
import ./plan { Plan }

pub type Advice = keep | retire | carry_on

pub table Finding | advice: Advice {
  too_early       | :carry_on
  better          | :keep
  worse           | :retire
  no_clear_gain   | :retire
}

// It holds nothing but the plan and the sample's days, so no other day can reach a figure below.
pub type Comparison { pub readonly plan: Plan, pub readonly days: List<SharedDay> }
  // It never goes on past the day on which its sample is complete.
  claim every size in 0..@days.size { not has_reached_sample(@plan, @days[..size]) }

pub fn compare(plan: Plan, challenger: Counts, favorite: Counts) -> Comparison {
  claim result.plan == plan
  claim every day in result.days {
    challenger.get(day.date) == day.challenger and favorite.get(day.date) == day.favorite
  }

  // It has each shared day once, up to the one that completes its sample.
  claim every date: Date {
    is_in = challenger.has(date) and favorite.has(date) and not result.ended_before(date)
    result.days.count(day => day.date == date) == if is_in { 1 } else { 0 }
  }

  claim has_reached_sample(plan, result.days)
    == has_reached_sample(plan, shared_days(challenger, favorite))

  var days = shared_days(challenger, favorite)
  days.truncate(days_in_sample(plan, days))
  Comparison { plan, days }
}

// How many of these days it takes to complete the sample. That's all of them if they fall short.
fn days_in_sample(plan: Plan, days: [SharedDay]) -> Size {
  claim result <= days.size
  claim result == days.size or has_reached_sample(plan, days[..result])
  claim every size in 0..result { not has_reached_sample(plan, days[..size]) }

  var views = 0
  for at, day in days {
    if at >= plan.days and views >= plan.views { return at }
    views += day.matched_views()
  }

  days.size
}

// The day on which the sample was complete, if it has been.
pub fn Comparison.last_day(self) -> Date? {
  if @is_complete() { @days.last()?.date } else { none }
}

spec fn Comparison.ended_before(self, date: Date) -> Bool {
  @last_day() is some(last) and last < date
}

pub fn Comparison.challenger(self) -> Total {
  claim result.views == @days.sum(day => Int(day.challenger.views))
  claim result.clicks == @days.sum(day => Int(day.challenger.clicks))

  Total.of(@days.map(day => day.challenger))
}

pub fn Comparison.favorite(self) -> Total {
  claim result.views == @days.sum(day => Int(day.favorite.views))
  claim result.clicks == @days.sum(day => Int(day.favorite.clicks))

  Total.of(@days.map(day => day.favorite))
}

pub fn Comparison.lift(self) -> Lift? { estimate_lift(@days) }

pub fn Comparison.views_so_far(self) -> Int {
  claim result == views_side_by_side(@days)

  @days.sum(day => day.matched_views())
}

pub fn Comparison.views_to_go(self) -> Int { max(0, @plan.views - @views_so_far()) }
pub fn Comparison.days_to_go(self) -> Int { max(0, @plan.days - @days.size) }

pub fn Comparison.is_complete(self) -> Bool {
  claim result == has_reached_sample(@plan, @days)

  @views_to_go() == 0 and @days_to_go() == 0
}

// When a sample is complete. It's kept apart from the code above, so one slip can't change both.
pub spec fn has_reached_sample(plan: Plan, days: [SharedDay]) -> Bool {
  days.size >= plan.days and views_side_by_side(days) >= plan.views
}

pub spec fn views_side_by_side(days: [SharedDay]) -> Int {
  days.sum(day => Int(min(day.challenger.views, day.favorite.views)))
}

// The sample is in, and the lift's whole range is above zero.
pub spec fn is_win(plan: Plan, days: [SharedDay]) -> Bool {
  has_reached_sample(plan, days) and estimate_lift(days) is some(lift) and lift.low > 0.0
}

// The sample is in, it's no win, and the lift's whole range is below zero.
pub spec fn is_loss(plan: Plan, days: [SharedDay]) -> Bool {
  has_reached_sample(plan, days)
    and not is_win(plan, days)
    and estimate_lift(days) is some(lift)
    and lift.high < 0.0
}

pub fn Comparison.finding(self) -> Finding {
  // Nothing is decided before the sample is reached, and something always is once it has been.
  claim (result.advice == :carry_on) == not has_reached_sample(@plan, @days)
  claim (result.advice == :keep) == is_win(@plan, @days)
  claim (result == :better) == is_win(@plan, @days)
  claim (result == :worse) == is_loss(@plan, @days)

  if not @is_complete() { return :too_early }
  found = @lift() else panic("a complete sample has at least one day")
  if found.is_clearly_better() { return :better }
  if found.is_clearly_worse() { :worse } else { :no_clear_gain }
}

// Whether the two totals suggest a lift that's far from the one found within each day.
pub fn Comparison.totals_mislead(self) -> Bool {
  (ours, theirs) = (@challenger(), @favorite())

  // With a handful of clicks, a difference would come from the estimate's own caution instead.
  if min(ours.clicks, theirs.clicks) < 10 { return false }
  (some(our_rate), some(their_rate), some(lift)) =
    (ours.rate(), theirs.rate(), @lift()) else return false
  (our_rate / their_rate - 1.0 - lift.estimate).abs() > 0.05
}

// The lift as it looked at the end of each shared day.
pub fn Comparison.history(self) -> List<Lift> {
  var lifts = List<Lift>()
  for size in 1..=@days.size {
    lifts.push(estimate_lift(@days[..size]) else panic("there's at least one day"))
  }

  lifts
}

// Whatever is added, corrected or cleared after a sample's last day, its comparison stays the same.
pub proof fn later_counts_change_nothing(plan: Plan, was: (Counts, Counts), now: (Counts, Counts)) {
  spec first = compare(plan, was.0, was.1)

  require first.last_day() is some(last)
    and agree_through(last, was.0, now.0)
    and agree_through(last, was.1, now.1)

  claim compare(plan, now.0, now.1) == first

  size = first.days.size
  shared_days_begin_alike(was, now, size - 1)
  prove shared_days(now.0, now.1)[..size] == first.days
  prove compare(plan, now.0, now.1).days.size <= size
  prove compare(plan, now.0, now.1).days == first.days[..compare(plan, now.0, now.1).days.size]
}
