// A headline's daily counts, and the days that two headlines share.
import json { Json }
import time { Date }

pub const max_views = 1_000_000_000

pub type Views = Int where 1 <= it <= max_views
pub type Clicks = Int where 0 <= it <= max_views

// What a headline got on a day when it ran. A day with no views has no Count, so it can't be
// shared.
pub data Count { views: Views, clicks: Clicks } where clicks <= views
pub Count is Json

pub type Counts = Map<Date, Count>

pub fn Count.from_numbers(views: Int, clicks: Int) -> Count? {
  claim (result is not none) == (1 <= views <= max_views and 0 <= clicks <= views)
  claim if result is some(count) { count.views == views and count.clicks == clicks }

  if not (1 <= views <= max_views and 0 <= clicks <= views) { return none }
  Count { views, clicks }
}

pub fn Count.rate(self) -> F64 { F64(@clicks) / F64(@views) }

pub data SharedDay { date: Date, challenger: Count, favorite: Count }

// What the day adds to a sample. Only so many views of each ran side by side with the other's.
pub fn SharedDay.matched_views(self) -> Int { min(@challenger.views, @favorite.views) }

// The days on which both headlines ran, oldest first. A comparison sees counts only through this.
pub fn shared_days(challenger: Counts, favorite: Counts) -> List<SharedDay> {
  claim every day in result {
    challenger.get(day.date) == day.challenger and favorite.get(day.date) == day.favorite
  }

  claim every date: Date {
    result.count(day => day.date == date)
      == if challenger.has(date) and favorite.has(date) { 1 } else { 0 }
  }

  claim is_oldest_first(result)

  var days = List<SharedDay>()
  for date, count in challenger {
    if favorite.get(date) is some(other) {
      days.push(SharedDay { date, challenger: count, favorite: other })
    }
  }

  days.sort_by(day => day.date.day_number())
  days
}

spec fn is_oldest_first(days: [SharedDay]) -> Bool {
  every later in 0..days.size {
    every earlier in 0..later {
      days[earlier].date.day_number() < days[later].date.day_number()
    }
  }
}

pub spec fn agree_through(last: Date, was: Counts, now: Counts) -> Bool {
  every date: Date {
    last.day_number() < date.day_number() or now.get(date) == was.get(date)
  }
}

// The shared days up to the one at `at` don't depend on any later counts.
pub proof fn shared_days_begin_alike(was: (Counts, Counts), now: (Counts, Counts), at: Int) {
  spec before = shared_days(was.0, was.1)
  spec after = shared_days(now.0, now.1)

  require 0 <= at < before.size
  require agree_through(before[at].date, was.0, now.0), agree_through(before[at].date, was.1, now.1)

  claim at < after.size and every i in 0..=at { after[i] == before[i] }

  if at > 0 { shared_days_begin_alike(was, now, at - 1) }
  prove at < after.size and after[at].date.day_number() <= before[at].date.day_number()
  prove before.any(day => day.date == after[at].date)
}

// Counts added up over several days.
pub data Total { views: Int, clicks: Int }

pub fn Total.of(counts: [Count]) -> Total {
  Total {
    views: counts.sum(count => Int(count.views)),
    clicks: counts.sum(count => Int(count.clicks)),
  }
}

pub fn Total.rate(self) -> F64? {
  if @views == 0 { none } else { F64(@clicks) / F64(@views) }
}
