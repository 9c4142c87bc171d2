// Works out each card's total for each day that a paste has rows for.
import ./cells { Time, has_time }
import ./counts { Count, max_views }
import ./entry { Entry }
import ./matching { Day }
import ./parts { Part, Slot, Sum, add_up, adds_up, are_consistent, each_once }
import ./problem { Problem }
import ./reading { Reading }
import ./sheet { Row }

// A row with no time may be the total of the day's rows for later hours.
pub fn days_with_total_and_hours(rows: [Row], readings: [Reading]) -> Set<Day> {
  require rows.size == readings.size

  claim every at, one in readings {
    every other in readings {
      if one is :good(day, _) and other is :good(same, part) and same == day {
        has_time(rows[at].date) or part.slot.time == Time {} or result.has(day)
      }
    }
  }

  var with_hours = Set<Day>(), mixed = Set<Day>()
  for at, reading in readings {
    invariant every done in readings[..at] {
      if done is :good(day, part) { part.slot.time == Time {} or with_hours.has(day) }
    }

    if reading is :good(day, part) and part.slot.time != Time {} { with_hours.add(day) }
  }

  for at, reading in readings {
    invariant every done in 0..at {
      if readings[done] is :good(day, _) and with_hours.has(day) {
        has_time(rows[done].date) or mixed.has(day)
      }
    }

    if reading is :good(day, _) and with_hours.has(day) and not has_time(rows[at].date) {
      mixed.add(day)
    }
  }

  mixed
}

// A day that has a bad row has no sum, since it would be short of a part. Nor has a mixed one.
pub fn sums_by_day(readings: [Reading], mixed: Set<Day>) -> Map<Day, Sum> {
  claim every day in mixed { not result.has(day) }
  claim every day, sum in result { adds_up(sum, parts_of(readings, day)) }
  claim every reading in readings {
    if reading is :bad(some(day), _) { not result.has(day) }
  }

  var given = Map<Day, List<Part>>(), spoiled = Set<Day>()
  for at, reading in readings {
    invariant every day: Day { (given.get(day) else []) == parts_of(readings[..at], day) }
    invariant every done in 0..at {
      if readings[done] is :bad(some(day), _) { spoiled.has(day) }
    }

    match reading {
      :good(day, part) => given.get_or_insert(day, []).push(part)
      :bad(some(day), _) => spoiled.add(day)
      :bad(none, _) => {}
    }
  }

  var sums = Map<Day, Sum>()
  for day, found in given {
    invariant every done, sum in sums {
      not spoiled.has(done) and not mixed.has(done) and adds_up(sum, parts_of(readings, done))
    }

    if not spoiled.has(day) and not mixed.has(day) { sums[day] = add_up(found) }
  }

  sums
}

// Fails with the reason for skipping the day's row that's in this slot.
pub fn count_of(sum: Sum, slot: Slot) -> Count? {
  if sum.clashes.get(slot) is some(clash) { fail Problem.disagrees(clash) }
  if not sum.clashes.is_empty() { fail Problem.other_part_skipped }
  if sum.total.views > max_views { fail Problem.total_too_large }
  Count.from_numbers(sum.total.views, sum.total.clicks)
}

pub spec fn parts_of(readings: [Reading], day: Day) -> [Part] {
  readings.flat_map(reading => if reading is :good(own, part) and own == day { [part] } else { [] })
}

pub spec fn total_for(day: Day, sums: Map<Day, Sum>) -> Entry? {
  sum = try sums.get(day)
  if not sum.clashes.is_empty() or sum.total.views > max_views { return none }
  Entry { id: day.0, date: day.1, count: Count.from_numbers(sum.total.views, sum.total.clicks) }
}

pub spec fn is_sum_of(entry: Entry, size: Int, given: [Part]) -> Bool {
  are_consistent(given)
    and (entry.count?.views else 0) == each_once(given).sum(part => part.views)
    and (entry.count?.clicks else 0) == each_once(given).sum(part => part.clicks)
    and size == each_once(given).size
}
