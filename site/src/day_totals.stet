// Works out each card's total for each day that a paste has rows for.
import ./cells { Time }
import ./matching { Day }
import ./parts { DayTotal, Gap, Part, Slot, add_up, is_sum_of }
import ./problem { Problem }
import ./reading { Reading }

pub fn totals_by_day(readings: [Reading]) -> Map<Day, DayTotal> {
  claim every reading in readings {
    if reading.day() is some(day) { result.has(day) }
  }

  claim every day, total in result {
    if total is :known(count, parts) {
      is_sum_of(count, parts, parts_of(readings, day)) and can_be_added(readings, day)
    }
  }

  var totals = Map<Day, DayTotal>()
  for day, own in grouped_by_day(readings) { totals[day] = total_of(own) }

  totals
}

fn grouped_by_day(readings: [Reading]) -> Map<Day, List<Reading>> {
  claim every day, own in result { parts_in(own) == parts_of(readings, day) }
  claim every reading in readings {
    if reading.day() is some(day) { result.get(day) is some(own) and own.has(reading) }
  }

  var groups = Map<Day, List<Reading>>()
  for at, reading in readings {
    invariant every day: Day {
      parts_in(groups.get(day) else []) == parts_of(readings[..at], day)
    }

    invariant every done in readings[..at] {
      if done.day() is some(day) { groups.get(day) is some(own) and own.has(done) }
    }

    if reading.day() is some(day) { groups.get_or_insert(day, []).push(reading) }
  }

  groups
}

// `own` has the readings that are known to be for one card and day.
fn total_of(own: [Reading]) -> DayTotal {
  claim if result is :known(count, parts) {
    is_sum_of(count, parts, parts_in(own)) and every day: Day { can_be_added(own, day) }
  }

  // A row with no time may be the total of the day's rows for later hours.
  if own.any(it => it is :good(_, _, false))
      and own.any(it => it is :good(_, part, _) and part.slot.time != Time {}) {
    return :unknown(:total_beside_hours)
  }

  // A day that has a bad row would be short of a part.
  if own.any(it => it is :bad(_, _)) { return :unknown(:bad_row) }
  add_up(parts_in(own))
}

fn parts_in(readings: [Reading]) -> List<Part> {
  readings.filter_map(it => if it is :good(_, part, _) { part } else { none })
}

// The reason for skipping a good row that's in this slot, if its day has no total.
pub fn problem_for(gap: Gap, slot: Slot) -> Problem {
  match gap {
    :total_beside_hours => :total_beside_hours
    :clashes(clashes) if clashes.get(slot) is some(clash) => :disagrees(clash)
    :clashes(_) | :bad_row => :other_part_skipped
    :total_too_large => :total_too_large
  }
}

pub spec fn parts_of(readings: [Reading], day: Day) -> [Part] {
  readings.flat_map(it => if it is :good(own, part, _) and own == day { [part] } else { [] })
}

// None of the day's rows is bad, and if one has no time, none is for a later hour.
pub spec fn can_be_added(readings: [Reading], day: Day) -> Bool {
  every one in readings {
    if one.day() == day {
      one is :good(_, _, has_time) and every other in readings {
        if other is :good(same, part, _) and same == day { has_time or part.slot.time == Time {} }
      }
    }
  }
}
