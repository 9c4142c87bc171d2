// Short ways to write dates and counts in tests.
import time { Date }
import ./counts { Count, Counts }

pub fn march(day: Int) -> Date { Date.of(2026, 3, day) else panic("March has no such day") }

pub fn count(views: Int, clicks: Int) -> Count {
  Count.from_numbers(views, clicks) else panic("that isn't a count")
}

// Each row is a day of March, its views and its clicks.
pub fn in_march(rows: [(Int, Int, Int)]) -> Counts {
  Map.of(rows, ((day, views, clicks)) => (march(day), count(views, clicks)))
}
