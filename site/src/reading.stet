// Reads one row by itself, and checks that its card can take it.
import time { Date }
import ./batch { Batch }
import ./board { Board }
import ./cells { could_be_date, has_time, read_time, read_whole }
import ./counts { max_views }
import ./entry { Entry, can_take }
import ./matching { Day, day_of, is_for, running_card }
import ./parts { Part, Slot }
import ./problem { Problem, first_year }
import ./sheet { Row }

// What a row says by itself. Even a bad one may be known to be for a card and day.
pub type Reading = good(Day, Part, has_time: Bool) | bad(Day?, Problem)

pub fn Reading.day(self) -> Day? {
  match self {
    :good(day, _, _) => day
    :bad(day, _) => day
  }
}

pub fn reading_of(board: Board, row: Row, batch: Batch) -> Reading {
  claim match result {
    :good(day, part, is_timed) => day_of(board, row, batch) == day
      and is_on_day(row, day.1, batch)
      and day.1.year >= first_year
      and is_for(board, row, day.0, day.1)
      and can_take(board, Entry { id: day.0, date: day.1, count: none })
      and is_reading_of(part, row)
      and is_timed == has_time(row.date)
    :bad(day, _) => day_of(board, row, batch) == day
  }

  (day, part) = read_part(board, row, batch) catch problem {
    return :bad(day_of(board, row, batch), problem)
  }

  :good(day, part, has_time(row.date))
}

fn read_part(board: Board, row: Row, batch: Batch) -> (Day, Part) {
  named = [
    ("date", row.date),
    ("headline", row.with_quotes else row.headline),
    ("views", row.views),
    ("clicks", row.clicks),
  ]
  for (name, cell) in named {
    if cell.is_blank() { fail Problem.missing(name) }
  }

  date = batch.date_of(row) else fail date_problem(row.date, batch)
  time = read_time(row.date) else fail Problem.not_a_date
  if date > batch.calendar.today { fail Problem.in_the_future }
  if date.year < first_year { fail Problem.too_long_ago }
  card = running_card(board, row, date)
  if card.edit_starts_on is some(edit_day) and not card.had_words_on(date) {
    fail Problem.before_edit(card.plan?.first_day else edit_day)
  }

  if card.plan is some(plan) and not card.accepts_day(date) {
    fail Problem.before_first_day(plan.first_day)
  }

  views = read_whole(row.views) else fail Problem.not_a_count
  clicks = read_whole(row.clicks) else fail Problem.not_a_count
  if views > max_views { fail Problem.not_a_count }
  if clicks > views { fail Problem.more_clicks_than_views }
  (
    (card.id, date),
    Part { slot: Slot { time, splits: row.splits }, views, clicks, unused: row.unused },
  )
}

fn date_problem(cell: Str, batch: Batch) -> Problem {
  misfit = batch.misfit else return :not_a_date
  if could_be_date(cell, batch.calendar.today) { :order_in_doubt(misfit) } else { :not_a_date }
}

// It's the row's own date, and that day has come.
pub spec fn is_on_day(row: Row, date: Date, batch: Batch) -> Bool {
  batch.date_of(row) == date and date <= batch.calendar.today
}

// The part has the row's own time, numbers and cells.
spec fn is_reading_of(part: Part, row: Row) -> Bool {
  read_time(row.date) == part.slot.time
    and read_whole(row.views) == part.views
    and read_whole(row.clicks) == part.clicks
    and row.splits == part.slot.splits
    and row.unused == part.unused
}
