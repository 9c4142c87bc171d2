// Short ways to write dates, counts and boards in tests.
import time { Date }
import ./board { Board }
import ./card { CardId }
import ./counts { Count, Counts }
import ./layout { Layout }
import ./plan { Plan }

pub fn march(day: Int) -> Date { Date.of(2026, 3, day) else panic("March has no such day") }

pub fn count(views: Int, clicks: Int) -> Count {
  Count.from_numbers(views, clicks) else panic("that isn't a count")
}

// Each row is a day of March, its views and its clicks.
pub fn in_march(rows: [(Int, Int, Int)]) -> Counts {
  Map.of(rows, ((day, views, clicks)) => (march(day), count(views, clicks)))
}

pub const usual_plan = Plan { first_day: march(1), views: 2000, days: 2 }

// A is the favorite, B is being tested, and C and D are drafts. There are two places.
pub fn small_board() -> Board {
  var board = Board()
  for words in ["Fresh bread", "Warm bread", "Bread, at last", "Toast"] { board.add_draft(words) }
  {
    board.set_places(2)
    board.keep(1)
    board.start(2, usual_plan)
  } catch refusal {
    panic("the board refused: {refusal.name}")
  }

  board
}

pub fn record(edit board: Board, id: CardId, rows: [(Int, Int, Int)]) {
  for date, count in in_march(rows) { board.record(id, date, count) }
}

pub const report_header = "Reporting starts,Ad name,Device,Impr.,Clicks (all),CTR"

pub const report_layout = Layout {
  header: ["Reporting starts", "Ad name", "Device", "Impr.", "Clicks (all)", "CTR"],
  date: 0,
  headline: 1,
  views: 3,
  clicks: 4,
  splits: [2],
}
