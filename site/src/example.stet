// The board that a first visit shows. Its numbers are made up, and its dates follow today's.
import time { Date }
import ./board { Board }
import ./card { CardId, Words }
import ./counts { Count }
import ./plan { Plan }
import ./workspace { Workspace }

const headlines: List<Text> = [
  "Subscribe to our baking newsletter",
  "One good loaf, every weekend",
  "Unlock your artisan potential",
  "Your first sourdough in three lazy steps",
  "Why is my bread so dense?",
  "Flour, water, salt, Saturday",
  "The loaf that forgives beginners",
  "Stop buying $9 bread",
]

pub fn workspace(today: Date) -> Workspace {
  var board = Board()
  for words in headlines { board.add_draft(Words(words)) }
  {
    first_round(edit board, today)
    second_round(edit board, today)
  } catch refusal {
    panic("the example breaks a rule: {refusal.name}")
  }

  Workspace { name: "Weekend Loaf signup", board, order: [4, 5], is_example: true }
}

// B beats the original headline, and C loses to it.
fn first_round(edit board: Board, today: Date) {
  start = days_ago(today, 23)
  views = [1380, 1420, 1450, 1390, 1310, 1480, 1440, 1400]
  board.keep(1)
  for id in [2, 3] { board.start(CardId(id), plan_from(start)) }
  fill(edit board, 1, start, views, [44, 49, 43, 47, 40, 50, 46, 45])
  fill(edit board, 2, start, views, [58, 54, 61, 55, 51, 62, 56, 57])
  fill(edit board, 3, start, views, [36, 33, 41, 30, 35, 38, 32, 36])
  board.retire(3)
  board.keep(2)
}

// D earns its lead. E has one wonderful day while the favorite is off, and then a lucky start.
fn second_round(edit board: Board, today: Date) {
  fill(edit board, 2, days_ago(today, 15), [4150, 4230], [163, 172])

  start = days_ago(today, 13)
  board.start(4, plan_from(start))
  fill(edit board, 2, start, [2090, 2140, 2050, 2180, 2110], [85, 81, 86, 90, 82])
  fill(edit board, 4, start, [2120, 2100, 2080, 2150, 2130], [96, 109, 101, 112, 104])

  spike = days_ago(today, 8)
  board.start(5, plan_from(spike))
  fill(edit board, 2, days_ago(today, 7), [1410, 1380, 1440, 1390], [48, 58, 61, 57])
  fill(edit board, 4, spike, [3050, 1390, 1420, 1400, 1410], [244, 70, 68, 73, 69])
  fill(edit board, 5, spike, [3110, 1400, 1400, 1370, 1430], [286, 77, 60, 55, 58])
}

fn plan_from(first_day: Date) -> Plan { Plan { first_day, views: 10_400, days: 7 } }

fn days_ago(today: Date, days: Int) -> Date { Date.from_day_number(today.day_number() - days) }

fn fill(edit board: Board, id: CardId, first_day: Date, views: [Int], clicks: [Int]) {
  for day in 0..views.size {
    date = Date.from_day_number(first_day.day_number() + day)
    board.record(id, date, Count.from_numbers(views[day], clicks[day]))
  }
}

// Rows to try pasting, for the first day that has no counts yet. It's none once today has some.
pub fn next_rows(board: Board, today: Date) -> Text? {
  latest = board.cards.values().filter_map(card => card.counts.keys().max()).max()
  date = try (latest else days_ago(today, 1)).plus_days(1)
  running = board.cards.values().filter(card => board.is_running(card) and card.accepts_day(date))
  if date > today or running.is_empty() { return none }

  rows = running.map(card => {
    wobble = (today.day_number() - date.day_number() + card.id) * 7 % 11 - 5
    views = 4200 / running.size + wobble * 6
    clicks_per_thousand = if card.id == 4 { 50 } else { 40 }
    "{date}\t{card.words}\t{views}\t{views * clicks_per_thousand / 1000 + wobble}"
  })

  "Date\tHeadline\tViews\tClicks\n{rows.join("\n")}"
}
