import ./fixtures { count, march, record, small_board, usual_plan }
import ./sheet { read_rows }

fn lines_for(board: Board, text: Str) -> List<Line> {
  review(board, read_rows(text), Calendar { today: march(9), is_month_first: true })
}

fn effects(board: Board, text: Str) -> List<Effect> { lines_for(board, text).map(it => it.effect) }

fn entry(id: CardId, day: Int, views: Int, clicks: Int) -> Entry {
  Entry { id, date: march(day), count: count(views, clicks) }
}

test "a headline is found by its letter or its words" {
  name = each("B", "b", "Warm bread", "warm  BREAD")
  expect effects(small_board(), "today,{name},100,3") == [:adds(entry(2, 9, 100, 3))]
}

test "a day that's already there is left, replaced or cleared" {
  var board = small_board()
  record(edit board, 2, [(1, 100, 3), (2, 100, 3), (3, 100, 3)])
  lines = lines_for(board, "2026-03-01,B,100,3\n2026-03-02,B,150,4\n2026-03-03,B,0,0\ntoday,B,0,0")
  expect lines[1].effect == :replaces(entry(2, 2, 150, 4), count(100, 3))
  expect changes(lines) == [entry(2, 2, 150, 4), Entry { id: 2, date: march(3), count: none }]
}

test "each kind of bad row is skipped, with its reason" {
  (row, problem) = each(
    ("today,B,100", Problem.missing("clicks")),
    ("Total,B,100,3", Problem.not_a_date),
    ("2026-03-10,B,100,3", Problem.in_the_future),
    ("today,Cake,100,3", Problem.unknown_headline),
    ("today,Toast,100,3", Problem.not_running(4)),
    ("2026-02-28,B,100,3", Problem.before_first_day(march(1))),
    ("today,B,100,3%", Problem.not_a_count),
    ("today,B,1000000001,3", Problem.not_a_count),
    ("today,B,3,100", Problem.more_clicks_than_views),
    ("today,B,0,1", Problem.more_clicks_than_views),
  )
  expect effects(small_board(), row) == [:skipped(problem)]
}

test "a repeated row counts once, and rows that disagree don't count at all" {
  lines =
    lines_for(small_board(), "today,A,90,1\ntoday,A,90,1\ntoday,B,50,1\ntoday,Warm bread,60,2")
  expect changes(lines) == [entry(1, 9, 90, 1)]
  expect lines[2].effect == :skipped(:disagrees) and lines[3].effect == :skipped(:disagrees)
}

test "an old wording's rows never reach the new one" {
  var board = small_board()
  _ = board.reword(2, "Warm Bread", march(9))
  expect effects(board, "today,Warm bread,100,3\ntoday,B,100,3\nyesterday,Warm Bread,100,3")
    == [:skipped(:not_running(2)), :skipped(:not_running(2)), :skipped(:before_first_day(march(9)))]
  expect effects(board, "today,warm bread,100,3") == [:skipped(:several_headlines)]
}

test "two running cards with the same words need their letters" {
  var board = small_board()
  board.start(board.add_draft("Warm bread"), usual_plan)
  expect effects(board, "today,Warm bread,100,3\ntoday,E,100,3")
    == [:skipped(:several_headlines), :adds(entry(5, 9, 100, 3))]
}

test "a typed row goes to its own card, even if another card's words are its letter" {
  var board = small_board()
  _ = board.reword(1, "B", march(9))
  row = Row { line: 1, date: "today", headline: "B", views: "100", clicks: "3", id: 2 }
  lines = review(board, [row], Calendar { today: march(9), is_month_first: true })
  expect changes(lines) == [entry(2, 9, 100, 3)]
}
