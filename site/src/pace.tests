import ./fixtures { record, small_board, usual_plan }
import ./plan { Plan }

test "a typical day adds up all the headlines, and ignores a spike and old days" {
  var board = small_board()
  expect daily_views(board) is none
  for day in 1..=10 { record(edit board, 1, [(day, 5, 0)]) }
  record(edit board, 1, [(11, 100, 0), (12, 110, 0), (13, 120, 0), (14, 90_000, 0)])
  record(edit board, 2, [(11, 100, 0), (12, 110, 0), (13, 120, 0), (15, 230, 0), (16, 250, 0)])

  // The last seven days had 5, 200, 220, 240, 90,000, 230 and 250.
  expect daily_views(board) == 230
}

test "another challenger stretches the views that are left, but not the days" {
  var board = small_board()
  board.start(3, Plan { ..usual_plan, views: 600, days: 9 })
  for id in [1, 2, 3] { record(edit board, id, [(1, 500, 5)]) }

  // B needs 1,500 more views, at 300 a day now and 225 with a fourth headline.
  expect delays(board, 900).map(it => (it.card.id, it.days_now, it.days_with_another))
    == [(2, 5, 7), (3, 8, 8)]
  expect slowdown(board).to_fixed(2) == "0.33"
}

test "a finished trial can't be delayed" {
  var board = small_board()
  for id in [1, 2] { record(edit board, id, [(1, 1000, 5), (2, 1000, 5)]) }
  expect delays(board, 900).is_empty()
}
