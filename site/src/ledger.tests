import ./fixtures { march, record, small_board, usual_plan }
import ./plan { Plan }

test "the rival's days alone are listed only while the trial is on" {
  var board = small_board()
  board.start(3, Plan { ..usual_plan, first_day: march(2) })
  for day in [6, 1, 2, 3] { record(edit board, 1, [(day, 10, 1)]) }
  record(edit board, 3, [(4, 10, 1), (3, 10, 1)])
  expect ledger(board, board.cards[3]).map(day => (day.date.day, day.use))
    == [(2, :left_out), (3, :compared), (4, :left_out), (6, :left_out)]
  board.retire(3)
  expect ledger(board, board.cards[3]).map(day => day.date.day) == [2, 3, 4]
}

test "every day after the sample is listed as that, whoever ran on it" {
  var board = small_board()
  for day in [1, 2, 3, 4, 5] { record(edit board, 1, [(day, 1000, 1)]) }
  for day in [1, 3, 4, 6] { record(edit board, 2, [(day, 1000, 1)]) }
  if each(false, true) { board.retire(2) }
  expect ledger(board, board.cards[2]).map(day => day.use)
    == [:compared, :left_out, :compared, :after_sample, :after_sample, :after_sample]
}
