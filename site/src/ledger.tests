import ./fixtures { march, record, small_board, usual_plan }
import ./plan { Plan }

test "the rival's days alone are listed only while the trial is on" {
  var board = small_board()
  board.start(3, Plan { ..usual_plan, first_day: march(2) })
  for day in [6, 1, 2, 3] { record(edit board, 1, [(day, 10, 1)]) }
  record(edit board, 3, [(4, 10, 1), (3, 10, 1)])
  expect ledger(board, board.cards[3]).map(day => (day.date.day, day.is_shared()))
    == [(2, false), (3, true), (4, false), (6, false)]
  board.retire(3)
  expect ledger(board, board.cards[3]).map(day => day.date.day) == [2, 3, 4]
}
