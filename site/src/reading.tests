import ./fixtures { march, small_board, usual_plan }
import ./plan { Plan }
import ./reviewing { effects }

test "each kind of bad row is skipped, with its reason" {
  (row, problem) = each(
    ("today,B,100", Problem.missing("clicks")),
    ("Total,B,100,3", Problem.not_a_date),
    ("2026-03-10,B,100,3", Problem.in_the_future),
    ("today,Cake,100,3", Problem.unknown_headline),
    ("today,Toast,100,3", Problem.not_running(4)),
    ("2026-02-28,B,100,3", Problem.before_first_day(march(1))),
    ("today,B,100,3%", Problem.not_a_count),
    ("today,B,1000000001,3", Problem.not_a_count),
    ("today,B,3,100", Problem.more_clicks_than_views),
    ("today,B,0,1", Problem.more_clicks_than_views),
  )
  expect effects(small_board(), row) == [:skipped(problem)]
}

test "a row from before an edit gives the first day that its card takes" {
  var board = small_board()
  _ = board.reword(3, "Rye", march(4))
  board.start(3, Plan { ..usual_plan, first_day: march(6) })
  expect effects(board, "2026-03-03,Rye,9,1\n2026-03-04,Rye,9,1")
    == [:skipped(:before_edit(march(6))), :skipped(:before_first_day(march(6)))]
}

test "a named row can't get round a trial's first day or an edit" {
  var board = small_board()
  board.give_name("Ad 1", 1, march(1))
  board.give_name("Ad 2", 2, Date.from_day_number(0))
  _ = board.reword(1, "Rye", march(8))
  expect effects(board, "yesterday,Ad 1,9,1\n2026-02-28,Ad 2,9,1")
    == [:skipped(:before_edit(march(9))), :skipped(:before_first_day(march(1)))]
  board.give_name("Ad 2", board.reword(2, "Spelt", march(8)), march(1))
  expect effects(board, "yesterday,Ad 2,9,1") == [:skipped(:before_edit(march(9)))]
}
