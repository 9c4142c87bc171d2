import ./fixtures { record, small_board, usual_plan }

type Stop = kept | retired | paused

// B leaves testing against A, and then C becomes the favorite and has days like B's.
fn stop_and_move_on(edit board: Board, how: Stop) {
  board.start(3, usual_plan)
  record(edit board, 3, [(1, 1000, 300), (2, 1000, 300), (3, 1000, 300)])
  match how {
    :kept => board.keep(2)
    :retired => board.retire(2)
    :paused => board.return_to_drafts(2)
  }

  board.keep(3)
}

test "a stopped card's outcome is against the favorite that it met, on the days that they shared" {
  (days, outcome) = each(
    ([(1, 1000, 90), (2, 1000, 90), (3, 9000, 0)], "It beat A over its full sample."),
    ([(1, 1000, 20), (2, 1000, 20), (3, 9000, 9000)], "It lost to A over its full sample."),
    (
      [(1, 1000, 50), (2, 1000, 50), (3, 9000, 9000)],
      "Its full sample shows no clear gain over A.",
    ),
    (
      [(1, 1000, 900), (2, 999, 900), (3, 9000, 9000)],
      "Its trial against A was stopped before the sample was complete.",
    ),
  )
  var board = small_board()
  record(edit board, 1, [(1, 1000, 50), (2, 1000, 50), (4, 9000, 9000)])
  record(edit board, 2, days)
  stop_and_move_on(edit board, each(Stop.kept, :retired, :paused))
  expect trial_outcome(board, board.cards[2]) == outcome
}

test "a card whose rival was deleted isn't compared with another" {
  var board = small_board()
  record(edit board, 2, [(1, 1000, 900), (2, 1000, 900)])
  stop_and_move_on(edit board, each(Stop.kept, :retired, :paused))
  board.delete(1)
  expect trial_outcome(board, board.cards[2]) == "The headline that it ran against has gone."
}
