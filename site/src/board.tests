import ./fixtures { count, in_march, march, record, small_board, usual_plan }

test "a full testing column takes another card only after one leaves" {
  var board = small_board()
  board.start(3, usual_plan)
  expect board.start(4, usual_plan) fails :no_free_place
  expect board.set_places(1) fails :no_free_place
  board.retire(2)
  board.start(4, usual_plan)
  expect board.resume(2) fails :no_free_place
}

test "a challenger needs a favorite, which can't leave while it's challenged" {
  var board = small_board()
  expect board.retire(1) fails :favorite_has_challengers
  expect board.delete(1) fails :favorite_has_challengers
  expect board.start(1, usual_plan) fails :is_favorite
  board.return_to_drafts(2)
  board.retire(1)
  expect board.start(3, usual_plan) fails :no_favorite
}

test "a paused trial comes back with its plan, and can't be given a smaller one" {
  var board = small_board()
  record(edit board, 2, [(1, 500, 50)])
  board.return_to_drafts(2)
  expect board.start(2, Plan { ..usual_plan, views: 1 }) fails :has_history
  board.resume(2)
  expect board.cards[2].plan == usual_plan and board.cards[2].counts == in_march([(1, 500, 50)])
  expect board.resume(3) fails :needs_plan
}

test "keeping a challenger frees its place, and stops the old favorite" {
  var board = small_board()
  board.keep(2)
  expect board.favorite()?.words == "Warm bread" and board.cards[2].rival == 1
  expect board.cards[1].stage == :kept and board.free_places() == 2
  expect board.record(1, march(1), count(1, 1)) fails :not_running
}

test "a day is replaced and not added to, and can't come before the trial" {
  var board = small_board()
  board.start(3, Plan { ..usual_plan, first_day: march(5) })
  expect board.record(3, march(4), count(10, 1)) fails :before_first_day
  record(edit board, 3, [(5, 10, 1), (6, 30, 3)])
  record(edit board, 3, [(5, 20, 2)])
  board.record(3, march(6), none)
  expect board.cards[3].counts == in_march([(5, 20, 2)])
}

test "a saved board reads back, unless it breaks a rule" {
  var board = small_board()
  board.start(3, usual_plan)
  record(edit board, 2, [(1, 500, 50)])
  saved = json.encode(board)
  expect json.try_decode<Board>(saved) == board
  expect json.try_decode<Board>(saved.replace(`"places":2`, `"places":1`)) is none
  expect json.try_decode<Board>(saved.replace(`"clicks":50`, `"clicks":501`)) is none
}

test "a reworded challenger starts over in the same place, even when testing is full" {
  var board = small_board()
  board.set_places(1)
  record(edit board, 2, [(1, 500, 50)])
  expect board.reword(2, "Hot bread", march(9)) == 5
  expect board.challengers() == [
    Card {
      id: 5,
      words: "Hot bread",
      stage: :testing,
      plan: Plan { ..usual_plan, first_day: march(10) },
      reworded_from: 2,
      edit_starts_on: march(10),
    },
  ]
  expect board.cards[2].stage == :retired and board.cards[2].words == "Warm bread"
  expect board.record(5, march(each(1, 9)), count(500, 50)) fails :before_first_day
  expect board.record(2, march(9), count(500, 50)) fails :not_running
}

test "a reworded favorite stays the favorite, and the new words have to earn it" {
  var board = small_board()
  record(edit board, 1, [(1, 500, 50)])
  id = board.reword(1, "Fresher bread", march(9))
  expect board.favorite()?.words == "Fresh bread"
  expect board.cards[id]
    == Card { id, words: "Fresher bread", reworded_from: 1, edit_starts_on: march(10) }
}

test "a draft that never ran is simply changed, and the same words change nothing" {
  var board = small_board()
  expect board.reword(2, "Warm bread", march(9)) == 2 and board == small_board()
  expect board.reword(4, "Hot toast", march(9)) == 4 and board.cards.size == 4
}

test "a card that's kept again still knows whom it was tested against" {
  var board = small_board()
  board.keep(2)
  board.retire(2)
  board.keep(2)
  expect board.cards[2].rival == 1
}

test "a saved board isn't read if a card has counts from before its trial, or a false rival" {
  var board = small_board()
  record(edit board, 2, [(2, 500, 50)])
  board.retire(2)
  saved = json.encode(board)
  expect json.try_decode<Board>(saved.replace("2026-03-01", "2026-03-02")) is not none
  (part, forged) = each(
    ("2026-03-01", "2026-03-03"),
    ("2026-03-02", "2026-02-28"),
    (`"rival":1`, `"rival":2`),
    (`"rival":1`, `"rival":5`),
  )
  expect json.try_decode<Board>(saved.replace(part, forged)) is none
}

// Edits a card of each kind on the 9th, and returns the one that has the new words, with the first
// day that they should take. Only D has never run.
fn edit_any_stopped_or_favorite(edit board: Board) -> (CardId, Int) {
  if each(false, true) { record(edit board, 1, [(1, 500, 50)]) }
  if each(false, true) { board.retire(2) } else { board.return_to_drafts(2) }
  (id, first_day) = each((1, 10), (2, 10), (4, 9))
  (board.reword(CardId(id), "Rye", march(9)), first_day)
}

test "edited words can't be given a trial from before the edit" {
  var board = small_board()
  (id, first) = edit_any_stopped_or_favorite(edit board)
  board.keep(3)
  expect board.start(id, Plan { ..usual_plan, first_day: march(first - 1) }) fails :before_edit
  board.start(id, Plan { ..usual_plan, first_day: march(first) })
  board.record(id, march(first), count(10, 1))
}

test "edited words that become the favorite with no trial take no earlier counts either" {
  var board = small_board()
  (id, first) = edit_any_stopped_or_favorite(edit board)
  board.keep(id)
  expect board.record(id, march(first - 1), count(10, 1)) fails :before_edit
  board.record(id, march(first), count(10, 1))
}

test "words that are edited again count from the second edit" {
  var board = small_board()
  _ = board.reword(1, "Rye", march(5))
  _ = board.reword(1, "Dark rye", march(9))
  expect board.record(1, march(9), count(10, 1)) fails :before_edit
}

test "a further edit never brings the first day forward, even if the clock has gone back" {
  var board = small_board()
  board.retire(2)
  id = board.reword(2, "Rye", march(9))
  (today, first_day) = each((7, 10), (9, 10), (10, 10), (11, 11))
  expect board.reword(id, "Dark rye", march(today)) == id
  expect board.cards[id].edit_starts_on == march(first_day)
}

test "a saved board isn't read if edited words have a trial or counts from before the edit" {
  var board = small_board()
  id = board.reword(each(1, 2), "Rye", march(8))
  if id == 1 { record(edit board, id, [(9, 10, 1)]) }
  saved = json.encode(board)
  expect json.try_decode<Board>(saved) == board
  forged = saved.replace(`"edited_on":"2026-03-09"`, `"edited_on":"2026-03-10"`)
  expect json.try_decode<Board>(forged) is none
}

test "a board that was saved before edits had dates still reads" {
  saved = `{"cards":[[2,{"id":2,"words":"Rye","reworded_from":1}]],"next_id":3}`
  expect json.try_decode<Board>(saved)?.cards[2] == Card { id: 2, words: "Rye", reworded_from: 1 }
}
