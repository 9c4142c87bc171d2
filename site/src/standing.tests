import ./counts { Count }
import ./fixtures { march, record, small_board, usual_plan }
import ./plan { Plan }

// A, B and C are running, and the favorite A has 5% on two days.
fn contest() -> Board {
  var board = small_board()
  board.start(3, usual_plan)
  record(edit board, 1, [(1, 1000, 50), (2, 1000, 50)])
  board
}

fn all_advice(board: Board) -> List<Advice?> {
  board.cards.values().map(card => advice_for(board, card.id))
}

test "the favorite is only kept once every challenger has finished and lost" {
  var board = contest()
  record(edit board, 2, [(1, 1000, 20), (2, 1000, 20)])
  record(edit board, 3, [(1, 1000, 50)])
  expect all_advice(board) == [:carry_on, :retire, :carry_on, none]
  record(edit board, 3, [(2, 1000, 55)])
  expect all_advice(board) == [:keep, :retire, :retire, none]
}

test "a favorite that nothing challenges hasn't won anything" {
  var board = small_board()
  board.retire(2)
  expect all_advice(board) == [:carry_on, none, none, none]
}

test "of two winners, the favorite gives way to the one with the larger lift" {
  var board = contest()
  record(edit board, 2, [(1, 1000, 80), (2, 1000, 80)])
  record(edit board, 3, [(1, 1000, 85), (2, 1000, 85)])
  expect all_advice(board) == [:retire, :keep, :keep, none]
  expect best_winner(board)?.id == 3

  board.keep(3)
  expect all_advice(board) == [none, :retire, :keep, none]
}

test "a new favorite is met only on the days shared with it" {
  var board = contest()
  record(edit board, 2, [(1, 1000, 80), (2, 1000, 80)])
  record(edit board, 3, [(2, 1000, 90), (3, 1000, 90)])
  board.keep(3)
  expect comparison_for(board, board.cards[2])?.days.map(day => day.date.day) == [2]
  expect advice_for(board, 2) == :carry_on
}

test "a retired card is still compared with the favorite that it met" {
  var board = contest()
  board.retire(2)
  board.keep(3)
  expect rival_of(board, board.cards[2])?.id == 1
  board.delete(1)
  expect comparison_for(board, board.cards[2]) is none
}

// The claims take the lift's range on trust, so this judges the advice by the raw counts.
test "a headline that never led on any day is never said to have beaten the other" (
  days: List<(Count, Count)>,
) {
  var board = small_board(), upside_down = small_board()
  for index, (one, other) in days[..min(31, days.size)] {
    is_one_ahead = Int(one.clicks) * other.views > Int(other.clicks) * one.views
    (ahead, behind) = if is_one_ahead { (one, other) } else { (other, one) }
    board.record(1, march(index + 1), ahead)
    board.record(2, march(index + 1), behind)
    upside_down.record(1, march(index + 1), behind)
    upside_down.record(2, march(index + 1), ahead)
  }

  expect advice_for(board, 2) != :keep and advice_for(board, 1) != :retire
  expect comparison_for(upside_down, upside_down.cards[2])?.finding() != :worse
}

// Against 100 clicks, the textbook's range starts at −0.7% for 128, and at +0.9% for 130.
test "a lead is only kept once its whole range clears zero" {
  (clicks, advice) = each((64, [Advice.keep, :retire]), (65, [Advice.retire, :keep]))
  var board = contest()
  board.retire(3)
  record(edit board, 2, [(1, 1000, clicks), (2, 1000, clicks)])
  expect [1, 2].map(id => advice_for(board, id)) == advice.map(it => some(it))
}

type Hundreds = Int where 0 <= it <= 4
type FewDays = Int where 1 <= it <= 3
type Share = Int where 0 <= it <= 10

// A headline's day, in hundreds of views and the percentage that clicked. It may not have run.
data Day { hundreds: Hundreds, percent: Share }

fn Day.count(self) -> Count? { Count.from_numbers(@hundreds * 100, @hundreds * @percent) }

type Sequel = still_testing | paused | retired | kept | new_favorite

// C's comparison, once the board has moved on.
fn comparison_after(take board: Board, sequel: Sequel) -> Comparison {
  match sequel {
    :still_testing => {}
    :paused => board.return_to_drafts(3)
    :retired => board.retire(3)
    :kept => board.keep(3)
    :new_favorite => board.keep(2)
  }

  comparison_for(board, board.cards[3]) else panic("it has a plan and a rival")
}

test "once a sample is complete, no later day changes its comparison" (
  days: List<(Day, Day, Day)>,
  least_days: FewDays,
  sequel: Sequel,
) {
  var board = small_board(), settled: Comparison? = none
  board.start(3, Plan { ..usual_plan, views: 500, days: least_days })
  for index, (a, b, c) in days[..min(31, days.size)] {
    for at, day in [a, b, c] { board.record(CardId(at + 1), march(index + 1), day.count()) }
    found = comparison_after(board, sequel)
    if settled is some(first) { expect found == first }
    if found.is_complete() { settled = found }
  }
}
