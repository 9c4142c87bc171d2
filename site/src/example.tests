import ./batch { Batch }
import ./cells { Calendar }
import ./fixtures { march }
import ./intake
import ./reviewing { changes }
import ./sheet
import ./standing { advice_for }

test "the example has a winner, and a lucky starter that fades as its rows are pasted" {
  today = march(30)
  var board = workspace(today).board
  expect [2, 4, 5].map(id => advice_for(board, id)) == [:retire, :keep, :carry_on]

  for _ in 0..4 {
    rows = sheet.read_rows(next_rows(board, today) else panic("there are four days left"))
    entries = changes(intake.review(board, Batch(rows, Calendar { today, is_month_first: true })))
    expect entries.size == 3
    for entry in entries { board.record(entry.id, entry.date, entry.count) }
  }

  expect next_rows(board, today) is none
  expect advice_for(board, 5) == :retire
}
