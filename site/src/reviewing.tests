// Steps that the tests of reviewing rows share. Today is Mar 9, 2026.
import ./batch { Batch }
import ./board { Board }
import ./card { CardId, Words }
import ./cells { Calendar }
import ./entry { Entry }
import ./fixtures { count, march, report_layout, usual_plan }
import ./intake { Effect, Line, review }
import ./sheet { read_rows }

// The entries that would change the board.
pub fn changes(lines: [Line]) -> List<Entry> { lines.filter_map(line => line.effect.change()) }

pub const reader = Calendar { today: march(9), is_month_first: true }

pub fn lines_for(board: Board, text: Str) -> List<Line> {
  review(board, Batch(read_rows(text, [report_layout]), reader))
}

pub fn effects(board: Board, text: Str) -> List<Effect> {
  lines_for(board, text).map(it => it.effect)
}

pub fn march_entry(id: CardId, day: Int, views: Int, clicks: Int) -> Entry {
  Entry { id, date: march(day), count: count(views, clicks) }
}

// The favorite and its challenger have these words.
pub fn board_of(favorite: Words, challenger: Words) -> Board {
  var board = Board()
  board.keep(board.add_draft(favorite))
  board.start(board.add_draft(challenger), usual_plan)
  board
}
