// Puts the lines of a review on the board.
import time { Date }
import ./board { Board }
import ./card { Card, CardId }
import ./entry { can_take, holds }
import ./intake { Line, all_agree }

// A day that changes has a row for each of its parts. A repeated row isn't counted.
pub fn rows_to_save(lines: [Line]) -> Int {
  lines.sum(line => if line.effect.change() is none { 0 } else { Int(line.parts) })
}

// Puts every line that isn't skipped on the board.
pub fn save(edit board: Board, lines: [Line]) {
  claim if (every line in lines {
    if line.effect.entry() is some(entry) { can_take(old board, entry) }
  }) {
    succeeds
  }

  claim if succeeds and all_agree(lines) {
    every line in lines {
      if line.effect.entry() is some(entry) { holds(board, entry) }
    }
  }

  // A day that no line is about stays as it was.
  claim every id, card in old board.cards {
    every date: Date {
      is_given(lines, id, date) or board.cards[id].counts.get(date) == card.counts.get(date)
    }
  }

  for at, line in lines {
    invariant every id, card in old board.cards {
      board.cards.has(id)
        and identical(board.cards[id], Card { ..card, counts: board.cards[id].counts })
    }

    invariant every id, card in old board.cards {
      every date: Date {
        is_given(lines, id, date) or board.cards[id].counts.get(date) == card.counts.get(date)
      }
    }

    invariant if all_agree(lines) {
      every done in 0..at {
        if lines[done].effect.entry() is some(entry) { holds(board, entry) }
      }
    }

    if line.effect.entry() is some(entry) { board.record(entry.id, entry.date, entry.count) }
  }
}

spec fn is_given(lines: [Line], id: CardId, date: Date) -> Bool {
  any line in lines {
    line.effect.entry() is some(entry) and entry.id == id and entry.date == date
  }
}
