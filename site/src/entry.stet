// What's saved for one card and day.
import time { Date }
import ./board { Board }
import ./card { CardId }
import ./counts { Count }

// A day's total. No count means that the headline had no views, and so didn't run that day.
pub data Entry { id: CardId, date: Date, count: Count? }

pub spec fn can_take(board: Board, entry: Entry) -> Bool {
  board.cards.get(entry.id) is some(card)
    and board.is_running(card)
    and card.accepts_day(entry.date)
}

pub spec fn holds(board: Board, entry: Entry) -> Bool {
  board.cards.get(entry.id) is some(card) and card.counts.get(entry.date) == entry.count
}
