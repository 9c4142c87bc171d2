// Lists a trial's days, including those that its comparison leaves out.
import time { Date }
import ./board { Board }
import ./card { Card }
import ./counts { Count }
import ./standing { rival_of }

pub data LedgerDay { key date: Date, own: Count?, rival: Count? }

pub fn LedgerDay.is_shared(self) -> Bool { @own is not none and @rival is not none }

// Every day that the card ran, and those that its rival ran alone during the trial, oldest first.
pub fn ledger(board: Board, card: Card) -> List<LedgerDay> {
  // The days that it marks as compared are just those that both headlines ran.
  claim every day in result { day.own == card.counts.get(day.date) }
  claim if card.plan is not none and rival_of(board, card) is some(other) {
    every day in result { day.rival == other.counts.get(day.date) }
  }

  claim every date, _ in card.counts { result.any(day => day.date == date) }

  rival = if card.plan is none { none } else { rival_of(board, card) }
  rival_counts = rival?.counts else Map()
  last_day = card.counts.keys().max()
  missed = rival_counts.keys().filter(date => {
    is_over = card.stage != :testing and (last_day.map(last => date > last) else true)
    card.accepts_day(date) and not is_over and not card.counts.has(date)
  })

  (card.counts.keys() + missed).sorted()
    .map(date => LedgerDay { date, own: card.counts.get(date), rival: rival_counts.get(date) })
}
