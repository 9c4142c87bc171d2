// Lists a trial's days, including those that its comparison leaves out.
import time { Date }
import ./board { Board }
import ./card { Card }
import ./counts { Count }
import ./standing { comparison_for, rival_of }

// A day is left out if only one headline ran, unless the comparison had already ended.
pub table Use  | label: Str {
  compared     | "Compared"
  left_out     | "Left out"
  after_sample | "After the sample"
}

pub data LedgerDay { key date: Date, own: Count?, rival: Count?, use: Use }

// Every day that the card ran, and those that its rival ran alone during the trial, oldest first.
pub fn ledger(board: Board, card: Card) -> List<LedgerDay> {
  claim every day in result { day.own == card.counts.get(day.date) }
  claim if card.plan is not none and rival_of(board, card) is some(other) {
    every day in result { day.rival == other.counts.get(day.date) }
  }

  claim every date, _ in card.counts { result.any(day => day.date == date) }

  // The days that it marks as compared are just those that the comparison has.
  claim if comparison_for(board, card) is some(found) {
    every day in result {
      (day.use == :compared) == (found.days.count(shared => shared.date == day.date) == 1)
        and (day.use == :after_sample) == (found.last_day() is some(last) and last < day.date)
    }
  }

  rival = if card.plan is none { none } else { rival_of(board, card) }
  rival_counts = rival?.counts else Map()
  last_day = card.counts.keys().max()
  missed = rival_counts.keys().filter(date => {
    is_over = card.stage != :testing and (last_day.map(last => date > last) else true)
    card.accepts_day(date) and not is_over and not card.counts.has(date)
  })

  sample_end = comparison_for(board, card)?.last_day()
  (card.counts.keys() + missed).sorted().map(date => {
    use = if sample_end is some(last) and last < date {
      Use.after_sample
    } else if card.counts.has(date) and rival_counts.has(date) {
      Use.compared
    } else {
      Use.left_out
    }

    LedgerDay { date, own: card.counts.get(date), rival: rival_counts.get(date), use }
  })
}
