// Where each card on a board stands against its rival, and what's recommended for it.
import ./board { Board }
import ./card { Card, CardId }
import ./comparison { Advice, Comparison, compare, has_reached_sample }
import ./counts { shared_days }

// A challenger's rival is today's favorite, and a card that has stopped keeps the one it had.
pub fn rival_of(board: Board, card: Card) -> Card? {
  claim if card.stage == :testing { result == board.favorite() }

  if card.stage == :testing { board.favorite() } else { board.cards.get(try card.rival) }
}

pub fn comparison_for(board: Board, card: Card) -> Comparison? {
  // A challenger is compared with the current favorite, by its own plan, over their shared days.
  claim if card.stage == :testing
      and card.plan is some(plan)
      and board.favorite() is some(favorite) {
    result is some(found)
      and found.plan == plan
      and found.days == shared_days(card.counts, favorite.counts)
  }

  compare(try card.plan, card.counts, (try rival_of(board, card)).counts)
}

// The challenger that has beaten the favorite by the most, if any has.
pub fn best_winner(board: Board) -> Card? {
  claim if result is some(card) { card.stage == :testing and has_finished(board, card) }

  var best: Card? = none, best_lift = 0.0
  for _, card in board.cards {
    if card.stage != :testing or challenger_advice(board, card) != :keep { continue }
    lift = comparison_for(board, card)?.lift()?.estimate else panic("a winner has a lift")
    if best is none or lift > best_lift { (best, best_lift) = (card, lift) }
  }

  best
}

// It's none for a card that isn't running.
pub fn advice_for(board: Board, id: CardId) -> Advice? {
  // A challenger is told to carry on until its own sample is complete, and no longer.
  claim if board.cards.get(id) is some(card) and card.stage == :testing {
    result is some(advice) and (advice == :carry_on) == not has_finished(board, card)
  }

  // Nothing is ever kept on the strength of days that it ran alone.
  claim if board.cards.get(id) is some(card) and card.stage == :testing and result == :keep {
    board.favorite() is some(favorite) and any date, _ in card.counts { favorite.counts.has(date) }
  }

  // The favorite isn't declared the winner while any trial is open, or the loser before one ends.
  claim if board.favorite_id == id and result == :keep {
    every _, card in board.cards { card.stage != :testing or has_finished(board, card) }
  }

  claim if board.favorite_id == id and result == :retire {
    any _, card in board.cards { card.stage == :testing and has_finished(board, card) }
  }

  card = try board.cards.get(id)
  if card.stage == :testing { return challenger_advice(board, card) }
  if board.favorite_id == id { favorite_advice(board) } else { none }
}

fn challenger_advice(board: Board, card: Card) -> Advice {
  (comparison_for(board, card) else panic("a challenger has a plan and a rival")).finding().advice
}

fn favorite_advice(board: Board) -> Advice {
  if best_winner(board) is not none { return :retire }
  is_open = board.cards.any((_, card) => {
    card.stage == :testing and challenger_advice(board, card) == :carry_on
  })

  if is_open or board.challengers().is_empty() { :carry_on } else { :keep }
}

// The card has reached the sample in its own plan, on the days that it shared with the favorite.
spec fn has_finished(board: Board, card: Card) -> Bool {
  card.plan is some(plan)
    and board.favorite() is some(favorite)
    and has_reached_sample(plan, shared_days(card.counts, favorite.counts))
}
