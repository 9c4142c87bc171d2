// Where each card on a board stands against its rival, and what's recommended for it.
import ./board { Board }
import ./card { Card, CardId }
import ./comparison { Advice, Comparison, compare, has_reached_sample, is_win }
import ./counts { shared_days }
import ./lift { estimate_lift }

// A challenger's rival is today's favorite, and a card that has stopped keeps the one it had.
pub fn rival_of(board: Board, card: Card) -> Card? {
  claim if card.stage == :testing { identical(result, board.favorite()) }
  claim if card.stage != :testing {
    if card.rival is some(id) { identical(result, board.cards.get(id)) } else { result is none }
  }

  if card.stage == :testing { board.favorite() } else { board.cards.get(try card.rival) }
}

pub fn comparison_for(board: Board, card: Card) -> Comparison? {
  // A challenger is compared with the current favorite, by its own plan, over their shared days.
  claim if card.stage == :testing {
    if card.plan is some(plan) and board.favorite() is some(favorite) {
      result == compare(plan, card.counts, favorite.counts)
    } else {
      result is none
    }
  }

  // So is a kept, retired or paused card, with the favorite that it last met.
  claim if card.stage != :testing {
    if card.plan is some(plan) and card.rival is some(id) and board.cards.get(id) is some(rival) {
      result == compare(plan, card.counts, rival.counts)
    } else {
      result is none
    }
  }

  compare(try card.plan, card.counts, (try rival_of(board, card)).counts)
}

// The challenger that has beaten the favorite by the most, if any has.
pub fn best_winner(board: Board) -> Card? {
  claim if result is some(card) {
    board.cards.has(card.id) and identical(board.cards[card.id], card) and has_won(board, card)
  }

  claim (result is none) == not is_favorite_beaten(board)
  claim every _, card in board.cards {
    if has_won(board, card) and result is some(best) {
      not (estimate_for(board, card) > estimate_for(board, best))
    }
  }

  var best: Card? = none, best_lift = 0.0
  for _, card in board.cards {
    invariant if best is some(leader) { identical(best_lift, estimate_for(board, leader)) }
    invariant every id, seen in board.cards {
      if not _rest.has(id) and has_won(board, seen) {
        best is not none and not (estimate_for(board, seen) > best_lift)
      }
    }

    if card.stage != :testing or challenger_advice(board, card) != :keep { continue }
    lift = comparison_for(board, card)?.lift()?.estimate else panic("a winner has a lift")
    if best is none or lift > best_lift { (best, best_lift) = (card, lift) }
  }

  best
}

// It's none for a card that isn't running.
pub fn advice_for(board: Board, id: CardId) -> Advice? {
  // A challenger is told to carry on until its own sample is complete, and no longer.
  claim if board.cards.get(id) is some(card) and card.stage == :testing {
    result is some(advice) and (advice == :carry_on) == not has_finished(board, card)
  }

  // A challenger is kept exactly if it has won, so any other that has finished is retired.
  claim if board.cards.get(id) is some(card) and card.stage == :testing {
    (result == :keep) == has_won(board, card)
  }

  // The favorite is retired exactly if it's beaten, and kept exactly if it has seen off them all.
  claim if board.favorite_id == id {
    result is some(advice)
      and (advice == :retire) == is_favorite_beaten(board)
      and (advice == :keep) == has_favorite_held(board)
  }

  claim (result is not none) == (board.favorite_id == id or board.cards.get(id)?.stage == :testing)

  // The claims above are the rule. This one rules out the harm without using `compare`: nothing is
  // ever kept on the strength of days that it ran alone.
  claim if board.cards.get(id) is some(card) and card.stage == :testing and result == :keep {
    board.favorite() is some(favorite) and any date, _ in card.counts { favorite.counts.has(date) }
  }

  card = try board.cards.get(id)
  if card.stage == :testing { return challenger_advice(board, card) }
  if board.favorite_id == id { favorite_advice(board) } else { none }
}

fn challenger_advice(board: Board, card: Card) -> Advice {
  (comparison_for(board, card) else panic("a challenger has a plan and a rival")).finding().advice
}

fn favorite_advice(board: Board) -> Advice {
  if best_winner(board) is not none { return :retire }
  is_open = board.cards.any((_, card) => {
    card.stage == :testing and challenger_advice(board, card) == :carry_on
  })

  if is_open or board.challengers().is_empty() { :carry_on } else { :keep }
}

// The card has reached the sample in its own plan, on the days that it shared with the favorite.
spec fn has_finished(board: Board, card: Card) -> Bool {
  card.plan is some(plan)
    and board.favorite() is some(favorite)
    and has_reached_sample(plan, shared_days(card.counts, favorite.counts))
}

// The card is a challenger, and beat the favorite over its own full sample of their shared days.
pub spec fn has_won(board: Board, card: Card) -> Bool {
  card.stage == :testing
    and card.plan is some(plan)
    and board.favorite() is some(favorite)
    and is_win(plan, compare(plan, card.counts, favorite.counts).days)
}

pub spec fn is_favorite_beaten(board: Board) -> Bool {
  any _, card in board.cards { has_won(board, card) }
}

// It has challengers, and each of them has finished without winning.
pub spec fn has_favorite_held(board: Board) -> Bool {
  (any _, card in board.cards { card.stage == :testing }) and every _, card in board.cards {
    card.stage != :testing or (has_finished(board, card) and not has_won(board, card))
  }
}

spec fn estimate_for(board: Board, card: Card) -> F64 {
  (some(plan), some(favorite)) = (card.plan, board.favorite()) else return 0.0
  estimate_lift(compare(plan, card.counts, favorite.counts).days)?.estimate else 0.0
}

// The board never says to keep both a challenger and the favorite, or to retire the favorite
// without saying to keep its heir.
pub proof fn advice_never_conflicts(board: Board, favorite: CardId, challenger: CardId) {
  require board.favorite_id == favorite and board.cards.get(challenger)?.stage == :testing

  claim if advice_for(board, challenger) == :keep { advice_for(board, favorite) == :retire }
  claim if advice_for(board, favorite) == :retire {
    best_winner(board) is some(heir) and advice_for(board, heir.id) == :keep
  }
}
