// All that's saved: the board, and how the person has named and arranged it.
import json { Json }
import time { Date }
import ./board { Board, Refusal }
import ./card { Card, CardId, Stage, Words }
import ./layout { Layout }

pub data Workspace {
  name: Text = "",
  board: Board,
  // Cards that aren't listed here come first, newest on top.
  order: List<CardId> = [],
  is_example: Bool = false,
  // The columns that the person has chosen, for each header that they've explained.
  layouts: List<Layout> = [],
}

pub Workspace is Json

pub fn Workspace.column(self, stage: Stage) -> List<Card> {
  claim is_permutation(result, @board.cards.values().filter(card => card.stage == stage))

  var cards = @board.cards.values().filter(card => card.stage == stage)
  cards.sort_by(card => (@board.favorite_id != card.id, @position(card.id)))
  cards
}

// The favorite, and then its challengers.
pub fn Workspace.running(self) -> List<Card> {
  (@column(:kept) + @column(:testing)).filter(card => @board.is_running(card))
}

fn Workspace.position(self, id: CardId) -> Int { @order.find(id) else -id }

// Where in its column a card goes.
pub type Spot = top | above(CardId) | bottom

pub fn Workspace.place(edit self, id: CardId, spot: Spot) {
  var order = @board.cards.keys().filter(other => other != id).sorted_by(other => @position(other))
  index = match spot {
    :top => 0
    :above(other) => order.find(other) else order.size
    :bottom => order.size
  }

  order.insert(index, id)
  @order = order
}

// Returns the card that has the new words.
pub fn Workspace.reword(edit self, id: CardId, words: Words, today: Date) -> CardId {
  claim succeeds == old @board.cards.has(id)
  claim @board.favorite_id == old @board.favorite_id
  claim every other, card in old @board.cards { other == id or @board.cards.get(other) == card }
  claim if succeeds {
    @board.cards.has(id) and is_reworded(old @board, @board, id, words)
  }

  claim every at, card in @board.cards {
    old @board.cards.get(at)?.words == card.words
      or (comes_from(old @board, card, id) and card.words == words and card.counts.size == 0)
  }

  would_retire = @board.cards.get(id)?.stage is some(:draft | :testing)
  reworded = @board.reword(id, words, today)
  if reworded == id { return id }

  // If the old card has just retired, the new one takes its spot.
  @place(reworded, if would_retire { :above(id) } else { :top })
  if would_retire { @place(id, :top) }

  reworded
}

// Edits several cards, each just as if it were edited alone.
pub fn Workspace.reword_all(edit self, new_words: Map<CardId, Words>, today: Date) {
  // All of them get their words, or none does.
  claim succeeds == (every id, _ in new_words { old @board.cards.has(id) })
  claim if fails { identical(self, old self) }
  claim if succeeds {
    every id, words in new_words { is_reworded(old @board, @board, id, words) }
  }

  // Every other card is left as it was, and no card gets words that weren't meant for it.
  claim every id, card in old @board.cards { new_words.has(id) or @board.cards.get(id) == card }
  claim every _, card in @board.cards { has_own_words(old @board, card, new_words) }
  claim @board.favorite_id == old @board.favorite_id

  if new_words.any((id, _) => not @board.cards.has(id)) { fail Refusal.no_such_card }
  for id, words in new_words {
    invariant every at, card in old @board.cards {
      @board.cards.has(at)
        and ((new_words.has(at) and not _rest.has(at)) or @board.cards[at] == card)
    }

    // A later edit never undoes an earlier one.
    invariant every at, given in new_words {
      _rest.has(at) or is_reworded(old @board, @board, at, given)
    }

    invariant every _, card in @board.cards { has_own_words(old @board, card, new_words) }

    _ = @reword(id, words, today)
  }
}

// The words are on the card itself, or on a new one that was made from it.
spec fn is_reworded(was: Board, now: Board, id: CardId, words: Words) -> Bool {
  any _, card in now.cards { card.words == words and comes_from(was, card, id) }
}

spec fn comes_from(was: Board, card: Card, id: CardId) -> Bool {
  if was.cards.has(card.id) { card.id == id } else { card.reworded_from == id }
}

// The card has the words that it had, or else those that were meant for it, with no counts.
spec fn has_own_words(was: Board, card: Card, new_words: Map<CardId, Words>) -> Bool {
  was.cards.get(card.id)?.words == card.words
    or (card.counts.size == 0
      and any id, words in new_words { comes_from(was, card, id) and card.words == words })
}
