// All that's saved: the board, and how the person has named and arranged it.
import json { Json }
import ./board { Board }
import ./card { Card, CardId, Stage }

pub data Workspace {
  name: Text = "",
  board: Board,
  // Cards that aren't listed here come first, newest on top.
  order: List<CardId> = [],
  is_example: Bool = false,
}

pub Workspace is Json

pub fn Workspace.column(self, stage: Stage) -> List<Card> {
  claim is_permutation(result, @board.cards.values().filter(card => card.stage == stage))

  var cards = @board.cards.values().filter(card => card.stage == stage)
  cards.sort_by(card => (@board.favorite_id != card.id, @position(card.id)))
  cards
}

fn Workspace.position(self, id: CardId) -> Int { @order.find(id) else -id }

// Puts a card just above another, or else last.
pub fn Workspace.place(edit self, id: CardId, before: CardId?) {
  var order = @board.cards.keys().filter(other => other != id).sorted_by(other => @position(other))
  order.insert(order.find_where(other => before == other) else order.size, id)
  @order = order
}

pub fn Workspace.place_on_top(edit self, id: CardId) {
  @place(id, @board.cards.keys().filter(other => other != id).min_by(other => @position(other)))
}
