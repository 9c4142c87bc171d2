// All that's saved: the board, and how the person has named and arranged it.
import json { Json }
import ./board { Board }
import ./card { Card, CardId, Stage }
import ./layout { Layout }

pub data Workspace {
  name: Text = "",
  board: Board,
  // Cards that aren't listed here come first, newest on top.
  order: List<CardId> = [],
  is_example: Bool = false,
  // The columns that the person has chosen, for each header that they've explained.
  layouts: List<Layout> = [],
}

pub Workspace is Json

pub fn Workspace.column(self, stage: Stage) -> List<Card> {
  claim is_permutation(result, @board.cards.values().filter(card => card.stage == stage))

  var cards = @board.cards.values().filter(card => card.stage == stage)
  cards.sort_by(card => (@board.favorite_id != card.id, @position(card.id)))
  cards
}

// The favorite, and then its challengers.
pub fn Workspace.running(self) -> List<Card> {
  (@column(:kept) + @column(:testing)).filter(card => @board.is_running(card))
}

fn Workspace.position(self, id: CardId) -> Int { @order.find(id) else -id }

// Where in its column a card goes.
pub type Spot = top | above(CardId) | bottom

pub fn Workspace.place(edit self, id: CardId, spot: Spot) {
  var order = @board.cards.keys().filter(other => other != id).sorted_by(other => @position(other))
  index = match spot {
    :top => 0
    :above(other) => order.find(other) else order.size
    :bottom => order.size
  }

  order.insert(index, id)
  @order = order
}
