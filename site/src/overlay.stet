// Which dialog is open over the board.
import ./card { Card, CardId }
import ./store
import ./workspace { Spot }

pub type Overlay =
  | planning(CardId, Spot)
  | rewording(CardId)
  | details(CardId)
  | counts
  | backups
  | replacing

pub var current: Overlay? = none

pub fn open(overlay: Overlay) {
  store.check_the_date()
  @current = overlay
}

pub fn close() { @current = none }

// The card that the open dialog is about.
pub live card: Card? = match @current {
  some(:planning(id, _) | :rewording(id) | :details(id)) => store.board.cards.get(id)
  some(:counts | :backups | :replacing) | none => none
}

// Another tab can delete that card.
task close_without_card {
  run while @current is some(:planning(_, _) | :rewording(_) | :details(_)) and @card is none

  close()
}
