// Which dialog is open over the board.
import ./card { CardId }
import ./workspace { Spot }

pub type Overlay = planning(CardId, Spot) | rewording(CardId) | counts

pub var current: Overlay? = none

pub fn open(overlay: Overlay) { @current = overlay }
pub fn close() { @current = none }
