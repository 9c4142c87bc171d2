// Everything that can be done to a card, for those who'd rather not drag it.
import icons { Icon }
import widgets/menus { Menu, MenuItem }
import ./card { Card }
import ./moves
import ./overlay
import ./store

pub view CardMenu(card: Card) {
  live is_favorite = store.board.favorite_id == card.id

  fn make_favorite() {
    if card.stage == :kept { moves.restore_favorite(card) } else { moves.move(card.id, :kept) }
  }

  <Menu aria-label="Actions for {card.letter()}" class="ghost icon small end">
    view label() { <Icon name={icons.ellipsis}/> }
    if card.stage != :testing and not @is_favorite {
      <MenuItem on.click={moves.move(card.id, :testing)}>
        if card.plan is none { "Start a trial" } else { "Resume its trial" }
      </MenuItem>
    }
    if not @is_favorite {
      <MenuItem on.click={make_favorite()}>"Make it the favorite"</MenuItem>
    }
    if card.stage == :testing {
      <MenuItem on.click={moves.move(card.id, :draft)}>"Pause its trial"</MenuItem>
    }
    if card.stage != :retired {
      <MenuItem on.click={moves.move(card.id, :retired)}>"Move to Retired"</MenuItem>
    }
    <MenuItem on.click={overlay.open(:rewording(card.id))}>"Edit the words"</MenuItem>
    <MenuItem on.click={moves.copy_to_drafts(card.id)}>"Copy as a new draft"</MenuItem>
    <MenuItem class="danger" on.click={moves.delete(card.id)}>"Delete"</MenuItem>
  </Menu>
}
