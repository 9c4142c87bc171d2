// Headline Trial Board. README.md says which file has what.
import widgets/dialog
import widgets/toasts
import widgets/tooltips
import ./columns { Columns }
import ./overlay
import ./plan_dialog { PlanDialog }
import ./store

view Page() {
  <div class="page">
    <h1>"Headline Trial Board"</h1>
    <main><Columns/></main>
    <OpenDialog/>
    <dialog.ConfirmDialog/>
    <toasts.ToastList/>
    <tooltips.Tooltips/>
  </div>
}

// A dialog about a card goes away if another tab deletes the card.
view OpenDialog() {
  open = overlay.current else return

  match open {
    :planning(id, spot) => if store.board.cards.get(id) is some(card) {
      <PlanDialog card={card} spot={spot}/>
    }
  }
}
