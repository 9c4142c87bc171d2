// Edits a headline's words, after saying what that does to its trial.
import widgets/dialog
import ./card { Card, tidy }
import ./moves
import ./overlay
import ./store
import ./wording { edit_consequence }

pub view RewordDialog(card: Card) {
  var typed: Text = card.words

  live new_words = if tidy(@typed) is some(words) and words != card.words {
    some(words)
  } else {
    none
  }

  fn save() {
    words = @new_words else return
    overlay.close()
    moves.reword(card, words)
  }

  <dialog.AlertDialog aria-label="Edit the words" on.close={overlay.close()}>
    <form on.submit={save()}>
      <label>
        "The words of {card.letter()}"
        <textarea
          class="headline"
          autofocus
          value={edit @typed}
          on.keydown.enter.prevent={save()}
        ></textarea>
        <small>{@typed.trim().char_count().with_noun("character", "characters")}</small>
      </label>
      <p class="consequence">{edit_consequence(store.board, card, store.today)}</p>
      <footer>
        <button type="button" on.click={overlay.close()}>"Cancel"</button>
        <button class="primary" disabled={@new_words is none}>
          if card.stage == :testing { "Start over with these words" } else { "Save the words" }
        </button>
      </footer>
    </form>
  </dialog.AlertDialog>
}
