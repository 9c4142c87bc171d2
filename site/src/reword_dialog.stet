// Edits a headline's words, after saying what that does to its trial.
import locale
import widgets/dialog
import ./card { Card, tidy }
import ./moves
import ./overlay
import ./store

pub view RewordDialog(card: Card) {
  var typed: Text = card.words

  live new_words = if tidy(@typed) is some(words) and words != card.words {
    some(words)
  } else {
    none
  }

  fn save() {
    words = @new_words else return
    overlay.close()
    moves.reword(card, words)
  }

  <dialog.AlertDialog aria-label="Edit the words" on.close={overlay.close()}>
    <form on.submit={save()}>
      <label>
        "The words of {card.letter()}"
        <textarea
          class="headline"
          autofocus
          value={edit @typed}
          on.keydown.enter.prevent={save()}
        ></textarea>
        <small>{@typed.trim().char_count().with_noun("character", "characters")}</small>
      </label>
      <p class="consequence">{consequence(card)}</p>
      <footer>
        <button type="button" on.click={overlay.close()}>"Cancel"</button>
        <button class="primary" disabled={@new_words is none}>
          if card.stage == :testing { "Start over with these words" } else { "Save the words" }
        </button>
      </footer>
    </form>
  </dialog.AlertDialog>
}

pub fn consequence(card: Card) -> Text {
  first_day = locale.date(store.board.start_of_edit(card, store.today))
  if not card.has_history() {
    return "New words take no counts for the days before {first_day}. If they've already been running, add them as a new draft."
  }

  letter = card.letter()
  if store.board.favorite_id == card.id {
    return "New words haven't won anything. {letter} stays the favorite, and they get a card of their own, with no clicks. Their trial can begin on {first_day}."
  }

  match card.stage {
    :testing => "New words start a new trial on {first_day}, with the same sample size and no clicks. {letter} retires with its counts."
    :draft => "New words become a fresh draft, with no clicks, whose trial can begin on {first_day}. {letter} retires with its counts."
    :kept | :retired => "New words become a fresh draft, with no clicks, whose trial can begin on {first_day}. {letter} stays as it is."
  }
}
