// Replaces a phrase in many headlines, after showing what each would become.
import extra/data_table { column }
import widgets/dialog
import widgets/toasts
import ./card { CardId }
import ./card_face { Letter }
import ./moves
import ./overlay
import ./phrase { Replacement, checked_words, replacements }
import ./store
import ./wording { edit_consequence }

pub view PhraseDialog() {
  var old_phrase = ""
  var new_phrase = ""
  var choices = Map<CardId, Bool>()

  live shown = replacements(store.board, @old_phrase, @new_phrase, @choices)
  live new_words = checked_words(@shown)

  fn save() {
    if @new_words.is_empty() { return }

    // Another tab may have edited or moved a card, and this one not have heard yet.
    previewed = copy store.board
    store.catch_up()
    if store.board != previewed {
      return toasts.show("The board changed in another tab, so look again.", kind: :warning)
    }

    moves.reword_all(copy @new_words)
    overlay.close()
  }

  <dialog.AlertDialog aria-label="Replace a phrase" class="phrase" on.close={overlay.close()}>
    <h2 class="headline">"Replace a phrase"</h2>
    <form on.submit={save()}>
      <div class="phrases">
        // Enter would otherwise save here, and delete the phrase before the new one is typed.
        <PhraseField
          label="Old phrase"
          text={edit @old_phrase}
          autofocus
          enterkeyhint="next"
          on.keydown.enter.prevent={Window.focus("new-phrase")}
        />
        <PhraseField label="New phrase" text={edit @new_phrase} id="new-phrase"/>
      </div>
      <p class="note" role="status">
        if @old_phrase.is_blank() {
          "The old phrase is blank. Type it just as it's written, capitals and all."
        } else if @shown.is_empty() {
          "No card would change."
        } else if @new_words.is_empty() {
          "No card is checked, so there's nothing to save."
        } else {
          "Each change is an edit, so the new words take no counts for earlier days."
        }
      </p>
      if not @shown.is_empty() { <Changes shown={@shown} choices={edit @choices}/> }
      <footer>
        <button type="button" on.click={overlay.close()}>"Cancel"</button>
        <button class="primary" disabled={@new_words.is_empty()}>
          "Save {@new_words.size.with_noun("headline", "headlines")}"
        </button>
      </footer>
    </form>
  </dialog.AlertDialog>
}

// A phone mustn't add a capital, or correct a product's name.
view PhraseField(label: Str, edit text: Text, ...input) {
  <label>
    {label}
    <input autocapitalize="off" autocorrect="off" autocomplete="off" value={edit @text} .../>
  </label>
}

view Changes(shown: List<Replacement>, edit choices: Map<CardId, Bool>) {
  live columns = [
    column("card", "Card", sortable: false, has_data: false),
    column("before", "Before", sortable: false, cell_class: "wrap"),
    column("after", "After", sortable: false, cell_class: "wrap"),
  ]

  // They're all on one page, so that no checked card is hidden on a later one.
  live query = data_table.Query { page_size: shown.size }
  live table = data_table.table(shown, row => "{row.id}", @columns, @query)

  <data_table.Table table={@table} label="Cards that would change" class="changes">
    view cell(row, field) {
      card = store.board.cards.get(row.id) else return
      match field {
        "card" => <label class="choice">
          <input
            type="checkbox"
            aria-label="Change {card.letter()}"
            checked={row.is_checked}
            disabled={row.after is none}
            on.change={@choices[row.id] = checked}
          />
          <Letter card={card}/>
          <span class="note">
            if store.board.favorite_id == card.id { "Favorite" } else { {card.stage.label} }
          </span>
        </label>
        "before" => <p class="before">{row.before}</p>
        else => <div>
          if row.after is some(words) {
            <p class="after">{words}</p>
            if card.has_history() or store.board.favorite_id == card.id {
              <p class="note outcome">{edit_consequence(store.board, card, store.today)}</p>
            }
          } else {
            <p class="danger">"It would have no words, so it can't be changed."</p>
          }
        </div>
      }
    }
  </data_table.Table>
}
