// The changes that the page makes to the board, such as moving a card, and what it says of each.
import widgets/toasts
import ./board { Refusal }
import ./card { Card, CardId, Stage, Words, letter_for }
import ./effect_wording { what_is_saved }
import ./intake { Line }
import ./overlay
import ./paste_choices { Choices }
import ./plan { Plan }
import ./question { ask }
import ./saving { rows_to_save }
import ./standing { best_winner }
import ./store
import ./wording
import ./workspace { Spot }

pub action move(id: CardId, to: Stage, spot: Spot = :top) {
  skip if running

  card = copy store.board.cards.get(id) else return
  if card.stage == to { return store.change(it => it.place(id, spot)) }
  {
    match to {
      :draft => send_to_drafts(id, spot)
      :testing => send_to_testing(card, spot)
      :kept => await keep(card)
      :retired => await retire(card, spot)
    }
  } catch refusal {
    explain(refusal)
  }
}

// A former favorite is already among the kept cards, so it can't get there by a move.
pub action restore_favorite(card: Card) {
  skip if running

  await keep(card) catch refusal { explain(refusal) }
}

pub fn start(card: Card, plan: Plan, spot: Spot) {
  store.change(it => {
    // A headline that only ever ran as the favorite has counts but no plan. It gets a clean card.
    needs_clean_card = card.plan is none and card.has_history()
    id = if needs_clean_card { it.board.copy_as_draft(card.id) } else { card.id }
    it.board.start(id, plan)
    it.place(id, spot)
  }) catch refusal {
    explain(refusal)
  }
}

pub fn reword(card: Card, words: Words) {
  store.check_the_date()
  today = store.today
  id = store.change(it => it.reword(card.id, words, today)) catch refusal {
    return explain(refusal)
  }

  if id == card.id { return }

  toasts.show("The new words are card {letter_for(id)}, which starts with no clicks.")
  if store.board.favorite_id == card.id and store.board.free_places() > 0 {
    overlay.open(:planning(id, :top))
  }
}

pub fn reword_all(new_words: Map<CardId, Words>) {
  store.check_the_date()
  today = store.today
  store.change(it => it.reword_all(new_words, today)) catch refusal { return explain(refusal) }
  toasts.show("Saved {new_words.size.with_noun("headline", "headlines")}.", kind: :success)
}

pub fn copy_to_drafts(id: CardId) {
  _ = store.change(it => it.board.copy_as_draft(id)) catch refusal { explain(refusal) }
}

pub fn delete(id: CardId) {
  store.change(it => it.board.delete(id)) catch refusal { return explain(refusal) }
  toasts.show("Deleted {letter_for(id)}. Undo brings it back.")
}

// Saves the choices and every row that isn't skipped, as one step, and returns whether it did.
pub fn save_counts(lines: [Line], choices: Choices = Choices {}) -> Bool {
  saved = rows_to_save(lines)
  has_choices = not choices.is_empty()
  if saved == 0 and not has_choices { return false }
  store.change(it => {
    choices.apply_to(edit it)
    saving.save(edit it.board, lines)
  }) catch refusal {
    explain(refusal)
    return false
  }

  toasts.show("Saved {what_is_saved(saved, has_choices)}.", kind: :success)
  overlay.close()
  true
}

pub fn remove_name(name: Str, id: CardId) {
  store.change(it => it.board.remove_name(name, id))
  toasts.show("Removed {name} from {letter_for(id)}, which keeps its counts.")
}

pub fn explain(refusal: Refusal) { toasts.show(wording.refusal_text(refusal), kind: :warning) }

fn send_to_drafts(id: CardId, spot: Spot) {
  store.change(it => {
    it.board.return_to_drafts(id)
    it.place(id, spot)
  })
}

fn send_to_testing(card: Card, spot: Spot) {
  store.board.check_can_test(card.id)
  if card.plan is none { return overlay.open(:planning(card.id, spot)) }

  store.change(it => {
    it.board.resume(card.id)
    it.place(card.id, spot)
  })

  toasts.show("{card.letter()} is back in testing, with the plan and counts that it had.")
}

fn keep(card: Card) {
  if wording.doubt_about_keeping(store.board, card) is some(doubt) {
    question = "Make {card.letter()} the favorite?"
    if not await ask(question, doubt, "Keep it anyway") { return }
  }

  store.change(it => {
    it.board.keep(card.id)
    it.place(card.id, :top)
  })

  toasts.show("{card.letter()} is now the favorite.", kind: :success)
}

fn retire(card: Card, spot: Spot) {
  // A beaten favorite is advised to retire, which it can only do by handing over to the winner.
  heir = if store.board.favorite_id == card.id { best_winner(store.board)?.id } else { none }
  if heir is some(id) {
    question = "Retire {card.letter()}, and keep {letter_for(id)}?"
    detail = "{letter_for(id)} beat it, and would become the favorite."
    if not await ask(question, detail, "Hand over") { return }
  }

  store.change(it => {
    if heir is some(id) { it.board.keep(id) }
    it.board.retire(card.id)
    it.place(card.id, spot)
  })
}
