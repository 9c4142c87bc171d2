// What replacing a phrase would do to each card, before that's saved.
import fields
import ./board { Board }
import ./card { Card, CardId, Words, tidy }

// `after` is none if the card would be left with no words.
pub data Replacement { id: CardId, before: Words, after: Words?, is_checked: Bool }
pub Replacement is fields.Fields

// `choices` has the checkboxes that the person has set.
pub fn replacements(
  board: Board,
  old_phrase: Str,
  new_phrase: Str,
  choices: Map<CardId, Bool>,
) -> List<Replacement> {
  // Just the cards that would change are listed, each with its own words before and after.
  claim every id, card in board.cards {
    would_change = not old_phrase.is_blank()
      and card.words.contains(old_phrase)
      and tidy(card.words.replace(old_phrase, new_phrase)) != card.words
    result.any(it => it.id == id) == would_change
  }

  claim every it in result {
    board.cards.get(it.id) is some(card)
      and it.before == card.words
      and it.after == tidy(card.words.replace(old_phrase, new_phrase))
      and it.is_checked
        == (it.after is not none and (choices.get(it.id) else (card.stage != :retired)))
  }

  if old_phrase.is_blank() { return [] }
  var found = board.cards.values()
    .filter_map(card => replacement(card, old_phrase, new_phrase, choices.get(card.id)))
  found.sort_by(it => it.id)
  found
}

fn replacement(card: Card, old_phrase: Str, new_phrase: Str, choice: Bool?) -> Replacement? {
  // A backup's words may be untidy, and tidying alone mustn't change them.
  if not card.words.contains(old_phrase) { return none }
  after = tidy(card.words.replace(old_phrase, new_phrase))
  if after == card.words { return none }
  is_checked = after is not none and (choice else (card.stage != :retired))
  Replacement { id: card.id, before: card.words, after, is_checked }
}

pub fn checked_words(shown: [Replacement]) -> Map<CardId, Words> {
  claim every id, words in result {
    any it in shown { it.id == id and it.is_checked and it.after == words }
  }

  claim every it in shown {
    if it.is_checked and it.after is not none { result.has(it.id) }
  }

  var checked = Map<CardId, Words>()
  for it in shown {
    if it.is_checked and it.after is some(words) { checked[it.id] = words }
  }

  checked
}
