// What the person says that a paste's names mean, before that's saved.
import time { Date }
import ./batch { Batch }
import ./board { Board }
import ./card { CardId, Words }
import ./names { Name }

// Another tab can edit a card meanwhile, and a choice belongs to the words that it was made for.
pub data NameChoice { card: (CardId, Words)? = none, first_day: Date? = none }

// With no card, the name keeps the meaning that it has.
pub data PastedName { name: Name, card: CardId?, first_day: Date }

// Each headline cell that could be made a name, with the earliest of its rows' dates.
pub fn earliest_days(board: Board, batch: Batch) -> Map<Name, Date> {
  var earliest = Map<Name, Date>()
  for row in batch.rows {
    if row.with_quotes is some(quoted) and board.has_words(quoted) { continue }
    name = Name.of(row.headline) else continue
    date = batch.date_of(row) else continue
    earliest[name] = min(date, earliest.get(name) else date)
  }

  earliest.retain((name, _) => not board.has_words(name))
  earliest
}

// A choice lapses while its name isn't in the paste, or its words aren't running.
pub fn pasted_names(
  board: Board,
  earliest: Map<Name, Date>,
  choices: Map<Name, NameChoice>,
) -> List<PastedName> {
  earliest.map((name, date) => {
    choice = choices.get(name) else NameChoice {}
    PastedName { name, card: running_choice(board, choice), first_day: choice.first_day else date }
  })
}

fn running_choice(board: Board, choice: NameChoice) -> CardId? {
  (id, words) = try choice.card
  card = try board.cards.get(id)
  if card.words == words and board.is_running(card) { id } else { none }
}

pub fn give_names(edit board: Board, names: [PastedName]) {
  for it in names {
    if it.card is some(id) { board.give_name(it.name, id, it.first_day) }
  }
}
