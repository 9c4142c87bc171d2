// Finds the card that a row is for, by its words, a tool's name or its letter.
import time { Date }
import unicode
import ./batch { Batch }
import ./board { Board }
import ./card { Card, CardId, tidy }
import ./cells { has_time }
import ./names { meaning }
import ./problem { Problem }
import ./sheet { Row }

pub type Day = (CardId, Date)

// The running card and the day that a row is known to be for, whatever else is wrong with it.
pub fn day_of(board: Board, row: Row, batch: Batch) -> Day? {
  date = try batch.date_of(row)
  card = running_card(board, row, date) catch problem {
    return if problem == :unknown_headline { day_if_unjoined(board, row, date) } else { none }
  }

  (card.id, date)
}

// A stray separator, as in 1,400, joins a headline to the next cell. If the row may be one part of
// a day, that day's total would be short without it. It's for the longest headline that it begins
// with.
fn day_if_unjoined(board: Board, row: Row, date: Date) -> Day? {
  separator = try row.joined_by
  if row.splits.is_empty() and not has_time(row.date) { return none }
  for _, shorter in reverse row.cut_short(most_cells(board, separator)) {
    card = running_card(board, shorter, date) catch problem {
      if problem == :unknown_headline { continue }
      return none
    }

    return (card.id, date)
  }

  none
}

// No card's words or name has more cells than this, so a wide row needn't be tried at every one.
fn most_cells(board: Board, separator: u8) -> Int {
  var most = 0
  for _, card in board.cards {
    most = max(most, card.words.bytes.count(c => c == separator))
  }

  for naming in board.namings {
    most = max(most, naming.name.bytes.count(c => c == separator))
  }

  most + 1
}

pub fn running_card(board: Board, row: Row, date: Date) -> read Card {
  claim if succeeds { is_for(board, row, result.id, date) }
  claim if succeeds {
    board.cards.has(result.id) and identical(board.cards[result.id], result)
  }

  claim if succeeds { board.is_running(result) }

  named = if row.id is some(id) {
    ids_where(board, card => card.id == id)
  } else if row.with_quotes is some(quoted) and board.has_words(quoted) {
    if board.has_words(row.headline) { fail Problem.several_headlines }
    ids_named(board, quoted, date)
  } else {
    ids_named(board, row.headline, date)
  }

  last = named.last() else fail Problem.unknown_headline
  match named.filter(id => board.is_running(board.cards[id])) {
    [] => fail Problem.not_running(last)
    [id] => board.cards[id]
    else => fail Problem.several_headlines
  }
}

// Stopped cards are searched too, and exact words come first. Otherwise the rows of an old wording
// could land on a new one that differs from it only in its capitals.
fn ids_named(board: Board, name: Str, date: Date) -> List<CardId> {
  claim if succeeds {
    every id in result { is_named(board, id, name, date) }
  }

  words = tidy(name) else return []
  exact = ids_where(board, card => card.words == words)
  if not exact.is_empty() { return exact }
  match meaning(board.namings, name, date) {
    :card(id) if board.cards.has(id) => return [id]
    :card(_) | :no_card => fail Problem.name_has_no_card
    :not_a_name => {}
  }

  lettered = ids_where(board, card => card.letter() == words.upper_ascii())
  if not lettered.is_empty() { return lettered }
  loose = ids_where(board, card => unicode.equals_no_case(card.words, words))
  if loose.size > 1 { fail Problem.several_headlines }

  // The capitals may be just what was edited, and no card need have the old words any more.
  if loose.first() is some(id) and board.cards[id].edit_starts_on is not none {
    fail Problem.not_quite_edited_words(id)
  }

  loose
}

fn ids_where(board: Board, is_match: fn(Card) -> Bool) -> List<CardId> {
  claim every id in result { board.cards.has(id) and is_match(board.cards[id]) }
  claim every id, card in board.cards {
    if is_match(card) { result.has(id) }
  }

  var ids = List<CardId>()
  for id, card in board.cards {
    if is_match(card) { ids.push(id) }
  }

  ids
}

pub spec fn is_for(board: Board, row: Row, id: CardId, date: Date) -> Bool {
  if row.id is not none { return row.id == id }
  if row.with_quotes is some(quoted) and is_on_board(board, quoted) {
    is_named(board, id, quoted, date) and not is_on_board(board, row.headline)
  } else {
    is_named(board, id, row.headline, date)
  }
}

spec fn is_on_board(board: Board, written: Str) -> Bool {
  tidy(written) is some(name) and any _, card in board.cards { card.words == name }
}

// The row was typed beside a card, or has a card's very words.
pub spec fn gives_card(board: Board, row: Row) -> Bool {
  row.id is not none
    or is_on_board(board, row.headline)
    or (row.with_quotes is some(quoted) and is_on_board(board, quoted))
}

// If any card has these very words, even one that has stopped, so does this one. So a row for old
// words doesn't go to an edit of them. A tool's name comes next, and then a letter.
spec fn is_named(board: Board, id: CardId, written: Str, date: Date) -> Bool {
  (some(card), some(name)) = (board.cards.get(id), tidy(written)) else return false
  if any _, other in board.cards { other.words == name } { return card.words == name }
  meant = meaning(board.namings, written, date)
  if meant != :not_a_name { return meant == :card(id) }
  card.letter() == name.upper_ascii()
    or (card.edit_starts_on is none and unicode.equals_no_case(card.words, name))
}

pub spec fn is_exact_if_edited(board: Board, row: Row, id: CardId, date: Date) -> Bool {
  card = board.cards.get(id) else return false
  if card.edit_starts_on is none or row.id == id { return true }
  if row.with_quotes is some(quoted) and tidy(quoted) == card.words { return true }
  if meaning(board.namings, row.headline, date) == :card(id) { return true }
  tidy(row.headline) is some(name) and (card.words == name or card.letter() == name.upper_ascii())
}
