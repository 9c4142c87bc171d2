// Works out what each pasted or typed row would do to the board, so that it can be shown first.
import time { Date }
import unicode
import ./board { Board }
import ./card { Card, CardId, tidy }
import ./cells { Calendar, read_date, read_time, read_whole }
import ./counts { Count, max_views }
import ./sheet { Row }

// No count means that the headline had no views, and so didn't run that day.
pub data Entry { id: CardId, date: Date, count: Count? }

pub type Problem =
  | missing(cell: Text)
  | not_a_date
  | in_the_future
  | unknown_headline
  | several_headlines
  | not_quite_edited_words(CardId)
  | not_running(CardId)
  | before_first_day(Date)
  | before_edit(first_day_taken: Date)
  | not_a_count
  | more_clicks_than_views
  | disagrees

pub type Effect = adds(Entry) | replaces(Entry, Count) | unchanged(Entry) | skipped(Problem)

pub data Line { row: Row, effect: Effect }

pub fn review(board: Board, rows: [Row], calendar: Calendar) -> List<Line> {
  // Each row gets a line, which either says why it's skipped or has just what the row gave.
  claim result.size == rows.size and every at in 0..rows.size { result[at].row == rows[at] }
  claim every line in result {
    if line.effect.entry() is some(entry) {
      is_reading_of(entry, line.row, calendar)
        and is_for(board, line.row, entry.id)
        and can_take(board, entry)
    }
  }

  // Edited words take no row that's written for other words, however alike they are.
  claim every line in result {
    if line.effect.entry() is some(entry) { is_exact_if_edited(board, line.row, entry.id) }
  }

  claim all_agree(result)

  // A row is only called unchanged if the board has it, or an earlier row puts it there.
  claim every at, line in result {
    if line.effect is :unchanged(entry) { is_settled(board, result[..at], entry) }
  }

  var lines = rows.map(row => Line { row, effect: effect_of(board, row, calendar) })

  // Rows that disagree about a day may be parts of it or corrections, so none of them is trusted.
  var counts_given = Map<(CardId, Date), List<Count?>>()
  for at, line in lines {
    invariant every done in 0..at {
      if lines[done].effect.entry() is some(entry) {
        counts_given.get((entry.id, entry.date)) is some(given) and given.has(entry.count)
      }
    }

    entry = line.effect.entry() else continue
    edit given = counts_given.get_or_insert((entry.id, entry.date), [])
    if not given.has(entry.count) { given.push(entry.count) }
  }

  spec read = lines
  var seen = Set<(CardId, Date)>()
  for at, edit line in lines {
    invariant every done in 0..at {
      if lines[done].effect.entry() is some(entry) {
        read[done].effect.entry() == entry and counts_given.get((entry.id, entry.date))?.size == 1
      }
    }

    invariant every day in seen {
      counts_given.get(day) is some(given)
        and (given.size != 1
          or is_settled(board, lines[..at], Entry { id: day.0, date: day.1, count: given[0] }))
    }

    invariant every done in 0..at {
      if lines[done].effect is :unchanged(entry) { is_settled(board, lines[..done], entry) }
    }

    entry = line.effect.entry() else continue
    day = (entry.id, entry.date)
    if counts_given[day].size > 1 {
      line.effect = :skipped(:disagrees)
    } else if seen.has(day) {
      line.effect = :unchanged(entry)
    }

    seen.add(day)
  }

  lines
}

pub fn Effect.entry(self) -> Entry? {
  claim (result is none) == (self is :skipped(_))

  match self {
    :adds(entry) | :replaces(entry, _) | :unchanged(entry) => entry
    :skipped(_) => none
  }
}

fn Effect.change(self) -> Entry? {
  claim (result is not none) == (self is :adds(_) | :replaces(_, _))

  if self is :unchanged(_) { none } else { @entry() }
}

// The entries that would change the board.
pub fn changes(lines: [Line]) -> List<Entry> {
  claim result.size == lines.count(line => line.effect is :adds(_) | :replaces(_, _))

  lines.filter_map(line => line.effect.change())
}

// Puts every line that isn't skipped on the board.
pub fn save(edit board: Board, lines: [Line]) {
  claim if (every line in lines {
    if line.effect.entry() is some(entry) { can_take(old board, entry) }
  }) {
    succeeds
  }

  claim if succeeds and all_agree(lines) {
    every line in lines {
      if line.effect.entry() is some(entry) { holds(board, entry) }
    }
  }

  // A day that no line is about stays as it was.
  claim every id, card in old board.cards {
    every date: Date {
      is_given(lines, id, date) or board.cards[id].counts.get(date) == card.counts.get(date)
    }
  }

  for at, line in lines {
    invariant every id, card in old board.cards {
      board.cards.has(id)
        and identical(board.cards[id], Card { ..card, counts: board.cards[id].counts })
    }

    invariant every id, card in old board.cards {
      every date: Date {
        is_given(lines, id, date) or board.cards[id].counts.get(date) == card.counts.get(date)
      }
    }

    invariant if all_agree(lines) {
      every done in 0..at {
        if lines[done].effect.entry() is some(entry) { holds(board, entry) }
      }
    }

    if line.effect.entry() is some(entry) { board.record(entry.id, entry.date, entry.count) }
  }
}

// The entry has the row's own date and numbers, and that day has come.
spec fn is_reading_of(entry: Entry, row: Row, calendar: Calendar) -> Bool {
  read_date(row.date, calendar) == entry.date
    and entry.date <= calendar.today
    and read_whole(row.views) == (entry.count?.views else 0)
    and read_whole(row.clicks) == (entry.count?.clicks else 0)
}

spec fn is_for(board: Board, row: Row, id: CardId) -> Bool {
  if row.id is not none { return row.id == id }
  if row.with_quotes is some(quoted) and is_on_board(board, quoted) {
    is_named(board, id, quoted) and not is_on_board(board, row.headline)
  } else {
    is_named(board, id, row.headline)
  }
}

spec fn is_on_board(board: Board, written: Str) -> Bool {
  tidy(written) is some(name) and any _, card in board.cards { card.words == name }
}

// If any card has these very words, even one that has stopped, so does this one. So a row for old
// words doesn't go to an edit of them.
spec fn is_named(board: Board, id: CardId, written: Str) -> Bool {
  (some(card), some(name)) = (board.cards.get(id), tidy(written)) else return false
  if any _, other in board.cards { other.words == name } { return card.words == name }
  card.letter() == name.upper_ascii()
    or (card.edit_starts_on is none and unicode.equals_no_case(card.words, name))
}

spec fn is_exact_if_edited(board: Board, row: Row, id: CardId) -> Bool {
  card = board.cards.get(id) else return false
  if card.edit_starts_on is none or row.id == id { return true }
  if row.with_quotes is some(quoted) and tidy(quoted) == card.words { return true }
  tidy(row.headline) is some(name) and (card.words == name or card.letter() == name.upper_ascii())
}

spec fn can_take(board: Board, entry: Entry) -> Bool {
  board.cards.get(entry.id) is some(card)
    and board.is_running(card)
    and card.accepts_day(entry.date)
}

spec fn holds(board: Board, entry: Entry) -> Bool {
  board.cards.get(entry.id) is some(card) and card.counts.get(entry.date) == entry.count
}

spec fn is_settled(board: Board, earlier: [Line], entry: Entry) -> Bool {
  holds(board, entry) or earlier.any(line => line.effect.change() == entry)
}

spec fn is_given(lines: [Line], id: CardId, date: Date) -> Bool {
  any line in lines {
    line.effect.entry() is some(entry) and entry.id == id and entry.date == date
  }
}

// No line would overwrite another.
spec fn all_agree(lines: [Line]) -> Bool {
  every one in lines {
    every other in lines {
      if one.effect.entry() is some(ours) and other.effect.entry() is some(theirs) {
        ours.id != theirs.id or ours.date != theirs.date or ours.count == theirs.count
      }
    }
  }
}

fn effect_of(board: Board, row: Row, calendar: Calendar) -> Effect {
  claim if result.entry() is some(entry) {
    is_reading_of(entry, row, calendar)
      and is_for(board, row, entry.id)
      and can_take(board, entry)
      and (result is :unchanged(_)) == holds(board, entry)
  }

  entry = read_entry(board, row, calendar) catch problem { return :skipped(problem) }
  match board.cards[entry.id].counts.get(entry.date) {
    some(earlier) if entry.count != earlier => :replaces(entry, earlier)
    none if entry.count is not none => :adds(entry)
    else => :unchanged(entry)
  }
}

fn read_entry(board: Board, row: Row, calendar: Calendar) -> Entry {
  named = [
    ("date", row.date),
    ("headline", row.with_quotes else row.headline),
    ("views", row.views),
    ("clicks", row.clicks),
  ]
  for (name, cell) in named {
    if cell.is_blank() { fail Problem.missing(name) }
  }

  date = read_date(row.date, calendar) else fail Problem.not_a_date
  if read_time(row.date) is none { fail Problem.not_a_date }
  if date > calendar.today { fail Problem.in_the_future }
  card = running_card(board, row)
  if card.edit_starts_on is some(edit_day) and not card.had_words_on(date) {
    fail Problem.before_edit(card.plan?.first_day else edit_day)
  }

  if card.plan is some(plan) and not card.accepts_day(date) {
    fail Problem.before_first_day(plan.first_day)
  }

  views = read_whole(row.views) else fail Problem.not_a_count
  clicks = read_whole(row.clicks) else fail Problem.not_a_count
  if views > max_views { fail Problem.not_a_count }
  if clicks > views { fail Problem.more_clicks_than_views }
  Entry { id: card.id, date, count: Count.from_numbers(views, clicks) }
}

fn running_card(board: Board, row: Row) -> read Card {
  claim if succeeds { is_for(board, row, result.id) }
  claim if succeeds {
    board.cards.has(result.id) and identical(board.cards[result.id], result)
  }

  claim if succeeds { board.is_running(result) }

  named = if row.id is some(id) {
    ids_where(board, card => card.id == id)
  } else if row.with_quotes is some(quoted) and has_words(board, quoted) {
    if has_words(board, row.headline) { fail Problem.several_headlines }
    ids_named(board, quoted)
  } else {
    ids_named(board, row.headline)
  }

  last = named.last() else fail Problem.unknown_headline
  match named.filter(id => board.is_running(board.cards[id])) {
    [] => fail Problem.not_running(last)
    [id] => board.cards[id]
    else => fail Problem.several_headlines
  }
}

fn has_words(board: Board, written: Str) -> Bool {
  words = tidy(written) else return false
  board.cards.any((_, card) => card.words == words)
}

// Stopped cards are searched too, and exact words come first. Otherwise the rows of an old wording
// could land on a new one that differs from it only in its capitals.
fn ids_named(board: Board, name: Str) -> List<CardId> {
  claim if succeeds {
    every id in result { is_named(board, id, name) }
  }

  words = tidy(name) else return []
  exact = ids_where(board, card => card.words == words)
  if not exact.is_empty() { return exact }
  lettered = ids_where(board, card => card.letter() == words.upper_ascii())
  if not lettered.is_empty() { return lettered }
  loose = ids_where(board, card => unicode.equals_no_case(card.words, words))
  if loose.size > 1 { fail Problem.several_headlines }

  // The capitals may be just what was edited, and no card need have the old words any more.
  if loose.first() is some(id) and board.cards[id].edit_starts_on is not none {
    fail Problem.not_quite_edited_words(id)
  }

  loose
}

fn ids_where(board: Board, is_match: fn(Card) -> Bool) -> List<CardId> {
  claim every id in result { board.cards.has(id) and is_match(board.cards[id]) }
  claim every id, card in board.cards {
    if is_match(card) { result.has(id) }
  }

  var ids = List<CardId>()
  for id, card in board.cards {
    if is_match(card) { ids.push(id) }
  }

  ids
}
