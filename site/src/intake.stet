// Works out what each pasted or typed row would do to the board, so that it can be shown first.
import time { Date }
import unicode
import ./board { Board }
import ./card { Card, CardId, tidy }
import ./cells { Calendar, read_date, read_whole }
import ./counts { Count, max_views }
import ./sheet { Row }

// No count means that the headline had no views, and so didn't run that day.
pub data Entry { id: CardId, date: Date, count: Count? }

pub type Problem =
  | missing(cell: Text)
  | not_a_date
  | in_the_future
  | unknown_headline
  | several_headlines
  | not_running(CardId)
  | before_first_day(Date)
  | before_edit(Date)
  | not_a_count
  | more_clicks_than_views
  | disagrees

pub type Effect = adds(Entry) | replaces(Entry, Count) | unchanged(Entry) | skipped(Problem)

pub data Line { row: Row, effect: Effect }

pub fn review(board: Board, rows: [Row], calendar: Calendar) -> List<Line> {
  var lines = rows.map(row => Line { row, effect: effect_of(board, row, calendar) })

  // Rows that disagree about a day may be parts of it or corrections, so none of them is trusted.
  var counts_given = Map<(CardId, Date), List<Count?>>()
  for line in lines {
    entry = line.effect.entry() else continue
    edit given = counts_given.get_or_insert((entry.id, entry.date), [])
    if not given.has(entry.count) { given.push(entry.count) }
  }

  var seen = Set<(CardId, Date)>()
  for edit line in lines {
    entry = line.effect.entry() else continue
    day = (entry.id, entry.date)
    if counts_given[day].size > 1 {
      line.effect = :skipped(:disagrees)
    } else if seen.has(day) {
      line.effect = :unchanged(entry)
    }

    seen.add(day)
  }

  lines
}

pub fn Effect.entry(self) -> Entry? {
  match self {
    :adds(entry) | :replaces(entry, _) | :unchanged(entry) => entry
    :skipped(_) => none
  }
}

// The entries that would change the board.
pub fn changes(lines: [Line]) -> List<Entry> {
  lines.filter_map(line => if line.effect is :unchanged(_) { none } else { line.effect.entry() })
}

fn effect_of(board: Board, row: Row, calendar: Calendar) -> Effect {
  entry = read_entry(board, row, calendar) catch problem { return :skipped(problem) }
  match board.cards[entry.id].counts.get(entry.date) {
    some(earlier) if entry.count != earlier => :replaces(entry, earlier)
    none if entry.count is not none => :adds(entry)
    else => :unchanged(entry)
  }
}

fn read_entry(board: Board, row: Row, calendar: Calendar) -> Entry {
  named = [
    ("date", row.date),
    ("headline", row.headline),
    ("views", row.views),
    ("clicks", row.clicks),
  ]
  for (name, cell) in named {
    if cell.is_blank() { fail Problem.missing(name) }
  }

  date = read_date(row.date, calendar) else fail Problem.not_a_date
  if date > calendar.today { fail Problem.in_the_future }
  card = running_card(board, row)
  if card.plan is some(plan) and not card.accepts_day(date) {
    fail Problem.before_first_day(plan.first_day)
  }

  if card.edited_on is some(edit_day) and not card.had_words_on(date) {
    fail Problem.before_edit(edit_day)
  }

  views = read_whole(row.views) else fail Problem.not_a_count
  clicks = read_whole(row.clicks) else fail Problem.not_a_count
  if views > max_views { fail Problem.not_a_count }
  if clicks > views { fail Problem.more_clicks_than_views }
  Entry { id: card.id, date, count: Count.from_numbers(views, clicks) }
}

fn running_card(board: Board, row: Row) -> read Card {
  named = if row.id is some(id) {
    ids_where(board, card => card.id == id)
  } else {
    ids_named(board, row.headline)
  }

  last = named.last() else fail Problem.unknown_headline
  match named.filter(id => board.is_running(board.cards[id])) {
    [] => fail Problem.not_running(last)
    [id] => board.cards[id]
    else => fail Problem.several_headlines
  }
}

// Stopped cards are searched too, and exact words come first. Otherwise the rows of an old wording
// could land on a new one that differs from it only in its capitals.
fn ids_named(board: Board, name: Str) -> List<CardId> {
  words = tidy(name) else return []
  exact = ids_where(board, card => card.words == words)
  if not exact.is_empty() { return exact }
  lettered = ids_where(board, card => card.letter() == words.upper_ascii())
  if not lettered.is_empty() { return lettered }
  loose = ids_where(board, card => unicode.equals_no_case(card.words, words))
  if loose.size > 1 { fail Problem.several_headlines }
  loose
}

fn ids_where(board: Board, is_match: fn(Card) -> Bool) -> List<CardId> {
  var ids = List<CardId>()
  for id, card in board.cards {
    if is_match(card) { ids.push(id) }
  }

  ids
}
