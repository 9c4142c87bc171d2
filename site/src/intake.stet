// Works out what each pasted or typed row would do to the board, so that it can be shown first.
import time { Date }
import unicode
import ./board { Board }
import ./card { Card, CardId, tidy }
import ./cells {
  Calendar, Time, could_be_date, fits_only_other_order, has_time, read_date, read_time, read_whole,
}
import ./counts { Count, max_views }
import ./names { meaning }
import ./parts { Clash, Part, Slot, Sum, add_up, adds_up, are_consistent, each_once }
import ./sheet { Row }

pub const first_year = 2000

// A day's total. No count means that the headline had no views, and so didn't run that day.
pub data Entry { id: CardId, date: Date, count: Count? }

pub type Problem =
  | missing(cell: Text)
  | not_a_date
  | order_in_doubt(misfit: Text)
  | in_the_future
  | too_long_ago
  | unknown_headline
  | name_has_no_card
  | several_headlines
  | not_quite_edited_words(CardId)
  | not_running(CardId)
  | before_first_day(Date)
  | before_edit(first_day_taken: Date)
  | not_a_count
  | more_clicks_than_views
  | disagrees(Clash)
  | total_beside_hours
  | other_part_skipped
  | total_too_large

pub type Effect = adds(Entry) | replaces(Entry, Count) | unchanged(Entry) | skipped(Problem)

// Each of a day's rows has the same entry, which adds up this many parts.
pub data Line { row: Row, effect: Effect, parts: Size = 0 }

type Day = (CardId, Date)

// What a row says by itself. Even a bad one may be known to be for a card and day.
type Reading = good(Day, Part) | bad(Day?, Problem)

// One date that's only real in the other order puts all of a paste's dates like it in doubt.
pub fn calendar_for(rows: [Row], reader: Calendar) -> Calendar {
  Calendar {
    ..reader,
    misfit: rows.first_where(row => fits_only_other_order(row.date, reader))?.date,
  }
}

pub fn review(board: Board, rows: [Row], reader: Calendar) -> List<Line> {
  spec calendar = calendar_for(rows, reader)

  // Each row gets a line, which either says why it's skipped or is for the row's own card and day.
  claim result.size == rows.size and every at in 0..rows.size { result[at].row == rows[at] }
  claim every line in result {
    if line.effect.entry() is some(entry) {
      is_on_day(line.row, entry.date, calendar)
        and is_for(board, line.row, entry.id, entry.date)
        and can_take(board, entry)
    }
  }

  // No counts are saved for a day before 2000, whichever card they're for.
  claim every line in result {
    if line.effect.entry() is some(entry) { entry.date.year >= 2000 }
  }

  // Once any date shows that the paste may have the other order, no saved day depends on the order.
  spec usual = Calendar { today: reader.today, is_month_first: reader.is_month_first }
  spec swapped = Calendar { today: reader.today, is_month_first: not reader.is_month_first }
  claim if (any row in rows {
    read_date(row.date, usual) is none and read_date(row.date, swapped) is not none
  }) {
    every line in result {
      if line.effect.entry() is some(entry) { read_date(line.row.date, swapped) == entry.date }
    }
  }

  // Edited words take no row that's written for other words, however alike they are.
  claim every line in result {
    if line.effect.entry() is some(entry) {
      is_exact_if_edited(board, line.row, entry.id, entry.date)
    }
  }

  // A row under a name reaches only the card that the name meant on its date.
  claim every line in result {
    if line.effect.entry() is some(entry) and not gives_card(board, line.row) {
      meant = meaning(board.namings, line.row.headline, entry.date)
      meant == :not_a_name or meant == :card(entry.id)
    }
  }

  // A day's total is the sum of all its parts, each once, whatever the board had for it.
  spec read = rows.map(row => reading_of(board, row, calendar))
  claim every line in result {
    if line.effect.entry() is some(entry) {
      is_sum_of(entry, line.parts, parts_of(read, (entry.id, entry.date)))
    }
  }

  // No day is saved without one of the rows that are known to be for it.
  claim every line in result {
    if line.effect.entry() is some(entry) {
      every other in result {
        day_of(board, other.row, calendar) != (entry.id, entry.date)
          or other.effect.entry() == entry
      }
    }
  }

  // A row with no time is never added to a row for a later hour of its day.
  claim every line in result {
    if line.effect.entry() is some(entry) and not has_time(line.row.date) {
      every other in result {
        other.effect.entry() != entry or read_time(other.row.date) == Time {}
      }
    }
  }

  claim all_agree(result)

  // A row is only called unchanged if the board has its day, or an earlier row puts it there.
  claim every at, line in result {
    if line.effect is :unchanged(entry) { is_settled(board, result[..at], entry) }
  }

  // A day that the board already has is never called a change.
  claim every line in result {
    if line.effect.change() is some(entry) { not holds(board, entry) }
  }

  for_paste = calendar_for(rows, reader)
  readings = rows.map(row => reading_of(board, row, for_paste))
  mixed = days_with_total_and_hours(rows, readings)
  sums = sums_by_day(readings, mixed)
  var lines = List<Line>()
  for at, row in rows {
    invariant lines.size == at and every done in 0..at {
      lines[done] == line_for(board, rows[done], readings[done], sums, mixed)
    }

    lines.push(line_for(board, row, readings[at], sums, mixed))
  }

  spec unmarked = lines
  mark_repeats(edit lines)
  prove every at in 0..rows.size {
    lines[at].row == rows[at]
      and lines[at].parts == unmarked[at].parts
      and lines[at].effect.entry()
        == if readings[at] is :good(day, _) { total_for(day, sums) } else { none }
  }

  prove every at in 0..rows.size {
    if day_of(board, rows[at], calendar) is some(day) {
      lines[at].effect.entry() == total_for(day, sums)
    }
  }

  prove every at in 0..rows.size {
    if lines[at].effect.entry() is some(entry) {
      day = (entry.id, entry.date)
      total_for(day, sums) == entry
        and sums.get(day) is some(sum)
        and sum.parts == lines[at].parts
        and adds_up(sum, parts_of(readings, day))
    }
  }

  prove every at in 0..rows.size {
    if lines[at].effect.entry() is some(entry) {
      is_sum_of(entry, lines[at].parts, parts_of(readings, (entry.id, entry.date)))
    }
  }

  prove every at in 0..rows.size {
    if lines[at].effect.entry() is some(entry) {
      readings[at] is :good(day, part)
        and day == (entry.id, entry.date)
        and not mixed.has(day)
        and read_time(rows[at].date) == part.slot.time
    }
  }

  lines
}

// Only the first of a day's rows is the change.
fn mark_repeats(edit lines: List<Line>) {
  claim lines.size == old lines.size
    and every at in 0..lines.size { is_marked((old lines)[at], lines[at], lines[..at]) }

  var seen = Set<Entry>()
  for at, edit line in lines {
    invariant every entry in seen { lines[..at].any(it => it.effect.change() == entry) }

    entry = line.effect.change() else continue
    if not seen.add(entry) { line.effect = :unchanged(entry) }
  }
}

// A row with no time may be the total of the day's rows for later hours.
fn days_with_total_and_hours(rows: [Row], readings: [Reading]) -> Set<Day> {
  require rows.size == readings.size

  claim every at, one in readings {
    every other in readings {
      if one is :good(day, _) and other is :good(same, part) and same == day {
        has_time(rows[at].date) or part.slot.time == Time {} or result.has(day)
      }
    }
  }

  var with_hours = Set<Day>(), mixed = Set<Day>()
  for at, reading in readings {
    invariant every done in readings[..at] {
      if done is :good(day, part) { part.slot.time == Time {} or with_hours.has(day) }
    }

    if reading is :good(day, part) and part.slot.time != Time {} { with_hours.add(day) }
  }

  for at, reading in readings {
    invariant every done in 0..at {
      if readings[done] is :good(day, _) and with_hours.has(day) {
        has_time(rows[done].date) or mixed.has(day)
      }
    }

    if reading is :good(day, _) and with_hours.has(day) and not has_time(rows[at].date) {
      mixed.add(day)
    }
  }

  mixed
}

// A day that has a bad row has no sum, since it would be short of a part. Nor has a mixed one.
fn sums_by_day(readings: [Reading], mixed: Set<Day>) -> Map<Day, Sum> {
  claim every day in mixed { not result.has(day) }
  claim every day, sum in result { adds_up(sum, parts_of(readings, day)) }
  claim every reading in readings {
    if reading is :bad(some(day), _) { not result.has(day) }
  }

  var given = Map<Day, List<Part>>(), spoiled = Set<Day>()
  for at, reading in readings {
    invariant every day: Day { (given.get(day) else []) == parts_of(readings[..at], day) }
    invariant every done in 0..at {
      if readings[done] is :bad(some(day), _) { spoiled.has(day) }
    }

    match reading {
      :good(day, part) => given.get_or_insert(day, []).push(part)
      :bad(some(day), _) => spoiled.add(day)
      :bad(none, _) => {}
    }
  }

  var sums = Map<Day, Sum>()
  for day, found in given {
    invariant every done, sum in sums {
      not spoiled.has(done) and not mixed.has(done) and adds_up(sum, parts_of(readings, done))
    }

    if not spoiled.has(day) and not mixed.has(day) { sums[day] = add_up(found) }
  }

  sums
}

fn line_for(
  board: Board,
  row: Row,
  reading: Reading,
  sums: Map<Day, Sum>,
  mixed: Set<Day>,
) -> Line {
  claim result.row == row
  claim result.effect.entry() == if reading is :good(day, _) { total_for(day, sums) } else { none }
  claim if result.effect.entry() is some(entry) {
    sums.get((entry.id, entry.date))?.parts == result.parts
      and (result.effect is :unchanged(_)) == holds(board, entry)
  }

  match reading {
    :bad(_, problem) => Line { row, effect: :skipped(problem) }
    :good(day, part) => {
      sum = sums.get(day) else {
        problem: Problem = if mixed.has(day) { :total_beside_hours } else { :other_part_skipped }
        return Line { row, effect: :skipped(problem) }
      }

      count = count_of(sum, part.slot) catch problem {
        return Line { row, effect: :skipped(problem) }
      }

      Line {
        row,
        effect: effect_of(board, Entry { id: day.0, date: day.1, count }),
        parts: sum.parts,
      }
    }
  }
}

// Fails with the reason for skipping the day's row that's in this slot.
fn count_of(sum: Sum, slot: Slot) -> Count? {
  if sum.clashes.get(slot) is some(clash) { fail Problem.disagrees(clash) }
  if not sum.clashes.is_empty() { fail Problem.other_part_skipped }
  if sum.total.views > max_views { fail Problem.total_too_large }
  Count.from_numbers(sum.total.views, sum.total.clicks)
}

pub fn Effect.entry(self) -> Entry? {
  claim (result is none) == (self is :skipped(_))

  match self {
    :adds(entry) | :replaces(entry, _) | :unchanged(entry) => entry
    :skipped(_) => none
  }
}

fn Effect.change(self) -> Entry? {
  claim (result is not none) == (self is :adds(_) | :replaces(_, _))

  if self is :unchanged(_) { none } else { @entry() }
}

// The entries that would change the board.
pub fn changes(lines: [Line]) -> List<Entry> {
  claim result.size == lines.count(line => line.effect is :adds(_) | :replaces(_, _))

  lines.filter_map(line => line.effect.change())
}

// A day that changes has a row for each of its parts. A repeated row isn't counted.
pub fn rows_to_save(lines: [Line]) -> Int {
  lines.sum(line => if line.effect.change() is none { 0 } else { Int(line.parts) })
}

// Puts every line that isn't skipped on the board.
pub fn save(edit board: Board, lines: [Line]) {
  claim if (every line in lines {
    if line.effect.entry() is some(entry) { can_take(old board, entry) }
  }) {
    succeeds
  }

  claim if succeeds and all_agree(lines) {
    every line in lines {
      if line.effect.entry() is some(entry) { holds(board, entry) }
    }
  }

  // A day that no line is about stays as it was.
  claim every id, card in old board.cards {
    every date: Date {
      is_given(lines, id, date) or board.cards[id].counts.get(date) == card.counts.get(date)
    }
  }

  for at, line in lines {
    invariant every id, card in old board.cards {
      board.cards.has(id)
        and identical(board.cards[id], Card { ..card, counts: board.cards[id].counts })
    }

    invariant every id, card in old board.cards {
      every date: Date {
        is_given(lines, id, date) or board.cards[id].counts.get(date) == card.counts.get(date)
      }
    }

    invariant if all_agree(lines) {
      every done in 0..at {
        if lines[done].effect.entry() is some(entry) { holds(board, entry) }
      }
    }

    if line.effect.entry() is some(entry) { board.record(entry.id, entry.date, entry.count) }
  }
}

// It's the row's own date, and that day has come.
spec fn is_on_day(row: Row, date: Date, calendar: Calendar) -> Bool {
  read_date(row.date, calendar) == date and date <= calendar.today
}

// The part has the row's own time, numbers and cells.
spec fn is_reading_of(part: Part, row: Row) -> Bool {
  read_time(row.date) == part.slot.time
    and read_whole(row.views) == part.views
    and read_whole(row.clicks) == part.clicks
    and row.splits == part.slot.splits
    and row.unused == part.unused
}

spec fn parts_of(readings: [Reading], day: Day) -> [Part] {
  readings.flat_map(reading => if reading is :good(own, part) and own == day { [part] } else { [] })
}

spec fn total_for(day: Day, sums: Map<Day, Sum>) -> Entry? {
  sum = try sums.get(day)
  if not sum.clashes.is_empty() or sum.total.views > max_views { return none }
  Entry { id: day.0, date: day.1, count: Count.from_numbers(sum.total.views, sum.total.clicks) }
}

spec fn is_sum_of(entry: Entry, size: Int, given: [Part]) -> Bool {
  are_consistent(given)
    and (entry.count?.views else 0) == each_once(given).sum(part => part.views)
    and (entry.count?.clicks else 0) == each_once(given).sum(part => part.clicks)
    and size == each_once(given).size
}

spec fn is_for(board: Board, row: Row, id: CardId, date: Date) -> Bool {
  if row.id is not none { return row.id == id }
  if row.with_quotes is some(quoted) and is_on_board(board, quoted) {
    is_named(board, id, quoted, date) and not is_on_board(board, row.headline)
  } else {
    is_named(board, id, row.headline, date)
  }
}

spec fn is_on_board(board: Board, written: Str) -> Bool {
  tidy(written) is some(name) and any _, card in board.cards { card.words == name }
}

// The row was typed beside a card, or has a card's very words.
spec fn gives_card(board: Board, row: Row) -> Bool {
  row.id is not none
    or is_on_board(board, row.headline)
    or (row.with_quotes is some(quoted) and is_on_board(board, quoted))
}

// If any card has these very words, even one that has stopped, so does this one. So a row for old
// words doesn't go to an edit of them. A tool's name comes next, and then a letter.
spec fn is_named(board: Board, id: CardId, written: Str, date: Date) -> Bool {
  (some(card), some(name)) = (board.cards.get(id), tidy(written)) else return false
  if any _, other in board.cards { other.words == name } { return card.words == name }
  meant = meaning(board.namings, written, date)
  if meant != :not_a_name { return meant == :card(id) }
  card.letter() == name.upper_ascii()
    or (card.edit_starts_on is none and unicode.equals_no_case(card.words, name))
}

spec fn is_exact_if_edited(board: Board, row: Row, id: CardId, date: Date) -> Bool {
  card = board.cards.get(id) else return false
  if card.edit_starts_on is none or row.id == id { return true }
  if row.with_quotes is some(quoted) and tidy(quoted) == card.words { return true }
  if meaning(board.namings, row.headline, date) == :card(id) { return true }
  tidy(row.headline) is some(name) and (card.words == name or card.letter() == name.upper_ascii())
}

spec fn can_take(board: Board, entry: Entry) -> Bool {
  board.cards.get(entry.id) is some(card)
    and board.is_running(card)
    and card.accepts_day(entry.date)
}

spec fn holds(board: Board, entry: Entry) -> Bool {
  board.cards.get(entry.id) is some(card) and card.counts.get(entry.date) == entry.count
}

spec fn is_settled(board: Board, earlier: [Line], entry: Entry) -> Bool {
  holds(board, entry) or earlier.any(line => line.effect.change() == entry)
}

spec fn is_marked(was: Line, now: Line, earlier: [Line]) -> Bool {
  now == was
    or (was.effect.change() is some(entry)
      and now == Line { ..was, effect: :unchanged(entry) }
      and earlier.any(line => line.effect.change() == entry))
}

spec fn is_given(lines: [Line], id: CardId, date: Date) -> Bool {
  any line in lines {
    line.effect.entry() is some(entry) and entry.id == id and entry.date == date
  }
}

// No line would overwrite another.
spec fn all_agree(lines: [Line]) -> Bool {
  every one in lines {
    every other in lines {
      if one.effect.entry() is some(ours) and other.effect.entry() is some(theirs) {
        ours.id != theirs.id or ours.date != theirs.date or ours.count == theirs.count
      }
    }
  }
}

fn effect_of(board: Board, entry: Entry) -> Effect {
  claim result.entry() == entry and (result is :unchanged(_)) == holds(board, entry)

  match board.cards[entry.id].counts.get(entry.date) {
    some(earlier) if entry.count != earlier => :replaces(entry, earlier)
    none if entry.count is not none => :adds(entry)
    else => :unchanged(entry)
  }
}

fn reading_of(board: Board, row: Row, calendar: Calendar) -> Reading {
  claim match result {
    :good(day, part) => day_of(board, row, calendar) == day
      and is_on_day(row, day.1, calendar)
      and day.1.year >= first_year
      and is_for(board, row, day.0, day.1)
      and can_take(board, Entry { id: day.0, date: day.1, count: none })
      and is_reading_of(part, row)
    :bad(day, _) => day_of(board, row, calendar) == day
  }

  (day, part) = read_part(board, row, calendar) catch problem {
    return :bad(day_of(board, row, calendar), problem)
  }

  :good(day, part)
}

// The running card and the day that a row is known to be for, whatever else is wrong with it.
fn day_of(board: Board, row: Row, calendar: Calendar) -> Day? {
  date = try read_date(row.date, calendar)
  card = running_card(board, row, date) catch problem {
    return if problem == :unknown_headline { day_if_unjoined(board, row, date) } else { none }
  }

  (card.id, date)
}

// A stray separator, as in 1,400, joins a headline to the next cell. If the row may be one part of
// a day, that day's total would be short without it. It's for the longest headline that it begins
// with.
fn day_if_unjoined(board: Board, row: Row, date: Date) -> Day? {
  separator = try row.joined_by
  if row.splits.is_empty() and not has_time(row.date) { return none }
  for _, shorter in reverse row.cut_short(most_cells(board, separator)) {
    card = running_card(board, shorter, date) catch problem {
      if problem == :unknown_headline { continue }
      return none
    }

    return (card.id, date)
  }

  none
}

// No card's words or name has more cells than this, so a wide row needn't be tried at every one.
fn most_cells(board: Board, separator: u8) -> Int {
  var most = 0
  for _, card in board.cards {
    most = max(most, card.words.bytes.count(c => c == separator))
  }

  for naming in board.namings {
    most = max(most, naming.name.bytes.count(c => c == separator))
  }

  most + 1
}

fn read_part(board: Board, row: Row, calendar: Calendar) -> (Day, Part) {
  named = [
    ("date", row.date),
    ("headline", row.with_quotes else row.headline),
    ("views", row.views),
    ("clicks", row.clicks),
  ]
  for (name, cell) in named {
    if cell.is_blank() { fail Problem.missing(name) }
  }

  date = read_date(row.date, calendar) else fail date_problem(row.date, calendar)
  time = read_time(row.date) else fail Problem.not_a_date
  if date > calendar.today { fail Problem.in_the_future }
  if date.year < first_year { fail Problem.too_long_ago }
  card = running_card(board, row, date)
  if card.edit_starts_on is some(edit_day) and not card.had_words_on(date) {
    fail Problem.before_edit(card.plan?.first_day else edit_day)
  }

  if card.plan is some(plan) and not card.accepts_day(date) {
    fail Problem.before_first_day(plan.first_day)
  }

  views = read_whole(row.views) else fail Problem.not_a_count
  clicks = read_whole(row.clicks) else fail Problem.not_a_count
  if views > max_views { fail Problem.not_a_count }
  if clicks > views { fail Problem.more_clicks_than_views }
  (
    (card.id, date),
    Part { slot: Slot { time, splits: row.splits }, views, clicks, unused: row.unused },
  )
}

fn date_problem(cell: Str, calendar: Calendar) -> Problem {
  misfit = calendar.misfit else return :not_a_date
  if could_be_date(cell, calendar.today) { :order_in_doubt(misfit) } else { :not_a_date }
}

fn running_card(board: Board, row: Row, date: Date) -> read Card {
  claim if succeeds { is_for(board, row, result.id, date) }
  claim if succeeds {
    board.cards.has(result.id) and identical(board.cards[result.id], result)
  }

  claim if succeeds { board.is_running(result) }

  named = if row.id is some(id) {
    ids_where(board, card => card.id == id)
  } else if row.with_quotes is some(quoted) and board.has_words(quoted) {
    if board.has_words(row.headline) { fail Problem.several_headlines }
    ids_named(board, quoted, date)
  } else {
    ids_named(board, row.headline, date)
  }

  last = named.last() else fail Problem.unknown_headline
  match named.filter(id => board.is_running(board.cards[id])) {
    [] => fail Problem.not_running(last)
    [id] => board.cards[id]
    else => fail Problem.several_headlines
  }
}

// Stopped cards are searched too, and exact words come first. Otherwise the rows of an old wording
// could land on a new one that differs from it only in its capitals.
fn ids_named(board: Board, name: Str, date: Date) -> List<CardId> {
  claim if succeeds {
    every id in result { is_named(board, id, name, date) }
  }

  words = tidy(name) else return []
  exact = ids_where(board, card => card.words == words)
  if not exact.is_empty() { return exact }
  match meaning(board.namings, name, date) {
    :card(id) if board.cards.has(id) => return [id]
    :card(_) | :no_card => fail Problem.name_has_no_card
    :not_a_name => {}
  }

  lettered = ids_where(board, card => card.letter() == words.upper_ascii())
  if not lettered.is_empty() { return lettered }
  loose = ids_where(board, card => unicode.equals_no_case(card.words, words))
  if loose.size > 1 { fail Problem.several_headlines }

  // The capitals may be just what was edited, and no card need have the old words any more.
  if loose.first() is some(id) and board.cards[id].edit_starts_on is not none {
    fail Problem.not_quite_edited_words(id)
  }

  loose
}

fn ids_where(board: Board, is_match: fn(Card) -> Bool) -> List<CardId> {
  claim every id in result { board.cards.has(id) and is_match(board.cards[id]) }
  claim every id, card in board.cards {
    if is_match(card) { result.has(id) }
  }

  var ids = List<CardId>()
  for id, card in board.cards {
    if is_match(card) { ids.push(id) }
  }

  ids
}
