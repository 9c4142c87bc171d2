// Works out what each pasted or typed row would do to the board, so that it can be shown first.
import ./batch { Batch }
import ./board { Board }
import ./cells { Calendar, Time, has_time, read_date, read_time }
import ./counts { Count }
import ./day_totals { can_be_added, parts_of, problem_for, totals_by_day }
import ./entry { Entry, can_take, holds }
import ./matching { Day, day_of, gives_card, is_exact_if_edited, is_for }
import ./names { meaning }
import ./parts { DayTotal, is_sum_of }
import ./problem { Problem }
import ./reading { Reading, is_on_day, reading_of }
import ./sheet { Row }

pub type Effect = adds(Entry) | replaces(Entry, Count) | unchanged(Entry) | skipped(Problem)

// Each of a day's rows has the same entry, which adds up this many parts.
pub data Line { row: Row, effect: Effect, parts: Size = 0 }

pub fn review(board: Board, batch: Batch) -> List<Line> {
  spec rows = batch.rows

  // Each row gets a line, which either says why it's skipped or is for the row's own card and day.
  claim result.size == rows.size and every at in 0..rows.size { result[at].row == rows[at] }
  claim every line in result {
    if line.effect.entry() is some(entry) {
      is_on_day(line.row, entry.date, batch)
        and is_for(board, line.row, entry.id, entry.date)
        and can_take(board, entry)
    }
  }

  // No counts are saved for a day before 2000, whichever card they're for.
  claim every line in result {
    if line.effect.entry() is some(entry) { entry.date.year >= 2000 }
  }

  // Once any date shows that the paste may have the other order, no saved day depends on the order.
  spec usual = batch.calendar
  spec swapped = Calendar { ..usual, is_month_first: not usual.is_month_first }
  claim if (any row in rows {
    read_date(row.date, usual) is none and read_date(row.date, swapped) is not none
  }) {
    every line in result {
      if line.effect.entry() is some(entry) { read_date(line.row.date, swapped) == entry.date }
    }
  }

  // Edited words take no row that's written for other words, however alike they are.
  claim every line in result {
    if line.effect.entry() is some(entry) {
      is_exact_if_edited(board, line.row, entry.id, entry.date)
    }
  }

  // A row under a name reaches only the card that the name meant on its date.
  claim every line in result {
    if line.effect.entry() is some(entry) and not gives_card(board, line.row) {
      meant = meaning(board.namings, line.row.headline, entry.date)
      meant == :not_a_name or meant == :card(entry.id)
    }
  }

  // A day's total is the sum of all its parts, each once, whatever the board had for it.
  spec read = rows.map(row => reading_of(board, row, batch))
  claim every line in result {
    if line.effect.entry() is some(entry) {
      is_sum_of(entry.count, line.parts, parts_of(read, (entry.id, entry.date)))
    }
  }

  // No day is saved without one of the rows that are known to be for it.
  claim every line in result {
    if line.effect.entry() is some(entry) {
      every other in result {
        day_of(board, other.row, batch) != (entry.id, entry.date) or other.effect.entry() == entry
      }
    }
  }

  // A row with no time is never added to a row for a later hour of its day.
  claim every line in result {
    if line.effect.entry() is some(entry) and not has_time(line.row.date) {
      every other in result {
        other.effect.entry() != entry or read_time(other.row.date) == Time {}
      }
    }
  }

  claim all_agree(result)

  // A row is only called unchanged if the board has its day, or an earlier row puts it there.
  claim every at, line in result {
    if line.effect is :unchanged(entry) { is_settled(board, result[..at], entry) }
  }

  // A day that the board already has is never called a change.
  claim every line in result {
    if line.effect.change() is some(entry) { not holds(board, entry) }
  }

  readings = batch.rows.map(row => reading_of(board, row, batch))
  totals = totals_by_day(readings)
  var lines = List<Line>()
  for at, row in batch.rows {
    invariant lines.size == at and every done in 0..at {
      lines[done] == line_for(board, rows[done], readings[done], totals)
    }

    lines.push(line_for(board, row, readings[at], totals))
  }

  spec unmarked = lines
  mark_repeats(edit lines)
  prove every at in 0..rows.size {
    lines[at].row == rows[at]
      and lines[at].parts == unmarked[at].parts
      and lines[at].effect.entry()
        == if readings[at] is :good(day, _, _) { entry_for(day, totals) } else { none }
  }

  prove every at in 0..rows.size {
    if day_of(board, rows[at], batch) is some(day) {
      lines[at].effect.entry() == entry_for(day, totals)
    }
  }

  prove every at in 0..rows.size {
    if lines[at].effect.entry() is some(entry) {
      is_sum_of(entry.count, lines[at].parts, parts_of(readings, (entry.id, entry.date)))
    }
  }

  prove every at in 0..rows.size {
    if lines[at].effect.entry() is some(entry) {
      readings[at] is :good(day, part, _)
        and day == (entry.id, entry.date)
        and can_be_added(readings, day)
        and read_time(rows[at].date) == part.slot.time
    }
  }

  lines
}

// Only the first of a day's rows is the change.
fn mark_repeats(edit lines: List<Line>) {
  claim lines.size == old lines.size
    and every at in 0..lines.size { is_marked((old lines)[at], lines[at], lines[..at]) }

  var seen = Set<Entry>()
  for at, edit line in lines {
    invariant every entry in seen { lines[..at].any(it => it.effect.change() == entry) }

    entry = line.effect.change() else continue
    if not seen.add(entry) { line.effect = :unchanged(entry) }
  }
}

fn line_for(board: Board, row: Row, reading: Reading, totals: Map<Day, DayTotal>) -> Line {
  claim result.row == row
  claim result.effect.entry()
    == if reading is :good(day, _, _) { entry_for(day, totals) } else { none }
  claim if result.effect.entry() is some(entry) {
    totals.get((entry.id, entry.date)) == DayTotal.known(entry.count, result.parts)
      and (result.effect is :unchanged(_)) == holds(board, entry)
  }

  match reading {
    :bad(_, problem) => Line { row, effect: :skipped(problem) }
    :good(day, part, _) => match totals[day] {
      :unknown(gap) => Line { row, effect: :skipped(problem_for(gap, part.slot)) }
      :known(count, parts) => Line {
        row,
        effect: effect_of(board, Entry { id: day.0, date: day.1, count }),
        parts,
      }
    }
  }
}

pub fn Effect.entry(self) -> Entry? {
  claim (result is none) == (self is :skipped(_))

  match self {
    :adds(entry) | :replaces(entry, _) | :unchanged(entry) => entry
    :skipped(_) => none
  }
}

pub fn Effect.change(self) -> Entry? {
  claim (result is not none) == (self is :adds(_) | :replaces(_, _))

  if self is :unchanged(_) { none } else { @entry() }
}

spec fn entry_for(day: Day, totals: Map<Day, DayTotal>) -> Entry? {
  :known(count, _) = try totals.get(day) else return none
  Entry { id: day.0, date: day.1, count }
}

spec fn is_settled(board: Board, earlier: [Line], entry: Entry) -> Bool {
  holds(board, entry) or earlier.any(line => line.effect.change() == entry)
}

spec fn is_marked(was: Line, now: Line, earlier: [Line]) -> Bool {
  now == was
    or (was.effect.change() is some(entry)
      and now == Line { ..was, effect: :unchanged(entry) }
      and earlier.any(line => line.effect.change() == entry))
}

// No line would overwrite another.
pub spec fn all_agree(lines: [Line]) -> Bool {
  every one in lines {
    every other in lines {
      if one.effect.entry() is some(ours) and other.effect.entry() is some(theirs) {
        ours.id != theirs.id or ours.date != theirs.date or ours.count == theirs.count
      }
    }
  }
}

fn effect_of(board: Board, entry: Entry) -> Effect {
  claim result.entry() == entry and (result is :unchanged(_)) == holds(board, entry)

  match board.cards[entry.id].counts.get(entry.date) {
    some(earlier) if entry.count != earlier => :replaces(entry, earlier)
    none if entry.count is not none => :adds(entry)
    else => :unchanged(entry)
  }
}
