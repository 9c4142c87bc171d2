// Cuts pasted text into records and cells, but never inside a properly quoted cell. The csv module
// refuses a whole line for one stray quote, and here that's just a character of its own cell.
import csv { Separator }

// The text of one row, which begins on this line. It goes on for as long as a quoted cell does.
pub data Record { line: Int, text: Str }

pub fn records_in(text: Str, separators: [Separator]) -> List<Record> {
  // No text is lost, and only a quote can join two lines.
  claim result.map(record => record.text).join("\n") == text
  claim every record in result { is_joined_by_quote(record.text) }

  var records = List<Record>(), line = 1
  for piece in cut_outside_quotes(text, '\n', separators) {
    records.push(Record { line, text: piece })
    line += 1 + piece.bytes.count(c => c == '\n')
  }

  records
}

// A quoted cell is one that stands between any of the separators. The pieces keep their quotes.
pub fn cut_outside_quotes(text: Str, mark: Ascii, separators: [Separator]) -> List<Str> {
  claim result.join("{Char(mark)}") == text
  claim if mark == '\n' {
    every piece in result { is_joined_by_quote(piece) }
  }

  if not text.has('"') { return text.split(mark).list() }
  var pieces = List<Str>(), start = 0, at = 0
  loop {
    invariant 0 <= start <= at <= text.size
    invariant if mark == '\n' {
      every piece in pieces { is_joined_by_quote(piece) }
        and is_joined_by_quote(text.bytes[start..at])
    }

    at = closed_at(text, at, separators) else next_end(text, at, separators)
    if at == text.size { break }
    if text[at] == mark {
      pieces.push(text[start..at])
      start = at + 1
    }

    at += 1
  }

  pieces.push(text[start..])
  pieces
}

spec fn is_joined_by_quote(piece: [u8]) -> Bool { not piece.has('\n') or piece.has('"') }

// What a properly quoted cell holds. Any other cell is as it's written.
pub fn unquoted(cell: Str) -> Text {
  if closed_at(cell, 0, []) != cell.size { return cell }
  cell.trim().trim_prefix(`"`).trim_suffix(`"`).replace(`""`, `"`)
}

// Where the cell that begins at `start` ends, if it's properly quoted: its own quotes are doubled,
// and it has nothing but spaces outside them.
fn closed_at(text: Str, start: Int, separators: [Separator]) -> Int? {
  claim if result is some(end) {
    start <= end <= text.size and text.bytes[start..end].has('"')
  }

  var at = text.bytes.skip(start, " ")
  if text.bytes.get(at) != '"' { return none }
  while text.bytes.get(at) == '"' { at += 2 + try text.bytes[at + 1..].find('"') }
  end = text.bytes.skip(at, " ")
  if ends_cell(text, end, separators) { end } else { none }
}

fn next_end(text: Str, start: Int, separators: [Separator]) -> Int {
  claim not text.bytes[start..result].has('\n')

  var at = start
  while not ends_cell(text, at, separators) { at += 1 }
  at
}

fn ends_cell(text: Str, at: Int, separators: [Separator]) -> Bool {
  at == text.size or text[at] == '\n' or separators.any(it => it == text[at])
}
