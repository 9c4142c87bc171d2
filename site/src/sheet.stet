// Splits pasted text into rows of a date, a headline, views and clicks.
import csv
import ./card { CardId }
import ./cells { read_whole }
import ./layout { Layout, layout_for, plain_layout }

pub data Cell { column: Text, text: Text }

// A row's cells, as they were written. A cell that's missing is empty. A row that was typed
// beside a card has that card's id, which is then used in place of `headline`.
pub data Row {
  line: Int,
  date: Text,
  headline: Text,
  views: Text,
  clicks: Text,
  id: CardId? = none,
  // The headline before its quotes were taken for CSV's. A spreadsheet copies a cell as it is, so
  // they may have been part of its words.
  with_quotes: Text? = none,
  // If the row had too many cells, the one that stood in the headline's column.
  unjoined: Text? = none,
  // Its cells in the columns that split a day, and all the rest but for the blank ones.
  splits: List<Cell> = [],
  unused: List<Cell> = [],
}

pub fn read_rows(text: Str, chosen: [Layout] = []) -> List<Row> {
  // Each line gives one row, unless it's blank, a comment or a header.
  claim every index, line in plain(text).lines() {
    result.count(row => row.line == index + 1)
      == rows_owed(line, separator_in(plain(text), chosen), chosen)
  }

  cleaned = plain(text)
  separator = separator_in(cleaned, chosen)
  lines = cleaned.lines()
  var layout = plain_layout, rows = List<Row>()
  for index, line in lines {
    invariant every at in 0..lines.size {
      rows.count(row => row.line == at + 1)
        == if at < index { rows_owed(lines[at], separator, chosen) } else { 0 }
    }

    if line.is_blank() or is_comment(line) { continue }
    cells = split(line, separator)
    if layout_for(cells, chosen) is some(header) {
      layout = header
    } else {
      var row = read_row(layout, index + 1, cells, separator)
      literal = read_row(layout, index + 1, split_plainly(line, separator), separator).headline
      if literal != row.headline { row.with_quotes = literal }
      rows.push(row)
    }
  }

  rows
}

// Takes out byte order marks, and ends each line in a line feed.
pub fn plain(text: Str) -> Text {
  text.replace("\u{feff}", "").replace("\r\n", "\n").replace("\r", "\n")
}

spec fn rows_owed(line: Str, separator: csv.Separator, chosen: [Layout]) -> Int {
  is_header = layout_for(split(line, separator), chosen) is not none
  if line.is_blank() or is_comment(line) or is_header { 0 } else { 1 }
}

const likely_separators: List<csv.Separator> = ['\t', ',', ';', '|']

// Headlines are full of punctuation, so it's the one that gives a header, or else the most counts.
fn separator_in(text: Str, chosen: [Layout]) -> csv.Separator {
  lines = text.lines()
  var best = if text.has('\t') { '\t' } else { csv.guess_separator(text) }, most = 0
  for separator in likely_separators {
    table = lines.map(line => split(line, separator))
    if table.any(cells => layout_for(cells, chosen) is not none) { return separator }
    found = table.count(cells => has_counts(read_row(plain_layout, 1, cells, separator)))
    if found > most { (best, most) = (separator, found) }
  }

  best
}

// The line's cells by each separator that gives it enough for a header. Tabs leave no doubt.
pub fn ways_to_split(line: Str) -> List<List<Text>> {
  var ways = List<List<Text>>()
  for separator in likely_separators {
    if not line.has(separator) or is_comment(line) { continue }
    cells = split(line, separator)
    if cells.size < plain_layout.header.size { continue }
    ways.push(cells)
    if separator == '\t' { break }
  }

  ways
}

fn has_counts(row: Row) -> Bool {
  read_whole(row.views) is not none and read_whole(row.clicks) is not none
}

const separators = ascii_set("\t,;|")
const padding = ascii_set("\t,;| ")

// Analytics exports often begin with comments, which a spreadsheet pads with empty cells. But a
// headline can begin with # too, so a line that has a second cell is always read as a row.
fn is_comment(line: Str) -> Bool {
  // No count is lost in a comment, since it has no digit after its first cell.
  claim if result {
    line.starts_with("#") and every at in 1..line.size {
      if line[at - 1] is '\t' | ',' | ';' | '|' { not line[at..].bytes.any(c => c.is_digit()) }
    }
  }

  end = line.bytes.find_in(separators) else line.size
  (line[..end] == "#" or line.starts_with("# ")) and line.bytes.skip(end, padding) == line.size
}

// Each line is split by itself, so that a stray quote in one headline can't swallow the next rows.
fn split(line: Str, separator: csv.Separator) -> List<Text> {
  rows = csv.rows(line, separator) catch _ { return split_plainly(line, separator) }
  rows.first() else []
}

fn split_plainly(line: Str, separator: csv.Separator) -> List<Text> {
  line.split(separator).list().map(it => "{it}")
}

// Cells beyond the layout's width are taken to be a headline that has the separator in it. If
// they were really a number such as 12,004, the headline won't be found, and the row is refused.
fn read_row(layout: Layout, line: Int, take cells: List<Text>, separator: csv.Separator) -> Row {
  claim result.line == line and result.id is none

  width = layout.header.size

  // An empty cell at the end is only padding if it can't be a last column that was left empty.
  is_padded = separator == '\t' or layout.main_columns().any(at => at + 1 == width)
  while is_padded and cells.size > width and cells[cells.size - 1].is_blank() { cells.pop() }
  var unjoined: Text? = none
  if cells.size > width {
    unjoined = cells[layout.headline].trim()
    end = layout.headline + 1 + cells.size - width
    cells[layout.headline] = cells[layout.headline..end].join("{Char(separator)}")
    cells.remove_range(layout.headline + 1, end)
  }

  cells.grow_by(width - cells.size, "")
  var row = Row {
    line,
    date: cells[layout.date].trim(),
    headline: cells[layout.headline].trim(),
    views: cells[layout.views].trim(),
    clicks: cells[layout.clicks].trim(),
    unjoined,
  }

  for at, column in layout.header {
    text = cells[at].trim()
    if layout.splits.has(at) {
      row.splits.push(Cell { column, text })
    } else if not layout.main_columns().has(at) and not text.is_empty() {
      row.unused.push(Cell { column, text })
    }
  }

  row
}
