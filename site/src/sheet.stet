// Splits pasted text into rows of a date, a headline, views and clicks.
import csv
import ./card { CardId }
import ./cells { read_whole }
import ./layout { Layout, layout_for, plain_layout }
import ./quoting { cut_outside_quotes, records_in, unquoted }

pub const separators: List<csv.Separator> = ['\t', ',', ';', '|']

const separator_set = ascii_set_where(c => separators.any(it => it == c))
const padding_set = ascii_set_where(c => c == ' ' or separator_set.has(c))

pub data Cell { column: Text, text: Text }

// A row's cells, as they were written. A cell that's missing is empty. A row that was typed
// beside a card has that card's id, which is then used in place of `headline`.
pub data Row {
  line: Int,
  date: Text,
  headline: Text,
  views: Text,
  clicks: Text,
  id: CardId? = none,
  // The headline before its quotes were taken for CSV's. A spreadsheet copies a cell as it is, so
  // they may have been part of its words.
  with_quotes: Text? = none,
  // If the row had too many cells, the separator that was kept between those in its headline.
  joined_by: csv.Separator? = none,
  // Its cells in the columns that split a day, and all the rest but for the blank ones.
  splits: List<Cell> = [],
  unused: List<Cell> = [],
}

fn Row.with_headline(take self, written: Str) -> Row {
  literal = written.trim()
  @headline = unquoted(literal).trim()
  @with_quotes = if literal == @headline { none } else { literal }
  self
}

// The rows that it would be with just the first one, two or more of its headline's joined cells, up
// to `most` of them.
pub fn Row.cut_short(self, most: Int) -> List<Row> {
  separator = @joined_by else return []
  cells = cut_outside_quotes(@with_quotes else @headline, separator, [separator])
  List.filled_by(min(most, cells.size - 1), last => {
    @with_headline(cells[..=last].join("{Char(separator)}"))
  })
}

pub fn read_rows(text: Str, chosen: [Layout] = []) -> List<Row> {
  // No row goes missing. Each record of the whole text gives one, in order, unless it's blank, a
  // comment or a header.
  spec whole = text.replace("\u{feff}", "").replace("\r\n", "\n").replace("\r", "\n")
  claim if separator_in(whole, chosen) returns mark {
    result.map(row => row.line)
      == records_in(whole, [mark]).filter(it => is_row(it.text, mark, chosen)).map(it => it.line)
  }

  cleaned = normalized(text)
  separator = separator_in(cleaned, chosen)
  var layout = plain_layout, rows = List<Row>()
  for record in records_in(cleaned, [separator]) {
    if record.text.is_blank() or is_comment(record.text) { continue }
    written = cut_outside_quotes(record.text, separator, [separator])
    if header_in(written, chosen) is some(header) {
      layout = header
    } else {
      rows.push(read_row(layout, record.line, written, separator))
    }
  }

  rows
}

// Takes out byte order marks, and ends each line in a line feed.
pub fn normalized(text: Str) -> Text {
  text.replace("\u{feff}", "").replace("\r\n", "\n").replace("\r", "\n")
}

// Only the claim above calls this.
fn is_row(record: Str, separator: csv.Separator, chosen: [Layout]) -> Bool {
  is_header = header_in(cut_outside_quotes(record, separator, [separator]), chosen) is not none
  not (record.is_blank() or is_comment(record) or is_header)
}

fn header_in(written: [Str], chosen: [Layout]) -> Layout? {
  layout_for(written.map(unquoted), chosen)
}

// Headlines are full of punctuation, so it's the one that gives a header, or else the most counts.
// A cell that's quoted between any of them has no say, since it may hold the others.
fn separator_in(text: Str, chosen: [Layout]) -> csv.Separator {
  records = records_in(text, separators)
  has_tabs = text.has('\t') and cut_outside_quotes(text, '\t', separators).size > 1
  var best = if has_tabs { '\t' } else { csv.guess_separator(text) }, most = 0
  for separator in separators {
    if not text.has(separator) { continue }
    table = records.map(it => cut_outside_quotes(it.text, separator, separators))
    if table.any(cells => header_in(cells, chosen) is not none) { return separator }
    found = table.count(cells => has_counts(read_row(plain_layout, 1, cells, separator)))
    if found > most { (best, most) = (separator, found) }
  }

  best
}

// The record's cells by each separator that gives it enough for a header. Tabs leave no doubt.
pub fn ways_to_split(record: Str) -> List<List<Text>> {
  var ways = List<List<Text>>()
  for separator in separators {
    if not record.has(separator) or is_comment(record) { continue }
    cells = cut_outside_quotes(record, separator, separators)
    if cells.size < plain_layout.header.size { continue }
    ways.push(cells.map(unquoted))
    if separator == '\t' { break }
  }

  ways
}

fn has_counts(row: Row) -> Bool {
  read_whole(row.views) is not none and read_whole(row.clicks) is not none
}

// Analytics exports often begin with comments, which a spreadsheet pads with empty cells. But a
// headline can begin with # too, so a line that has a second cell is always read as a row.
fn is_comment(line: Str) -> Bool {
  // No count is lost in a comment, since it has no digit after its first cell.
  claim if result {
    line.starts_with("#") and every at in 1..line.size {
      if line[at - 1] is '\t' | ',' | ';' | '|' { not line[at..].bytes.any(c => c.is_digit()) }
    }
  }

  end = line.bytes.find_in(separator_set) else line.size
  (line[..end] == "#" or line.starts_with("# ")) and line.bytes.skip(end, padding_set) == line.size
}

fn read_row(layout: Layout, line: Int, cut: [Str], separator: csv.Separator) -> Row {
  claim result.line == line and result.id is none

  given = cut[..size_without_padding(layout, cut, separator)]
  var row = row_from_cells(layout, line, one_for_each_column(layout, given, separator))
  if given.size > layout.header.size { row.joined_by = separator }
  row
}

// An empty cell at the end is only padding if it can't be a last column that was left empty.
fn size_without_padding(layout: Layout, cut: [Str], separator: csv.Separator) -> Int {
  width = layout.header.size
  is_padded = separator == '\t' or layout.main_columns().any(at => at + 1 == width)
  var size: Int = cut.size
  while is_padded and size > width and unquoted(cut[size - 1]).is_blank() { size -= 1 }
  size
}

// Cells beyond the layout's width are taken to be a headline that has the separator in it. If
// they were really a number such as 12,004, the headline won't be found, and the row is refused.
fn one_for_each_column(layout: Layout, given: [Str], separator: csv.Separator) -> List<Text> {
  width = layout.header.size
  var written = given.map(it => "{it}")
  if written.size > width {
    end = layout.headline + 1 + written.size - width
    written[layout.headline] = written[layout.headline..end].join("{Char(separator)}")
    written.remove_range(layout.headline + 1, end)
  }

  written.grow_by(width - written.size, "")
  written
}

// Puts each column's cell in the field that the layout has it for.
fn row_from_cells(layout: Layout, line: Int, written: [Text]) -> Row {
  cells = written.map(it => unquoted(it))
  var row = Row {
    line,
    date: cells[layout.date].trim(),
    headline: "",
    views: cells[layout.views].trim(),
    clicks: cells[layout.clicks].trim(),
  }.with_headline(written[layout.headline])

  for at, column in layout.header {
    text = cells[at].trim()
    if layout.splits.has(at) {
      row.splits.push(Cell { column, text })
    } else if not layout.main_columns().has(at) and not text.is_empty() {
      row.unused.push(Cell { column, text })
    }
  }

  row
}
