// Finds the pasted lines that the person could point to as a header.
import time { Date }
import ./cells { could_be_date, read_whole }
import ./layout { Layout, layout_for, trimmed }
import ./quoting { records_in }
import ./sheet { normalized, separators, ways_to_split }

// It has a layout if it's already taken for a header.
pub data Heading { key line: Int, cells: List<Text>, layout: Layout? }

// A row of counts is never offered, since a header is neither saved nor shown as skipped.
pub fn headings_in(text: Str, chosen: [Layout], today: Date) -> List<Heading> {
  var found = List<Heading>(), seen = Set<List<Text>>()
  for record in records_in(normalized(text), separators) {
    ways = ways_to_split(record.text)
    layouts = ways.filter_map(cells => layout_for(cells, chosen))
    layout: read Layout? = layouts.first()
    if layout is none and ways.any(cells => has_date_and_number(cells, today)) { continue }
    cells = layout?.header else trimmed(ways.max_by(it => it.size) else continue)
    if seen.add(cells) { found.push(Heading { line: record.line, cells, layout }) }
  }

  found
}

fn has_date_and_number(cells: [Text], today: Date) -> Bool {
  cells.any(cell => could_be_date(cell, today)) and cells.any(cell => read_whole(cell) is not none)
}
