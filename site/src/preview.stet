// Shows what each row of counts would do, before any is saved.
import fields
import locale
import extra/data_table { column }
import ./effect_wording { effect_text }
import ./entry { Entry }
import ./intake { Line }
import ./store

data PreviewRow {
  lines: Text,
  day: Text,
  headline: Text,
  views: Text,
  clicks: Text,
  result: Text,
  is_skipped: Bool,
}

PreviewRow is fields.Fields

pub view Preview(lines: List<Line>) {
  // Skipped rows come first, so that none is missed on a later page.
  live rows = rows_for(lines).sorted_by(row => not row.is_skipped)
  live columns = [
    column("lines", "Line", sortable: false, cell_class: "wide-only"),
    column("headline", "Headline", sortable: false, cell_class: "wrap"),
    column("day", "Day", sortable: false),
    column("views", "Views", sortable: false, numeric: true),
    column("clicks", "Clicks", sortable: false, numeric: true),
    column("result", "Result", sortable: false, cell_class: "wrap"),
  ]
  live table = data_table.table(@rows, row => row.lines, @columns)

  <data_table.Table table={@table} label="Rows to save" class="preview">
    view cell(row, field) {
      <span class.lines={field == "lines"} class.danger={field == "result" and row.is_skipped}>
        {@table.cell_text(row, field)}
      </span>
    }
  </data_table.Table>
  if @table.page_count > 1 { <data_table.Footer table={@table}/> }
}

// The rows of a day that has several parts are shown as one, with their total.
fn rows_for(lines: [Line]) -> List<PreviewRow> {
  var rows = List<PreviewRow>(), totals = Map<Entry, Int>()
  for line in lines {
    if line.parts > 1 and line.effect.entry() is some(entry) {
      if totals.get(entry) is some(at) {
        rows[at].lines.add(", {line.row.line}")
        continue
      }

      totals[entry] = rows.size
    }

    rows.push(row_for(line))
  }

  rows
}

// A row that could be read is shown as it was understood, and any other as it was written.
fn row_for(line: Line) -> PreviewRow {
  var shown = PreviewRow {
    lines: "{line.row.line}",
    day: line.row.date,
    headline: line.row.headline,
    views: line.row.views,
    clicks: line.row.clicks,
    result: effect_text(line.effect, store.today),
    is_skipped: line.effect is :skipped(_),
  }

  if line.parts > 1 {
    shown.result.add(" · total of {line.parts.with_commas()} parts")
  }

  if line.effect.entry() is some(entry) and store.board.cards.get(entry.id) is some(card) {
    shown.day = locale.date(entry.date)
    shown.headline = "{card.letter()} · {card.words}"
    shown.views = (entry.count?.views else 0).with_commas()
    shown.clicks = (entry.count?.clicks else 0).with_commas()
  }

  shown
}
