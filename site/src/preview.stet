// Shows what each row of counts would do, before any is saved.
import fields
import locale
import extra/data_table { column }
import ./card { letter_for }
import ./entry { Entry }
import ./intake { Effect, Line }
import ./problem { Problem, first_year }
import ./store

data PreviewRow {
  lines: Text,
  day: Text,
  headline: Text,
  views: Text,
  clicks: Text,
  result: Text,
  is_skipped: Bool,
}

PreviewRow is fields.Fields

pub view Preview(lines: List<Line>) {
  // Skipped rows come first, so that none is missed on a later page.
  live rows = rows_for(lines).sorted_by(row => not row.is_skipped)
  live columns = [
    column("lines", "Line", sortable: false, cell_class: "wide-only"),
    column("headline", "Headline", sortable: false, cell_class: "wrap"),
    column("day", "Day", sortable: false),
    column("views", "Views", sortable: false, numeric: true),
    column("clicks", "Clicks", sortable: false, numeric: true),
    column("result", "Result", sortable: false, cell_class: "wrap"),
  ]
  live table = data_table.table(@rows, row => row.lines, @columns)

  <data_table.Table table={@table} label="Rows to save" class="preview">
    view cell(row, field) {
      <span class.lines={field == "lines"} class.danger={field == "result" and row.is_skipped}>
        {@table.cell_text(row, field)}
      </span>
    }
  </data_table.Table>
  if @table.page_count > 1 { <data_table.Footer table={@table}/> }
}

// The rows of a day that has several parts are shown as one, with their total.
fn rows_for(lines: [Line]) -> List<PreviewRow> {
  var rows = List<PreviewRow>(), totals = Map<Entry, Int>()
  for line in lines {
    if line.parts > 1 and line.effect.entry() is some(entry) {
      if totals.get(entry) is some(at) {
        rows[at].lines.add(", {line.row.line}")
        continue
      }

      totals[entry] = rows.size
    }

    rows.push(row_for(line))
  }

  rows
}

// A row that could be read is shown as it was understood, and any other as it was written.
fn row_for(line: Line) -> PreviewRow {
  var shown = PreviewRow {
    lines: "{line.row.line}",
    day: line.row.date,
    headline: line.row.headline,
    views: line.row.views,
    clicks: line.row.clicks,
    result: effect_text(line.effect),
    is_skipped: line.effect is :skipped(_),
  }

  if line.parts > 1 {
    shown.result.add(" · total of {line.parts.with_commas()} parts")
  }

  if line.effect.entry() is some(entry) and store.board.cards.get(entry.id) is some(card) {
    shown.day = locale.date(entry.date)
    shown.headline = "{card.letter()} · {card.words}"
    shown.views = (entry.count?.views else 0).with_commas()
    shown.clicks = (entry.count?.clicks else 0).with_commas()
  }

  shown
}

pub fn effect_text(effect: Effect) -> Text {
  match effect {
    :adds(_) => "New"
    :replaces(entry, earlier) => {
      verb = if entry.count is none { "Clears" } else { "Replaces" }
      "{verb} {earlier.views.with_commas()} views and {earlier.clicks.with_commas()} clicks"
    }
    :unchanged(entry) => if entry.count is none { "Didn't run" } else { "Already there" }
    :skipped(problem) => problem_text(problem)
  }
}

fn problem_text(problem: Problem) -> Text {
  match problem {
    :missing(cell) => "There's nothing for its {cell}."
    :not_a_date => "That isn't a date. Try one like {store.today}."
    :order_in_doubt(misfit) => "{misfit} is only a date if its day and month are swapped, so their order in this paste isn't known. Write dates like {store.today}."
    :in_the_future => "That day hasn't come yet."
    :too_long_ago => "The board takes no counts from before {first_year}."
    :unknown_headline => "No card has this letter or these words."
    :name_has_no_card => "This name means no card on that day."
    :several_headlines => "Several cards have these words. Use a letter."
    :not_quite_edited_words(id) =>
      "{letter_for(id)} was edited, so match its capitals or use its letter."
    :not_running(id) => "{letter_for(id)} isn't running."
    :before_first_day(first_day) => "Its trial only began on {locale.date(first_day)}."
    :before_edit(first_day) => "Its words were edited, so it takes counts from {locale.date(first_day)}. If they were really running before that, add them as a new draft."
    :not_a_count => "Views and clicks are whole numbers, up to a billion."
    :more_clicks_than_views => "It has more clicks than views."
    :disagrees(:counts) => "Another row gives this day different counts."
    :disagrees(:unused_cells) => "This day's rows differ in an unused column. If it's one like Device, mark it as splitting a day."
    :disagrees(:split_columns) =>
      "Another report in this paste splits this day differently. Paste one of them."
    :total_beside_hours => "This day has a row with no time, which may be the total of its rows with times. Paste one kind or the other."
    :other_part_skipped => "Another part of this day is skipped, so its total isn't known."
    :total_too_large => "This day's parts add up to more than a billion views."
  }
}
