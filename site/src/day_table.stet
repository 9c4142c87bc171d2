// A trial's counts, one day to a row.
import fields
import locale
import time { Date }
import extra/data_table { column }
import ./comparison { Comparison }
import ./counts { Count }
import ./ledger { LedgerDay }
import ./wording { lift_text, percent }

data DayRow { date: Date, own: Text, rival: Text, use: Text, lift: Text, is_left_out: Bool }

DayRow is fields.Fields

// `own` and `rival` are the cards' letters.
pub view DayTable(days: List<LedgerDay>, own: Str, rival: Text?, comparison: Comparison?) {
  live lifts = comparison.map(it => lifts_by_day(it)) else Map()
  live rows = days.map(day => DayRow {
    date: day.date,
    own: count_text(day.own),
    rival: count_text(day.rival),
    use: day.use.label,
    lift: @lifts.get(day.date) else "–",
    is_left_out: rival is not none and day.use != :compared,
  })

  live columns = columns_for(own, rival)
  live table = data_table.table(@rows, row => "{row.date}", @columns, default_sort: "-date")

  <data_table.Table table={@table} label="Daily counts">
    view cell(row, field) {
      <span class.left-out={row.is_left_out}>
        if field == "date" { {locale.date(row.date)} } else { {@table.cell_text(row, field)} }
      </span>
    }
  </data_table.Table>
  if @table.page_count > 1 { <data_table.Footer table={@table}/> }
}

fn columns_for(own: Str, rival: Text?) -> List<data_table.Column> {
  var columns: List<data_table.Column> = [
    column("date", "Day"),
    column("own", "Clicks on {own}", sortable: false, numeric: true),
  ]
  if rival is some(letter) {
    columns.push(column("rival", "Clicks on {letter}", sortable: false, numeric: true))
    columns.push(column("use", "Use"))
    columns.push(column("lift", "Lift so far", sortable: false, cell_class: "wrap"))
  }

  columns
}

fn lifts_by_day(comparison: Comparison) -> Map<Date, Text> {
  var lifts = Map<Date, Text>()
  for index, lift in comparison.history() { lifts[comparison.days[index].date] = lift_text(lift) }
  lifts
}

fn count_text(count: Count?) -> Text {
  known = count else return "didn't run"
  "{known.clicks.with_commas()} of {known.views.with_commas()} · {percent(known.rate())}"
}
