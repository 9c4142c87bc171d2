// Asks which card each of a report's names means, and from which day.
import fields
import time { Date }
import extra/data_table { column }
import ./card { CardId }
import ./name_choice { NameChoice, PastedName }
import ./names { Name, periods }
import ./store
import ./wording { period_text }

data NameRow { name: Text, saved: Text, card: CardId?, first_day: Date }

NameRow is fields.Fields

pub view NameFields(names: List<PastedName>, edit choices: Map<Name, NameChoice>) {
  live cards = store.workspace.running().map(card => (card.id, card.words, card.letter()))
  live rows = names.map(it => NameRow {
    name: it.name,
    saved: saved_meaning(it.name),
    card: it.card,
    first_day: it.first_day,
  })

  live columns = [
    column("name", "Name", sortable: false, cell_class: "wrap"),
    column("saved", "So far", sortable: false, cell_class: "wrap"),
    column("means", "Means", sortable: false, has_data: false),
    column("first_day", "From", sortable: false),
  ]
  live table = data_table.table(@rows, row => row.name, @columns)

  fn choose_card(name: Str, id: CardId?) {
    chosen = @cards.first_where(it => it.0 == id).map(it => (it.0, it.1))
    @choices.get_or_insert(Name(name), NameChoice {}).card = chosen
  }

  <data_table.Table table={@table} label="Your tool's names" class="names">
    view cell(row, field) {
      match field {
        "means" => <select
          aria-label="Card for {row.name}"
          value={row.card}
          on.change={choose_card(row.name, value)}
        >
          <option value="">"No change"</option>
          for (id, words, letter) in @cards key id {
            <option value="{id}">"{letter} · {words}"</option>
          }
        </select>
        "first_day" => <input
          type="date"
          aria-label="First day for {row.name}"
          required={row.card is not none}
          value={row.first_day}
          on.input={@choices.get_or_insert(Name(row.name), NameChoice {}).first_day = value}
        />
        else => "{@table.cell_text(row, field)}"
      }
    }
  </data_table.Table>
  if @table.page_count > 1 { <data_table.Footer table={@table}/> }
  <p class="note">
    "A name means its card from that day on, and earlier days keep their meaning. A card's own words can't be made a name."
  </p>
}

fn saved_meaning(name: Str) -> Text {
  found = periods(store.board.namings, name).map(period => {
    card = if period.meaning is :card(id) { store.board.cards.get(id)?.letter() } else { none }
    "{card else "No card"} {period_text(period)}"
  })

  if found.is_empty() { "Not a name" } else { found.join("; ") }
}
