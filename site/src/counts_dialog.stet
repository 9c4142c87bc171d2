// Takes in daily views and clicks.
import locale
import time { Date }
import widgets/dialog
import widgets/tabs
import widgets/toasts
import ./card { Card, CardId, Words }
import ./cells { Calendar }
import ./column_choice { ColumnChoice }
import ./column_fields { ColumnFields }
import ./day_fields { DayFields, Typed }
import ./example
import ./headings { Heading, headings_in }
import ./intake { Line, rows_to_save }
import ./layout { Layout, with_choice }
import ./moves
import ./overlay
import ./preview { Preview }
import ./sheet { Row, read_rows }
import ./store

table Way | label: Str {
  paste   | "Paste rows"
  one_day | "Type one day"
}

var way = Way.paste

// These outlive the dialog, so that closing it doesn't lose a paste or a day's typing.
var pasted = ""
var column_choice: ColumnChoice? = none
var date: Date? = none

// Another tab can edit a card meanwhile, and what's typed belongs to the words that it was for.
var typed = Map<(CardId, Words), Typed>()

fn typed_for(card: Card) -> Typed { @typed.get((card.id, card.words)) else Typed {} }

pub fn open_with(text: Str) {
  @pasted = text
  @way = :paste
  drop_choices()
  overlay.open(:counts)
}

fn drop_choices() { @column_choice = none }

fn cancel() {
  drop_choices()
  overlay.close()
}

pub view CountsDialog() {
  <dialog.Dialog aria-label="Add counts" class="counts" on.close={overlay.close()}>
    <h2 class="headline">"Add counts"</h2>
    if store.board.favorite() is none {
      <p>"Nothing is running yet. Move the headline that you run now to Kept, and come back."</p>
      <footer><button on.click={overlay.close()}>"Close"</button></footer>
    } else {
      <tabs.Tabs
        id="ways"
        aria-label="Ways to add counts"
        items={Way.all}
        selected={@way}
        on.select={@way = value}
      >
        view label(choice) { {choice.label} }
      </tabs.Tabs>
      <tabs.Panel id="ways">
        // Both stay drawn, so that a look at one doesn't lose what was typed in the other.
        <div hidden={@way != :paste}><PasteForm/></div>
        <div hidden={@way != :one_day}><DayForm/></div>
      </tabs.Panel>
    }
  </dialog.Dialog>
}

view PasteForm() {
  live headings = headings_in(@pasted, store.workspace.layouts, calendar())

  // A choice is only shown, and so only saved, while the paste has what it's about.
  live columns = if @headings.any(it => it.cells == @column_choice?.header) {
    @column_choice
  } else {
    none
  }

  live layout = if @columns is some(choice) { choice.layout() } else { none }
  live is_unfinished = @columns is not none and @layout is none
  live layouts = if @layout is some(it) {
    with_choice(store.workspace.layouts, it)
  } else {
    store.workspace.layouts
  }

  live rows = if @is_unfinished { [] } else { read_rows(@pasted, @layouts) }
  live lines = review(@rows)
  live has_choices = @layout is some(it) and not @headings.any(heading => heading.layout == it)
  live example_rows = if store.workspace.is_example {
    example.next_rows(store.board, store.today)
  } else {
    none
  }

  fn submit() {
    if not save(@lines, layout: if @has_choices { @layout } else { none }) { return }
    @pasted = ""
    drop_choices()
  }

  <form on.submit={submit()}>
    <label>
      "Rows from a spreadsheet or an export"
      <textarea
        autofocus
        spellcheck="false"
        wrap="off"
        placeholder={sample_row()}
        value={edit @pasted}
      ></textarea>
    </label>
    <p class="note">
      "Each row has a date, a headline's words or letter, its views and its clicks. With a header row, they can be in any order. Zero views clears a day."
    </p>
    if @example_rows is some(text) and @pasted.is_blank() {
      <button type="button" class="example" on.click={@pasted = text}>
        "Fill in an example day"
      </button>
    }
    if not @headings.is_empty() {
      <details open={@columns is not none or needs_columns(@headings, @lines)}>
        <summary>"Columns"</summary>
        <ColumnFields headings={@headings} choice={@columns} on.choose={@column_choice = value}/>
      </details>
    }
    if not @lines.is_empty() { <Preview lines={@lines}/> }
    <Buttons lines={@lines} has_choices={@has_choices}/>
  </form>
}

fn needs_columns(headings: [Heading], lines: [Line]) -> Bool {
  lines.any(line => line.effect == :skipped(:disagrees(:unused_cells)))
    or (headings.all(it => it.layout is none) and lines.all(line => line.effect is :skipped(_)))
}

view DayForm() {
  live cards = store.workspace.running()

  // Counts that were left unsaved keep their day.
  task start_afresh {
    if @cards.all(card => typed_for(card).is_blank()) {
      @typed.clear()
      @date = store.today.plus_days(-1)
    }
  }

  // A headline whose fields are both blank didn't run, and gets no row.
  live rows = @cards.filter(card => not typed_for(card).is_blank()).map(card => Row {
    line: 1,
    id: card.id,
    date: @date.map(day => "{day}") else "",
    headline: card.letter(),
    views: typed_for(card).views,
    clicks: typed_for(card).clicks,
  })

  live lines = review(@rows)

  <form on.submit={if save(@lines) { @typed.clear() }}>
    <label class="day">
      "Day" <input type="date" required max="{store.today}" value={edit @date}/>
    </label>
    <div>
      for card in @cards {
        <DayFields
          card={card}
          typed={typed_for(card)}
          date={@date}
          effect={@lines.first_where(line => line.row.id == card.id)?.effect}
          on.retype={@typed[(card.id, card.words)] = value}
        />
      }
    </div>
    <p class="note">
      "Skip any headline that didn't run. To clear a saved day, give it 0 views and 0 clicks."
    </p>
    <Buttons lines={@lines}/>
  </form>
}

view Buttons(lines: List<Line>, has_choices: Bool = false) {
  live saved = rows_to_save(lines)
  live skipped = lines.count(line => line.effect is :skipped(_))

  <footer>
    <p class="danger skipped" role="status">
      if @skipped > 0 { "{@skipped.with_noun("row", "rows")} will be skipped." }
    </p>
    <button type="button" on.click={cancel()}>"Cancel"</button>
    <button class="primary" disabled={@saved == 0 and not has_choices}>
      "Save {what_is_saved(@saved, has_choices)}"
    </button>
  </footer>
}

fn sample_row() -> Text {
  "{store.today}, {store.board.favorite()?.letter() else "A"}, 1400, 56"
}

fn what_is_saved(rows: Int, has_choices: Bool) -> Text {
  if rows == 0 and has_choices { "the choices" } else { rows.with_noun("row", "rows") }
}

fn calendar() -> Calendar {
  Calendar { today: store.today, is_month_first: locale.is_month_first() }
}

fn review(rows: [Row]) -> List<Line> { intake.review(store.board, rows, calendar()) }

// Saves the choices and every row that isn't skipped, as one step, and returns whether it did.
fn save(lines: [Line], layout: Layout? = none) -> Bool {
  saved = rows_to_save(lines)
  has_choices = layout is not none
  if saved == 0 and not has_choices { return false }
  store.change(it => {
    if layout is some(chosen) { it.layouts = with_choice(it.layouts, chosen) }
    intake.save(edit it.board, lines)
  }) catch refusal {
    moves.explain(refusal)
    return false
  }

  toasts.show("Saved {what_is_saved(saved, has_choices)}.", kind: :success)
  overlay.close()
  true
}
