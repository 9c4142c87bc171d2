// Takes in daily views and clicks.
import time { Date }
import widgets/dialog
import widgets/tabs
import widgets/toasts
import ./batch { Batch }
import ./card { Card, CardId, Words }
import ./cells { Calendar }
import ./column_choice { ColumnChoice }
import ./column_fields { ColumnFields }
import ./date_order
import ./day_fields { DayFields, Typed }
import ./example
import ./headings { Heading, headings_in }
import ./intake { Line }
import ./layout { Layout, with_choice }
import ./moves
import ./name_choice { NameChoice, PastedName, earliest_days, give_names, pasted_names }
import ./name_fields { NameFields }
import ./names { Name }
import ./overlay
import ./preview { Preview }
import ./saving { rows_to_save }
import ./sheet { Row, read_rows }
import ./store

table Way | label: Str {
  paste   | "Paste rows"
  one_day | "Type one day"
}

// What's saved along with a paste's rows.
data Choices { layout: Layout? = none, names: List<PastedName> = [] }

fn Choices.is_empty(self) -> Bool { @layout is none and @names.is_empty() }

var is_month_first = date_order.is_month_first()
var way = Way.paste

// These outlive the dialog, so that closing it doesn't lose a paste or a day's typing.
var pasted = ""
var column_choice: ColumnChoice? = none
var name_choices = Map<Name, NameChoice>()
var date: Date? = none

// Another tab can edit a card meanwhile, and what's typed belongs to the words that it was for.
var typed = Map<(CardId, Words), Typed>()

fn typed_for(card: Card) -> Typed { @typed.get((card.id, card.words)) else Typed {} }

pub fn open_with(text: Str) {
  @pasted = text
  @way = :paste
  drop_choices()
  overlay.open(:counts)
}

fn drop_choices() {
  @column_choice = none
  @name_choices.clear()
}

fn cancel() {
  drop_choices()
  overlay.close()
}

pub view CountsDialog() {
  <dialog.Dialog aria-label="Add counts" class="counts" on.close={overlay.close()}>
    <h2 class="headline">"Add counts"</h2>
    if store.board.favorite() is none {
      <p>"Nothing is running yet. Move the headline that you run now to Kept, and come back."</p>
      <footer><button on.click={overlay.close()}>"Close"</button></footer>
    } else {
      <tabs.Tabs
        id="ways"
        aria-label="Ways to add counts"
        items={Way.all}
        selected={@way}
        on.select={@way = value}
      >
        view label(choice) { {choice.label} }
      </tabs.Tabs>
      <tabs.Panel id="ways">
        // Both stay drawn, so that a look at one doesn't lose what was typed in the other.
        <div hidden={@way != :paste}><PasteForm/></div>
        <div hidden={@way != :one_day}><DayForm/></div>
      </tabs.Panel>
    }
  </dialog.Dialog>
}

view PasteForm() {
  live headings = headings_in(@pasted, store.workspace.layouts, store.today)

  // A choice is only shown, and so only saved, while the paste has what it's about.
  live columns = if @headings.any(it => it.cells == @column_choice?.header) {
    @column_choice
  } else {
    none
  }

  live layout = if @columns is some(choice) { choice.layout() } else { none }
  live is_unfinished = @columns is not none and @layout is none
  live layouts = if @layout is some(it) {
    with_choice(store.workspace.layouts, it)
  } else {
    store.workspace.layouts
  }

  live batch = Batch(if @is_unfinished { [] } else { read_rows(@pasted, @layouts) }, calendar())
  live earliest = earliest_days(store.board, @batch)
  live names = pasted_names(store.board, @earliest, @name_choices)
  live choices = Choices {
    layout: if @headings.any(it => it.layout == @layout) { none } else { @layout },
    names: @names.filter(it => it.card is not none),
  }

  live lines = review(@batch, names: @choices.names)

  // Until a report's header is known, what seem to be its names are several cells run together.
  live are_names_open = if @columns is none and needs_header(@headings, @lines) {
    @names.any(it => @name_choices.has(it.name))
  } else {
    not @name_choices.is_empty() or needs_names(@lines)
  }

  live example_rows = if store.workspace.is_example {
    example.next_rows(store.board, store.today)
  } else {
    none
  }

  fn submit() {
    // Another tab may have given a name to another card, and this one not have heard yet.
    shown = copy @lines
    store.catch_up()
    if @lines != shown {
      return toasts.show("The board changed in another tab, so look again.", kind: :warning)
    }

    if not save(@lines, choices: @choices) { return }
    @pasted = ""
    drop_choices()
  }

  <form on.submit={submit()}>
    <label>
      "Rows from a spreadsheet or an export"
      <textarea
        autofocus
        spellcheck="false"
        wrap="off"
        placeholder={sample_row()}
        value={edit @pasted}
      ></textarea>
    </label>
    <p class="note">
      "Each row has a date, a headline's words or letter, its views and its clicks. Or paste your ad tool's whole report, and explain it once. A total of zero views clears a day."
    </p>
    if @example_rows is some(text) and @pasted.is_blank() {
      <button type="button" class="example" on.click={@pasted = text}>
        "Fill in an example day"
      </button>
    }
    if not @headings.is_empty() {
      <details open={@columns is not none or needs_columns(@headings, @lines)}>
        <summary>"Columns"</summary>
        <ColumnFields headings={@headings} choice={@columns} on.choose={@column_choice = value}/>
      </details>
    }
    if not @names.is_empty() {
      <details open={@are_names_open}>
        <summary>"Your tool's names"</summary>
        <NameFields names={@names} choices={edit @name_choices}/>
      </details>
    }
    if not @lines.is_empty() { <Preview lines={@lines}/> }
    <Buttons lines={@lines} has_choices={not @choices.is_empty()}/>
  </form>
}

fn needs_columns(headings: [Heading], lines: [Line]) -> Bool {
  lines.any(line => line.effect == :skipped(:disagrees(:unused_cells)))
    or needs_header(headings, lines)
}

fn needs_header(headings: [Heading], lines: [Line]) -> Bool {
  not headings.is_empty()
    and headings.all(it => it.layout is none)
    and lines.all(line => line.effect is :skipped(_))
}

fn needs_names(lines: [Line]) -> Bool {
  lines.any(line => line.effect is :skipped(:unknown_headline | :name_has_no_card))
}

view DayForm() {
  live cards = store.workspace.running()

  // Counts that were left unsaved keep their day.
  task start_afresh {
    if @cards.all(card => typed_for(card).is_blank()) {
      @typed.clear()
      @date = store.today.plus_days(-1)
    }
  }

  // A headline whose fields are both blank didn't run, and gets no row.
  live rows = @cards.filter(card => not typed_for(card).is_blank()).map(card => Row {
    line: 1,
    id: card.id,
    date: @date.map(day => "{day}") else "",
    headline: card.letter(),
    views: typed_for(card).views,
    clicks: typed_for(card).clicks,
  })

  live lines = review(Batch(@rows, calendar()))

  <form on.submit={if save(@lines) { @typed.clear() }}>
    <label class="day">
      "Day" <input type="date" required max="{store.today}" value={edit @date}/>
    </label>
    <div>
      for card in @cards {
        <DayFields
          card={card}
          typed={typed_for(card)}
          date={@date}
          effect={@lines.first_where(line => line.row.id == card.id)?.effect}
          on.retype={@typed[(card.id, card.words)] = value}
        />
      }
    </div>
    <p class="note">
      "Skip any headline that didn't run. To clear a saved day, give it 0 views and 0 clicks."
    </p>
    <Buttons lines={@lines}/>
  </form>
}

view Buttons(lines: List<Line>, has_choices: Bool = false) {
  live saved = rows_to_save(lines)
  live skipped = lines.count(line => line.effect is :skipped(_))

  <footer>
    <p class="danger skipped" role="status">
      if @skipped > 0 { "{@skipped.with_noun("row", "rows")} will be skipped." }
    </p>
    <button type="button" on.click={cancel()}>"Cancel"</button>
    <button class="primary" disabled={@saved == 0 and not has_choices}>
      "Save {what_is_saved(@saved, has_choices)}"
    </button>
  </footer>
}

fn sample_row() -> Text {
  "{store.today}, {store.board.favorite()?.letter() else "A"}, 1400, 56"
}

fn what_is_saved(rows: Int, has_choices: Bool) -> Text {
  if rows == 0 and has_choices { "the choices" } else { rows.with_noun("row", "rows") }
}

fn calendar() -> Calendar {
  Calendar { today: store.today, is_month_first: @is_month_first }
}

fn review(batch: Batch, names: [PastedName] = []) -> List<Line> {
  if names.is_empty() { return intake.review(store.board, batch) }
  var named = copy store.board
  give_names(edit named, names) catch refusal { panic("a name was refused: {refusal.name}") }
  intake.review(named, batch)
}

// Saves the choices and every row that isn't skipped, as one step, and returns whether it did.
fn save(lines: [Line], choices: Choices = Choices {}) -> Bool {
  saved = rows_to_save(lines)
  has_choices = not choices.is_empty()
  if saved == 0 and not has_choices { return false }
  store.change(it => {
    if choices.layout is some(chosen) { it.layouts = with_choice(it.layouts, chosen) }
    give_names(edit it.board, choices.names)
    saving.save(edit it.board, lines)
  }) catch refusal {
    moves.explain(refusal)
    return false
  }

  toasts.show("Saved {what_is_saved(saved, has_choices)}.", kind: :success)
  overlay.close()
  true
}
