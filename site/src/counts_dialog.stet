// Takes in daily views and clicks.
import time { Date }
import widgets/dialog
import widgets/tabs
import widgets/toasts
import ./batch { Batch }
import ./card { Card, CardId, Words }
import ./column_choice { ColumnChoice }
import ./column_fields { ColumnFields }
import ./day_fields { DayFields, Typed }
import ./effect_wording { what_is_saved }
import ./example
import ./headings { headings_in }
import ./intake { Line, review }
import ./moves
import ./name_choice { NameChoice, earliest_days, pasted_names }
import ./name_fields { NameFields }
import ./names { Name }
import ./overlay
import ./paste_choices { Choices, columns_for, sections_to_open }
import ./preview { Preview }
import ./saving { rows_to_save }
import ./sheet { Row }
import ./store

table Way | label: Str {
  paste   | "Paste rows"
  one_day | "Type one day"
}

var way = Way.paste

// These outlive the dialog, so that closing it doesn't lose a paste or a day's typing.
var pasted = ""
var column_choice: ColumnChoice? = none
var name_choices = Map<Name, NameChoice>()
var date: Date? = none

// Another tab can edit a card meanwhile, and what's typed belongs to the words that it was for.
var typed = Map<(CardId, Words), Typed>()

fn typed_for(card: Card) -> Typed { @typed.get((card.id, card.words)) else Typed {} }

pub fn open_with(text: Str) {
  @pasted = text
  @way = :paste
  drop_choices()
  overlay.open(:counts)
}

fn drop_choices() {
  @column_choice = none
  @name_choices.clear()
}

fn cancel() {
  drop_choices()
  overlay.close()
}

pub view CountsDialog() {
  <dialog.Dialog aria-label="Add counts" class="counts" on.close={overlay.close()}>
    <h2 class="headline">"Add counts"</h2>
    if store.board.favorite() is none {
      <p>"Nothing is running yet. Move the headline that you run now to Kept, and come back."</p>
      <footer><button on.click={overlay.close()}>"Close"</button></footer>
    } else {
      <tabs.Tabs
        id="ways"
        aria-label="Ways to add counts"
        items={Way.all}
        selected={@way}
        on.select={@way = value}
      >
        view label(choice) { {choice.label} }
      </tabs.Tabs>
      <tabs.Panel id="ways">
        // Both stay drawn, so that a look at one doesn't lose what was typed in the other.
        <div hidden={@way != :paste}><PasteForm/></div>
        <div hidden={@way != :one_day}><DayForm/></div>
      </tabs.Panel>
    }
  </dialog.Dialog>
}

view PasteForm() {
  // Each step is a value of its own, so that a choice doesn't redo the steps before it.
  live headings = headings_in(@pasted, store.workspace.layouts, store.today)
  live columns = columns_for(@headings, @column_choice, store.workspace.layouts)
  live batch = @columns.read(@pasted, store.calendar)
  live earliest = earliest_days(store.board, @batch)
  live names = pasted_names(store.board, @earliest, @name_choices)
  live choices = Choices.of(@columns, @names)
  live lines = @choices.preview(store.board, @batch)

  live open = sections_to_open(@headings, @columns, @names, @name_choices, @lines)
  live example_rows = if store.workspace.is_example {
    example.next_rows(store.board, store.today)
  } else {
    none
  }

  fn submit() {
    // Another tab may have given a name to another card, and this one not have heard yet.
    shown = copy @lines
    store.catch_up()
    if @lines != shown {
      return toasts.show("The board changed in another tab, so look again.", kind: :warning)
    }

    if not moves.save_counts(@lines, choices: @choices) { return }
    @pasted = ""
    drop_choices()
  }

  <form on.submit={submit()}>
    <label>
      "Rows from a spreadsheet or an export"
      <textarea
        autofocus
        spellcheck="false"
        wrap="off"
        placeholder={sample_row()}
        value={edit @pasted}
      ></textarea>
    </label>
    <p class="note">
      "Each row has a date, a headline's words or letter, its views and its clicks. Or paste your ad tool's whole report, and explain it once. A total of zero views clears a day."
    </p>
    if @example_rows is some(text) and @pasted.is_blank() {
      <button type="button" class="example" on.click={@pasted = text}>
        "Fill in an example day"
      </button>
    }
    if not @headings.is_empty() {
      <details open={@open.columns}>
        <summary>"Columns"</summary>
        <ColumnFields
          headings={@headings}
          choice={@columns.choice}
          on.choose={@column_choice = value}
        />
      </details>
    }
    if not @names.is_empty() {
      <details open={@open.names}>
        <summary>"Your tool's names"</summary>
        <NameFields names={@names} choices={edit @name_choices}/>
      </details>
    }
    if not @lines.is_empty() { <Preview lines={@lines}/> }
    <Buttons lines={@lines} has_choices={not @choices.is_empty()}/>
  </form>
}

view DayForm() {
  live cards = store.workspace.running()

  // Counts that were left unsaved keep their day.
  task start_afresh {
    if @cards.all(card => typed_for(card).is_blank()) {
      @typed.clear()
      @date = store.today.plus_days(-1)
    }
  }

  // A headline whose fields are both blank didn't run, and gets no row.
  live rows = @cards.filter(card => not typed_for(card).is_blank()).map(card => Row {
    line: 1,
    id: card.id,
    date: @date.map(day => "{day}") else "",
    headline: card.letter(),
    views: typed_for(card).views,
    clicks: typed_for(card).clicks,
  })

  live lines = review(store.board, Batch(@rows, store.calendar))

  <form on.submit={if moves.save_counts(@lines) { @typed.clear() }}>
    <label class="day">
      "Day" <input type="date" required max="{store.today}" value={edit @date}/>
    </label>
    <div>
      for card in @cards {
        <DayFields
          card={card}
          typed={typed_for(card)}
          date={@date}
          effect={@lines.first_where(line => line.row.id == card.id)?.effect}
          on.retype={@typed[(card.id, card.words)] = value}
        />
      }
    </div>
    <p class="note">
      "Skip any headline that didn't run. To clear a saved day, give it 0 views and 0 clicks."
    </p>
    <Buttons lines={@lines}/>
  </form>
}

view Buttons(lines: List<Line>, has_choices: Bool = false) {
  live saved = rows_to_save(lines)
  live skipped = lines.count(line => line.effect is :skipped(_))

  <footer>
    <p class="danger skipped" role="status">
      if @skipped > 0 { "{@skipped.with_noun("row", "rows")} will be skipped." }
    </p>
    <button type="button" on.click={cancel()}>"Cancel"</button>
    <button class="primary" disabled={@saved == 0 and not has_choices}>
      "Save {what_is_saved(@saved, has_choices)}"
    </button>
  </footer>
}

fn sample_row() -> Text {
  "{store.today}, {store.board.favorite()?.letter() else "A"}, 1400, 56"
}
