// Takes pasted rows or a whole report, and shows what they would do.
import widgets/toasts
import ./column_choice { ColumnChoice }
import ./column_fields { ColumnFields }
import ./counts_footer { CountsFooter }
import ./example
import ./headings { headings_in }
import ./moves
import ./name_choice { NameChoice, earliest_days, pasted_names }
import ./name_fields { NameFields }
import ./names { Name }
import ./paste_choices { Choices, columns_for, sections_to_open }
import ./preview { Preview }
import ./store

// These outlive the dialog, so that closing it doesn't lose a paste.
var pasted = ""
var column_choice: ColumnChoice? = none
var name_choices = Map<Name, NameChoice>()

pub fn start_with(text: Str) {
  @pasted = text
  drop_choices()
}

pub fn drop_choices() {
  @column_choice = none
  @name_choices.clear()
}

pub view PasteForm(on.cancel) {
  // Each step is a value of its own, so that a choice doesn't redo the steps before it.
  live headings = headings_in(@pasted, store.workspace.layouts, store.today)
  live columns = columns_for(@headings, @column_choice, store.workspace.layouts)
  live batch = @columns.read(@pasted, store.calendar)
  live earliest = earliest_days(store.board, @batch)
  live names = pasted_names(store.board, @earliest, @name_choices)
  live choices = Choices.of(@columns, @names)
  live lines = @choices.preview(store.board, @batch)

  live open = sections_to_open(@headings, @columns, @names, @name_choices, @lines)
  live example_rows = if store.workspace.is_example {
    example.next_rows(store.board, store.today)
  } else {
    none
  }

  fn submit() {
    // Another tab may have given a name to another card, and this one not have heard yet.
    shown = copy @lines
    store.catch_up()
    if @lines != shown {
      return toasts.show("The board changed in another tab, so look again.", kind: :warning)
    }

    if moves.save_counts(@lines, choices: @choices) { start_with("") }
  }

  <form on.submit={submit()}>
    <label>
      "Rows from a spreadsheet or an export"
      <textarea
        autofocus
        spellcheck="false"
        wrap="off"
        placeholder={sample_row()}
        value={edit @pasted}
      ></textarea>
    </label>
    <p class="note">
      "Each row has a date, a headline's words or letter, its views and its clicks. Or paste your ad tool's whole report, and explain it once. A total of zero views clears a day."
    </p>
    if @example_rows is some(text) and @pasted.is_blank() {
      <button type="button" class="example" on.click={@pasted = text}>
        "Fill in an example day"
      </button>
    }
    if not @headings.is_empty() {
      <details open={@open.columns}>
        <summary>"Columns"</summary>
        <ColumnFields
          headings={@headings}
          choice={@columns.choice}
          on.choose={@column_choice = value}
        />
      </details>
    }
    if not @names.is_empty() {
      <details open={@open.names}>
        <summary>"Your tool's names"</summary>
        <NameFields names={@names} choices={edit @name_choices}/>
      </details>
    }
    if not @lines.is_empty() { <Preview lines={@lines}/> }
    <CountsFooter lines={@lines} has_choices={not @choices.is_empty()} on.cancel={on.cancel()}/>
  </form>
}

fn sample_row() -> Text {
  "{store.today}, {store.board.favorite()?.letter() else "A"}, 1400, 56"
}
