// Asks which line is a report's header, and which of its columns has what.
import ./column_choice { ColumnChoice, Role }
import ./headings { Heading }

// `choice` is none while the board's own reading of the paste stands.
pub view ColumnFields(headings: List<Heading>, choice: ColumnChoice?, on.choose: ColumnChoice?) {
  live known = headings.filter_map(it => it.layout).first().map(ColumnChoice.of)
  live shown = if choice is none { @known } else { choice }
  live line = headings.first_where(it => it.cells == @shown?.header)?.line

  fn point_to(line_number: Int?) {
    heading = headings.first_where(it => it.line == line_number) else return on.choose(none)
    on.choose(heading.layout.map(ColumnChoice.of) else ColumnChoice { header: heading.cells })
  }

  <div class="column-fields">
    <label>
      "Header line"
      <select value={@line} on.change={point_to(value)}>
        if @known is none { <option value="">"No header"</option> }
        for heading in headings {
          <option value="{heading.line}">"Line {heading.line}: {heading.cells.join(", ")}"</option>
        }
      </select>
    </label>
    if @shown is some(it) {
      <div class="roles">
        for role in Role.all {
          <label>
            "{role.label} column"
            <select
              value={it.columns.get(role)}
              on.change={if value is some(at) { on.choose(it.with_column(role, at)) }}
            >
              if not it.columns.has(role) { <option value="">"Choose…"</option> }
              for at, _ in it.header key at { <option value="{at}">{column_name(it, at)}</option> }
            </select>
          </label>
        }
      </div>
      if it.layout() is none {
        <p class="danger" role="status">"Choose four different columns."</p>
      } else if it.header.size > Role.all.size {
        <Splits choice={it} on.choose={on.choose(value)}/>
      }
    }
  </div>
}

view Splits(choice: ColumnChoice, on.choose: ColumnChoice) {
  <fieldset>
    <legend>"Columns that split a day"</legend>
    <div class="splits">
      for at, _ in choice.header key at {
        if choice.columns.any((_, used) => used == at) { continue }
        <label>
          <input
            type="checkbox"
            checked={choice.splits.has(Size(at))}
            on.change={on.choose(choice.with_split(at, checked))}
          />
          {column_name(choice, at)}
        </label>
      }
    </div>
    <p class="note">
      "Rows that differ in these are added up, so paste all of a day's parts, and no subtotals."
    </p>
  </fieldset>
}

// A column whose name is blank or repeated is told by its number.
fn column_name(choice: ColumnChoice, at: Int) -> Text {
  name = choice.header[at]
  if name.is_empty() { return "Column {at + 1}" }
  if choice.header.count(it => it == name) > 1 { "{name} (column {at + 1})" } else { name }
}
