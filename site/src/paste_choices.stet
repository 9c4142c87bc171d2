// What a paste means, given the columns and names that the person has chosen for it so far.
import ./batch { Batch }
import ./board { Board }
import ./cells { Calendar }
import ./column_choice { ColumnChoice }
import ./headings { Heading }
import ./intake { Line, review }
import ./layout { Layout, with_choice }
import ./name_choice { NameChoice, PastedName, give_names }
import ./names { Name }
import ./sheet { read_rows }
import ./workspace { Workspace }

pub data PasteColumns {
  // It's none while the board's own reading of the paste stands.
  choice: ColumnChoice? = none,
  // The layouts to read the paste by. There are none while the choice is unfinished.
  layouts: List<Layout>? = none,
  // The chosen layout, unless the board would have used it anyway.
  to_save: Layout? = none,
}

// A choice is only shown, and so only saved, while the paste has its header.
pub fn columns_for(headings: [Heading], choice: ColumnChoice?, saved: [Layout]) -> PasteColumns {
  if not headings.any(it => it.cells == choice?.header) { return PasteColumns { layouts: saved } }
  layout = choice?.layout() else return PasteColumns { choice }
  is_known = headings.any(it => it.layout == layout)
  PasteColumns {
    choice,
    layouts: with_choice(saved, layout),
    to_save: if is_known { none } else { layout },
  }
}

pub fn PasteColumns.read(self, text: Str, calendar: Calendar) -> Batch {
  claim if @layouts is some(layouts) { result.rows == read_rows(text, layouts) }

  Batch(if @layouts is some(layouts) { read_rows(text, layouts) } else { [] }, calendar)
}

// What's saved along with a paste's rows.
pub data Choices { layout: Layout? = none, names: List<PastedName> = [] }

pub fn Choices.of(columns: PasteColumns, names: [PastedName]) -> Choices {
  Choices { layout: columns.to_save, names: names.filter(it => it.card is not none) }
}

pub fn Choices.is_empty(self) -> Bool { @layout is none and @names.is_empty() }

// What each row would do, once the names have been given.
pub fn Choices.preview(self, board: Board, batch: Batch) -> List<Line> {
  claim result.map(line => line.row) == batch.rows

  if @names.is_empty() { return review(board, batch) }
  var named = copy board
  give_names(edit named, @names) catch refusal { panic("a name was refused: {refusal.name}") }
  review(named, batch)
}

pub fn Choices.apply_to(self, edit workspace: Workspace) {
  if @layout is some(chosen) { workspace.layouts = with_choice(workspace.layouts, chosen) }
  give_names(edit workspace.board, @names)
}

// Which of the form's two sections are open. One opens if it's in use, or could mend skipped rows.
pub data Sections { columns: Bool, names: Bool }

pub fn sections_to_open(
  headings: [Heading],
  columns: PasteColumns,
  names: [PastedName],
  name_choices: Map<Name, NameChoice>,
  lines: [Line],
) -> Sections {
  // Until a report's header is known, what seem to be its names are several cells run together.
  if columns.choice is none and needs_header(headings, lines) {
    return Sections { columns: true, names: names.any(it => name_choices.has(it.name)) }
  }

  Sections {
    columns: columns.choice is not none or needs_split(lines),
    names: not name_choices.is_empty() or needs_names(lines),
  }
}

fn needs_header(headings: [Heading], lines: [Line]) -> Bool {
  not headings.is_empty()
    and headings.all(it => it.layout is none)
    and lines.all(line => line.effect is :skipped(_))
}

fn needs_split(lines: [Line]) -> Bool {
  lines.any(line => line.effect == :skipped(:disagrees(:unused_cells)))
}

fn needs_names(lines: [Line]) -> Bool {
  lines.any(line => line.effect is :skipped(:unknown_headline | :name_has_no_card))
}
