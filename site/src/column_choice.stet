// A choice of columns while it's being made.
import ./layout { Layout, are_different_columns }

pub table Role | label: Str {
  date         | "Date"
  headline     | "Headline"
  views        | "Views"
  clicks       | "Clicks"
}

pub data ColumnChoice {
  header: List<Text>,
  columns: Map<Role, Size> = Map(),
  splits: List<Size> = [],
}

pub fn ColumnChoice.of(layout: Layout) -> ColumnChoice {
  columns = Map.of(Role.all, role => (role, layout.main_columns()[Int(role)]))
  ColumnChoice { header: layout.header, columns, splits: layout.splits }
}

pub fn ColumnChoice.with_column(take self, role: Role, at: Size) -> ColumnChoice {
  @columns[role] = at
  @with_split(at, false)
}

pub fn ColumnChoice.with_split(take self, at: Size, is_splitting: Bool) -> ColumnChoice {
  @splits.retain(other => other != at)
  if is_splitting { @splits.push(at) }
  @splits.sort()
  self
}

// It's none until there are four different columns.
pub fn ColumnChoice.layout(self) -> Layout? {
  [date, headline, views, clicks] = Role.all.filter_map(role => @columns.get(role)) else return none
  if not are_different_columns([date, headline, views, clicks], @splits, @header.size) {
    return none
  }

  Layout { header: @header, date, headline, views, clicks, splits: @splits }
}
