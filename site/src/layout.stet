// Which column has what, under a report's header.
import json { Json }
import unicode

pub data Layout {
  header: List<Text>,
  date: Size,
  headline: Size,
  views: Size,
  clicks: Size,
  // Rows for one card and day that differ in these columns are parts of that day.
  splits: List<Size> = [],
} where are_different_columns([date, headline, views, clicks], splits, header.size)

pub Layout is Json

pub fn are_different_columns(main: [Size], splits: [Size], width: Int) -> Bool {
  main.all(at => at < width and main.count(it => it == at) == 1)
    and splits.all(at => at < width and not main.has(at))
}

// For rows that have no header.
pub const plain_layout = Layout {
  header: ["Date", "Headline", "Views", "Clicks"],
  date: 0,
  headline: 1,
  views: 2,
  clicks: 3,
}

pub fn Layout.main_columns(self) -> [Size; 4] { [@date, @headline, @views, @clicks] }

pub fn trimmed(cells: [Text]) -> List<Text> { cells.map(cell => "{cell.trim()}") }

// It's none unless the cells are a header. What the person chose comes before what it looks like.
pub fn layout_for(cells: [Text], chosen: [Layout]) -> Layout? {
  header = trimmed(cells)
  chosen.first_where(it => it.header == header) else layout_named_by(cells)
}

// A choice replaces any earlier one for its header, and leaves the others.
pub fn with_choice(chosen: [Layout], layout: Layout) -> List<Layout> {
  claim every it: Layout {
    result.has(it) == if it.header == layout.header { it == layout } else { chosen.has(it) }
  }

  chosen.filter(it => it.header != layout.header) + [layout]
}

fn layout_named_by(cells: [Text]) -> Layout? {
  // A row has a number for its clicks, and a header has that column's name.
  claim if result is not none {
    cells.any(cell => unicode.lower(cell.trim()) is "clicks" | "link clicks")
  }

  names = cells.map(cell => unicode.lower(cell.trim()))
  Layout {
    date: try names.find_where(it => it is "date" | "day"),
    headline: try names.find_where(it => it is "headline" | "title" | "variant" | "variation"),
    views: try names.find_where(it => it is "views" | "impressions" | "pageviews" | "page views"),
    clicks: try names.find_where(it => it is "clicks" | "link clicks"),
    header: trimmed(cells),
  }
}
