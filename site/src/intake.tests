import csv
import random
import ./card { CardId, Words, tidy }
import ./fixtures { count, march, record, report_header, small_board, usual_plan }
import ./plan { Plan }
import ./reviewing { board_of, changes, effects, lines_for, march_entry }
import ./saving { save }

test "a day that's already there is left, replaced or cleared" {
  var board = small_board()
  record(edit board, 2, [(1, 100, 3), (2, 100, 3), (3, 100, 3)])
  lines = lines_for(board, "2026-03-01,B,100,3\n2026-03-02,B,150,4\n2026-03-03,B,0,0\ntoday,B,0,0")
  expect lines[1].effect == :replaces(march_entry(2, 2, 150, 4), count(100, 3))
  expect changes(lines) == [march_entry(2, 2, 150, 4), Entry { id: 2, date: march(3), count: none }]
}

// These headlines could be taken for a comment, a header or several cells. The last is a draft.
table Headline | words: Str {
  ranked       | "#1 bread in town"
  counted      | "# of loaves"
  heading      | "Clicks"
  listed       | "Flour, water; salt"
  quoted       | `The "real" loaf`
  waiting      | "#toast"
}

type FewViews = Int where 0 <= it <= 2
type DayNearToday = Int where 7 <= it <= 10
data Given { headline: Headline, day: DayNearToday, views: FewViews, clicks: FewViews }

fn Given.id(self) -> CardId { Int(@headline) + 1 }

// The trials began on the 8th, today is the 9th, and each running card has a count for the 8th.
fn awkward_board() -> Board {
  var board = Board()
  for headline in Headline.all { board.add_draft(Words(headline.words)) }
  board.set_places(4)
  board.keep(1)
  for id in 2..=5 { board.start(id, Plan { ..usual_plan, first_day: march(8) }) }
  for id in 1..=5 { board.record(id, march(8), count(2, 1)) }
  board
}

fn Given.is_sound(self) -> Bool {
  is_in_time = @day <= 9 and (@day >= 8 or @headline == :ranked)
  is_in_time and @headline != :waiting and @clicks <= @views
}

fn as_pasted(given: [Given], first_column: Int, separator: Str) -> Text {
  var table: List<List<Text>> = [["Headline", "Date", "Views", "Clicks"]]
  for it in given {
    table.push([it.headline.words, "{march(it.day)}", "{it.views}", "{it.clicks}"])
  }

  table.map(cells => (cells[first_column..] + cells[..first_column]).join(separator)).join("\n")
}

test "each pasted row is saved or skipped, and only a bad or disputed one is skipped" (
  given: List<Given>,
  first_column: u8,
  has_tabs: Bool,
) {
  var board = awkward_board(), expected = awkward_board()
  lines = lines_for(board, as_pasted(given, first_column % 4, if has_tabs { "\t" } else { "," }))
  expect lines.size == given.size
  for at, it in given {
    is_disputed = given.any(other => {
      is_same_day = other.headline == it.headline and other.day == it.day
      is_same_day and other != it
    })

    is_good = it.is_sound() and not is_disputed
    expect lines[at].row.line == at + 2 and (lines[at].effect is :skipped(_)) == not is_good
    if is_good {
      expected.record(it.id(), march(it.day), Count.from_numbers(it.views, it.clicks))
    }
  }

  save(edit board, lines)
  expect board == expected
  expect changes(lines).is_empty() == (board == awkward_board())
}

table HeadlinePiece | text: Str {
  word              | "rye"
  number            | "12"
  space             | " "
  quote             | `"`
  comma             | ","
  semicolon         | ";"
  bar               | "|"
}

data Drawn { pieces: List<HeadlinePiece>, is_in_quotes: Bool }

fn Drawn.words(self) -> Words? {
  inner = try tidy(@pieces.map(piece => piece.text).join(""))
  if @is_in_quotes { Words("\"{inner}\"") } else { inner }
}

table Mark   | text: Str {
  tabs       | "\t"
  commas     | ","
  semicolons | ";"
}

table Ending | text: Str {
  unix       | "\n"
  windows    | "\r\n"
  old_mac    | "\r"
}

type Header = absent | plain | with_empty_notes

// The ways in which spreadsheets, exports and people write their rows.
data Style { separator: Mark, ending: Ending, quotes_cells: Bool, header: Header }

// Only a spreadsheet's tabs can leave a cell's own quotes as they are.
fn Style.cell(self, text: Str) -> Text {
  needs_quotes = @quotes_cells or (@separator != :tabs and text.has('"'))
  if needs_quotes { "\"{text.replace(`"`, `""`)}\"" } else { text }
}

fn Style.text_of(self, rows: [List<Text>]) -> Text {
  var table = List<List<Text>>()
  if @header != :absent { table.push(["Date", "Headline", "Views", "Clicks"]) }
  table.extend(rows)
  if @header == :with_empty_notes {
    for at, edit cells in table {
      cells.push(if at == 0 { "Notes" } else { "" })
    }
  }

  table.map(cells => cells.map(cell => @cell(cell)).join(@separator.text)).join(@ending.text)
}

test "any headline's row reaches its own card, unless only quotes tell it from another" (
  drawn: (Drawn, Drawn),
  style: Style,
) {
  (some(first), some(second)) = (drawn.0.words(), drawn.1.words()) else return
  text = style.text_of([["today", first, "900", "90"], ["yesterday", second, "800", "80"]])
  found = effects(board_of(first, second), text)

  // A quote that opens one headline and another that ends the next make a properly quoted cell.
  together = csv.rows("{style.cell(first)}\n{style.cell(second)}", '\t') catch _ { [] }
  if together.size == 1 {
    expect found == [:skipped(:unknown_headline)]
    return
  }

  expect found.size == 2
  are_alike = tidy(first.replace(`"`, "")) == tidy(second.replace(`"`, ""))
  for at, own in [march_entry(1, 9, 900, 90), march_entry(2, 8, 800, 80)] {
    expect found[at] == :adds(own) or (are_alike and found[at] == :skipped(:several_headlines))
  }
}

test "a part with a stray separator leaves no day short, whatever its headline, name or hour" (
  drawn: Drawn,
  style: Style,
  is_name: Bool,
) {
  words = drawn.words() else return
  var board = board_of("Fresh bread", if is_name { "Warm bread" } else { words })
  if is_name { board.give_name(words, 2, march(1)) }
  hour = each("0:00", "9:00")
  text =
    style.text_of([["today {hour}", words, "VIEWS", "56"], ["today 15:00", words, "300", "12"]])
  found = effects(board, text.replace(style.cell("VIEWS"), "1{style.separator.text}400"))
  expect not found.is_empty() and found.all(effect => effect is :skipped(_))
}

table Notation | thousands: Str | point: Str {
  english      | ","            | "."
  german       | "."            | ","
  french       | " "            | ","
  swiss        | "'"            | "."
}

type Thousands = Int where 1 <= it <= 999
type Units = Int where 0 <= it <= 999
type Decimals = Int where 0 <= it <= 4

test "a row of thousands is saved with its own numbers, or not at all" (
  number: (Thousands, Units, Decimals),
  notation: Notation,
  style: Style,
) {
  (thousands, units, decimals) = number
  fraction = if decimals == 0 { "" } else { "{notation.point}{"0".repeat(decimals)}" }
  views = "{thousands}{notation.thousands}{units.zero_pad(3)}{fraction}"
  found = effects(small_board(), style.text_of([["today", "Warm bread", views, "3"]]))
  is_cut_in_two = views.contains(style.separator.text) and not style.quotes_cells
  if decimals == 0 and not is_cut_in_two {
    expect found == [:adds(march_entry(2, 9, thousands * 1000 + units, 3))]
  } else {
    expect found.size == 1 and found[0] is :skipped(_)
  }
}

type Device = mobile | desktop
type FewClicks = Int where 0 <= it <= 1
type Letter = a | b

table Stamp | text: Str | hour: Int {
  no_time   | ""        | 0
  midnight  | " 00:00"  | 0
  later     | " 1:00"   | 1
}

data Reported {
  letter: Letter,
  is_today: Bool,
  stamp: Stamp,
  device: Device,
  views: FewViews,
  clicks: FewClicks,
  has_note: Bool,
}

fn Reported.day(self) -> (CardId, Int) {
  (Int(@letter) + 1, if @is_today { 9 } else { 8 })
}

fn report_of(rows: [Reported]) -> Text {
  lines = rows.map(it => {
    time = it.stamp.text
    note = if it.has_note { "4%" } else { "" }
    "{march(it.day().1)}{time},{it.letter.name},{it.device.name},{it.views},{it.clicks},{note}"
  })

  "{report_header}\n{lines.join("\n")}"
}

// A slow model of adding up a day's parts. It gives its views and clicks, or none if it's skipped.
fn total_of(rows: [Reported], day: (CardId, Int)) -> (Int, Int)? {
  own = rows.filter(it => it.day() == day)
  if own.any(it => it.clicks > it.views) { return none }
  if own.any(it => it.stamp == :no_time) and own.any(it => it.stamp == :later) { return none }
  var views = 0, clicks = 0
  for hour in 0..=1 {
    for device in Device.all {
      alike = own.filter(it => it.stamp.hour == hour and it.device == device)
      first = alike.first() else continue
      if alike.any(it => Reported { ..it, stamp: first.stamp } != first) { return none }
      (views, clicks) = (views + first.views, clicks + first.clicks)
    }
  }

  (views, clicks)
}

test "a report's days are saved as the sums of their parts, in any order and however often" (
  rows: List<Reported>,
  seed: u8,
) {
  var board = awkward_board(), expected = awkward_board()
  lines = lines_for(board, report_of(rows))
  for at, it in rows {
    total = total_of(rows, it.day())
    expect (lines[at].effect is :skipped(_)) == (total is none)
    if total is some((views, clicks)) {
      expected.record(it.day().0, march(it.day().1), Count.from_numbers(views, clicks))
    }
  }

  save(edit board, lines)
  expect board == expected

  var again = rows + rows[..rows.size / 2], rng = random.new(seed)
  rng.shuffle(edit again)
  expect changes(lines_for(board, report_of(again))).is_empty()
  var fresh = awkward_board()
  save(edit fresh, lines_for(awkward_board(), report_of(again)))
  expect fresh == expected
}
