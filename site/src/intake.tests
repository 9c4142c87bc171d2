import csv
import random
import time { Date }
import ./card { CardId, Words, tidy }
import ./fixtures { count, march, record, report_header, report_layout, small_board, usual_plan }
import ./names { Name }
import ./plan { Plan }
import ./reviewing { changes }
import ./saving { rows_to_save, save }
import ./sheet { read_rows }

fn lines_for(board: Board, text: Str) -> List<Line> {
  review(board, read_rows(text, [report_layout]), Calendar {
    today: march(9),
    is_month_first: true,
  })
}

fn effects(board: Board, text: Str) -> List<Effect> { lines_for(board, text).map(it => it.effect) }

fn entry(id: CardId, day: Int, views: Int, clicks: Int) -> Entry {
  Entry { id, date: march(day), count: count(views, clicks) }
}

test "a headline is found by its letter or its words" {
  name = each("B", "b", "Warm bread", "warm  BREAD")
  expect effects(small_board(), "today,{name},100,3") == [:adds(entry(2, 9, 100, 3))]
}

test "a day that's already there is left, replaced or cleared" {
  var board = small_board()
  record(edit board, 2, [(1, 100, 3), (2, 100, 3), (3, 100, 3)])
  lines = lines_for(board, "2026-03-01,B,100,3\n2026-03-02,B,150,4\n2026-03-03,B,0,0\ntoday,B,0,0")
  expect lines[1].effect == :replaces(entry(2, 2, 150, 4), count(100, 3))
  expect changes(lines) == [entry(2, 2, 150, 4), Entry { id: 2, date: march(3), count: none }]
}

test "each kind of bad row is skipped, with its reason" {
  (row, problem) = each(
    ("today,B,100", Problem.missing("clicks")),
    ("Total,B,100,3", Problem.not_a_date),
    ("2026-03-10,B,100,3", Problem.in_the_future),
    ("today,Cake,100,3", Problem.unknown_headline),
    ("today,Toast,100,3", Problem.not_running(4)),
    ("2026-02-28,B,100,3", Problem.before_first_day(march(1))),
    ("today,B,100,3%", Problem.not_a_count),
    ("today,B,1000000001,3", Problem.not_a_count),
    ("today,B,3,100", Problem.more_clicks_than_views),
    ("today,B,0,1", Problem.more_clicks_than_views),
  )
  expect effects(small_board(), row) == [:skipped(problem)]
}

test "a repeated row counts once, and rows that disagree don't count at all" {
  lines =
    lines_for(small_board(), "today,A,90,1\ntoday,A,90,1\ntoday,B,50,1\ntoday,Warm bread,60,2")
  expect changes(lines) == [entry(1, 9, 90, 1)]
  expect lines[each(2, 3)].effect == :skipped(:disagrees(:counts))
}

test "rows at different times add up, each once, in place of what the board had" {
  var board = small_board()
  record(edit board, 2, [(9, 5000, 50)])
  lines = lines_for(board, "today 9:00,B,300,12\ntoday 10:00,B,300,12\ntoday 09:00,B,300,12")
  expect changes(lines) == [entry(2, 9, 600, 24)] and rows_to_save(lines) == 2
  expect lines[0].effect == :replaces(entry(2, 9, 600, 24), count(5000, 50))
}

test "a part with no views adds nothing, and only a total of none clears the day" {
  var board = small_board()
  record(edit board, 2, [(8, 100, 3), (9, 100, 3)])
  text = "yesterday 9:00,B,0,0\nyesterday 10:00,B,0,0\ntoday 9:00,B,40,1\ntoday 10:00,B,0,0"
  expect changes(lines_for(board, text))
    == [Entry { id: 2, date: march(8), count: none }, entry(2, 9, 40, 1)]
}

test "a bad row takes its day's other parts with it, and no other day's" {
  bad = each("10:00,B,400,n/a", "10:00,B,400,", "10:00,warm bread,4,5", "25:00,B,400,4")
  found = effects(small_board(), "today 9:00,B,600,30\ntoday {bad}\ntoday,A,9,1\nyesterday,B,9,1")
  expect found[0] == :skipped(:other_part_skipped) and found[1] is :skipped(_)
  expect found[2..] == [:adds(entry(1, 9, 9, 1)), :adds(entry(2, 8, 9, 1))]
}

test "so does a part with a stray separator, which would leave the total short" {
  text = each(
    "today 9:00,B,600,30\ntoday 10:00,B,1,400,20",
    "{report_header}\ntoday,B,Mobile,600,30,5%\ntoday,B,Desktop,1,400,20,1%",
    "{report_header}\ntoday,B,Mobile,600,30,5%\ntoday,B,Tablet, large,400,20,5%",
  )
  expect effects(small_board(), text)
    == [:skipped(:other_part_skipped), :skipped(:unknown_headline)]
}

test "but other words that only begin like a card's take nothing with them" {
  other = each("today,Bread, or toast,9,1", "today 9:00,Bread, at last,9,1")
  var board = small_board()
  board.start(board.add_draft("Bread"), usual_plan)
  expect changes(lines_for(board, "today,Bread,100,3\n{other}")) == [entry(5, 9, 100, 3)]
}

test "a stray separator's row is for the longest headline that it begins with" {
  board = board_of("Warm bread", "Warm bread, at last")
  (stray, other) = each(("Warm bread", 2), ("warm bread, at last", 1))
  text = "today 9:00,{stray},1,400,56\ntoday 15:00,A,300,12\ntoday 15:00,B,300,12"
  expect changes(lines_for(board, text)) == [entry(other, 9, 300, 12)]
}

test "two rows that disagree about one part skip their whole day" {
  expect effects(small_board(), "today 9:00,B,600,30\ntoday 9:00,B,610,30\ntoday 10:00,B,400,20")
    == [:skipped(:disagrees(:counts)), :skipped(:disagrees(:counts)), :skipped(:other_part_skipped)]
}

test "equal counts are only one row if the unused cells agree too" {
  text = "Date,Headline,Views,Clicks,Device\ntoday,B,500,20,Mobile\ntoday,B,500,20,"
  expect changes(lines_for(small_board(), "{text} Mobile")) == [entry(2, 9, 500, 20)]
  expect effects(small_board(), "{text}{each("Desktop", "")}")[each(0, 1)]
    == :skipped(:disagrees(:unused_cells))
}

test "a day's parts aren't added to a plain row for it, which may be their total" {
  text = "today,B,1000,40\n{report_header}\ntoday,B,Mobile,600,30,\ntoday,B,Desktop,400,10,"
  expect effects(small_board(), text).all(effect => effect is :skipped(_))
}

test "a row with no time skips only its own card's day, and only beside another time than 00:00" {
  time = each("9:00", "12:00:01 AM", "0:00-08:00")
  text =
    "today,B,9,1\ntoday {time},B,9,1\ntoday {time},A,8,1\nyesterday,B,7,1\nyesterday 0:00,B,7,1"
  found = effects(small_board(), text)
  expect found[each(0, 1)] == :skipped(:total_beside_hours)
  expect found[2..]
    == [:adds(entry(1, 9, 8, 1)), :adds(entry(2, 8, 7, 1)), :unchanged(entry(2, 8, 7, 1))]
}

test "parts may add up to a billion views, and no more" {
  text = "today 9:00,B,999999999,1\ntoday 10:00,B,"
  expect changes(lines_for(small_board(), "{text}1,1")) == [entry(2, 9, 1_000_000_000, 2)]
  expect effects(small_board(), "{text}2,1")[each(0, 1)] == :skipped(:total_too_large)
}

test "an old wording's rows never reach the new one" {
  var board = small_board()
  _ = board.reword(2, "Warm Bread", march(8))
  expect effects(board, "today,Warm bread,100,3\ntoday,B,100,3\nyesterday,Warm Bread,100,3")
    == [:skipped(:not_running(2)), :skipped(:not_running(2)), :skipped(:before_edit(march(9)))]
  expect effects(board, "today,warm bread,100,3") == [:skipped(:several_headlines)]
}

test "a row from before an edit gives the first day that its card takes" {
  var board = small_board()
  _ = board.reword(3, "Rye", march(4))
  board.start(3, Plan { ..usual_plan, first_day: march(6) })
  expect effects(board, "2026-03-03,Rye,9,1\n2026-03-04,Rye,9,1")
    == [:skipped(:before_edit(march(6))), :skipped(:before_first_day(march(6)))]
}

test "an old wording's rows don't reach the new one once no card has the old words" {
  var board = small_board()
  id = each(1, 2)
  (old_words, new_words) = (copy board.cards[id].words, board.cards[id].words.upper_ascii())

  // A favorite with no counts yet is edited in place, and a challenger's old card can be deleted.
  edited = board.reword(id, Words(new_words), march(8))
  if edited != id { board.delete(id) }
  expect effects(board, "today,{old_words},900,90\ntoday,{new_words},90,9")
    == [:skipped(:not_quite_edited_words(edited)), :adds(entry(edited, 9, 90, 9))]
}

test "a headline that's all in quotes gets its own rows, and its edit without them doesn't" {
  var board = small_board()
  quoted = board.add_draft(`"Best loaf ever"`)
  board.start(quoted, usual_plan)
  row = "today\t\"Best loaf ever\"\t900\t90"
  before = effects(board, row)
  _ = board.reword(quoted, "Best loaf ever", march(9))
  expect (before, effects(board, row))
    == ([:adds(entry(quoted, 9, 900, 90))], [:skipped(:several_headlines)])
}

test "a headline of nothing but quotes isn't taken for an empty cell" {
  expect effects(board_of("Rye", `""`), "today\t\"\"\t900\t90") == [:adds(entry(2, 9, 900, 90))]
}

test "two running cards with the same words need their letters" {
  var board = small_board()
  board.start(board.add_draft("Warm bread"), usual_plan)
  expect effects(board, "today,Warm bread,100,3\ntoday,E,100,3")
    == [:skipped(:several_headlines), :adds(entry(5, 9, 100, 3))]
}

test "a typed row goes to its own card, even if another card's words are its letter" {
  var board = small_board()
  _ = board.reword(1, "B", march(9))
  row = Row { line: 1, date: "today", headline: "B", views: "100", clicks: "3", id: 2 }
  lines = review(board, [row], Calendar { today: march(9), is_month_first: true })
  expect changes(lines) == [entry(2, 9, 100, 3)]
}

test "a name is matched exactly, from its first day" {
  var board = small_board()
  board.give_name("Ad 2", 2, march(9))
  expect effects(board, "today, Ad 2 ,100,3") == [:adds(entry(2, 9, 100, 3))]
  expect effects(board, "{each("today,ad 2", "today,Ad  2", "yesterday,Ad 2")},100,3")
    == [:skipped(:unknown_headline)]
}

test "a card's words come before a name, and a name before a letter or other capitals" {
  var board = small_board()
  for name in ["A", "FRESH BREAD", "Rye"] { board.give_name(name, 2, march(9)) }
  board.add_draft("Rye")
  name = each("A", "FRESH BREAD")
  expect effects(board, "today,{name},100,3\nyesterday,{name},90,3\ntoday,Rye,9,1")
    == [:adds(entry(2, 9, 100, 3)), :adds(entry(1, 8, 90, 3)), :skipped(:not_running(5))]
}

test "the days of a removed name or a deleted card go to no earlier card, and to no letter" {
  var board = small_board()
  name = each("Ad", "A")
  board.give_name(Name(name), 1, march(1))
  board.give_name(Name(name), 2, march(9))
  if each(false, true) { board.delete(2) } else { board.remove_name(name, 2) }
  expect effects(board, "yesterday,{name},100,3\ntoday,{name},100,3")
    == [:adds(entry(1, 8, 100, 3)), :skipped(:name_has_no_card)]
}

test "a named row can't get round a trial's first day or an edit" {
  var board = small_board()
  board.give_name("Ad 1", 1, march(1))
  board.give_name("Ad 2", 2, Date.from_day_number(0))
  _ = board.reword(1, "Rye", march(8))
  expect effects(board, "yesterday,Ad 1,9,1\n2026-02-28,Ad 2,9,1")
    == [:skipped(:before_edit(march(9))), :skipped(:before_first_day(march(1)))]
  board.give_name("Ad 2", board.reword(2, "Spelt", march(8)), march(1))
  expect effects(board, "yesterday,Ad 2,9,1") == [:skipped(:before_edit(march(9)))]
}

test "two names for one card don't make two parts" {
  var board = small_board()
  for name in ["Ad 1", "Ad 3"] { board.give_name(name, 1, march(1)) }
  expect changes(lines_for(board, "today,Ad 1,9,1\ntoday,Ad 3,9,1")) == [entry(1, 9, 9, 1)]
  expect changes(lines_for(board, "today,Ad 1,9,1\ntoday,Ad 3,8,1")).is_empty()
}

// These headlines could be taken for a comment, a header or several cells. The last is a draft.
table Headline | words: Str {
  ranked       | "#1 bread in town"
  counted      | "# of loaves"
  heading      | "Clicks"
  listed       | "Flour, water; salt"
  quoted       | `The "real" loaf`
  waiting      | "#toast"
}

type FewViews = Int where 0 <= it <= 2
type DayNearToday = Int where 7 <= it <= 10
data Given { headline: Headline, day: DayNearToday, views: FewViews, clicks: FewViews }

fn Given.id(self) -> CardId { Int(@headline) + 1 }

// The trials began on the 8th, today is the 9th, and each running card has a count for the 8th.
fn awkward_board() -> Board {
  var board = Board()
  for headline in Headline.all { board.add_draft(Words(headline.words)) }
  board.set_places(4)
  board.keep(1)
  for id in 2..=5 { board.start(id, Plan { ..usual_plan, first_day: march(8) }) }
  for id in 1..=5 { board.record(id, march(8), count(2, 1)) }
  board
}

fn Given.is_sound(self) -> Bool {
  is_in_time = @day <= 9 and (@day >= 8 or @headline == :ranked)
  is_in_time and @headline != :waiting and @clicks <= @views
}

fn as_pasted(given: [Given], first_column: Int, separator: Str) -> Text {
  var table: List<List<Text>> = [["Headline", "Date", "Views", "Clicks"]]
  for it in given {
    table.push([it.headline.words, "{march(it.day)}", "{it.views}", "{it.clicks}"])
  }

  table.map(cells => (cells[first_column..] + cells[..first_column]).join(separator)).join("\n")
}

test "each pasted row is saved or skipped, and only a bad or disputed one is skipped" (
  given: List<Given>,
  first_column: u8,
  has_tabs: Bool,
) {
  var board = awkward_board(), expected = awkward_board()
  lines = lines_for(board, as_pasted(given, first_column % 4, if has_tabs { "\t" } else { "," }))
  expect lines.size == given.size
  for at, it in given {
    is_disputed = given.any(other => {
      is_same_day = other.headline == it.headline and other.day == it.day
      is_same_day and other != it
    })

    is_good = it.is_sound() and not is_disputed
    expect lines[at].row.line == at + 2 and (lines[at].effect is :skipped(_)) == not is_good
    if is_good {
      expected.record(it.id(), march(it.day), Count.from_numbers(it.views, it.clicks))
    }
  }

  save(edit board, lines)
  expect board == expected
  expect changes(lines).is_empty() == (board == awkward_board())
}

table HeadlinePiece | text: Str {
  word              | "rye"
  number            | "12"
  space             | " "
  quote             | `"`
  comma             | ","
  semicolon         | ";"
  bar               | "|"
}

data Drawn { pieces: List<HeadlinePiece>, is_in_quotes: Bool }

fn Drawn.words(self) -> Words? {
  inner = try tidy(@pieces.map(piece => piece.text).join(""))
  if @is_in_quotes { Words("\"{inner}\"") } else { inner }
}

table Mark   | text: Str {
  tabs       | "\t"
  commas     | ","
  semicolons | ";"
}

table Ending | text: Str {
  unix       | "\n"
  windows    | "\r\n"
  old_mac    | "\r"
}

type Header = absent | plain | with_empty_notes

// The ways in which spreadsheets, exports and people write their rows.
data Style { separator: Mark, ending: Ending, quotes_cells: Bool, header: Header }

// Only a spreadsheet's tabs can leave a cell's own quotes as they are.
fn Style.cell(self, text: Str) -> Text {
  needs_quotes = @quotes_cells or (@separator != :tabs and text.has('"'))
  if needs_quotes { "\"{text.replace(`"`, `""`)}\"" } else { text }
}

fn Style.text_of(self, rows: [List<Text>]) -> Text {
  var table = List<List<Text>>()
  if @header != :absent { table.push(["Date", "Headline", "Views", "Clicks"]) }
  table.extend(rows)
  if @header == :with_empty_notes {
    for at, edit cells in table {
      cells.push(if at == 0 { "Notes" } else { "" })
    }
  }

  table.map(cells => cells.map(cell => @cell(cell)).join(@separator.text)).join(@ending.text)
}

// The favorite and its challenger have these words.
fn board_of(favorite: Words, challenger: Words) -> Board {
  var board = Board()
  board.keep(board.add_draft(favorite))
  board.start(board.add_draft(challenger), usual_plan)
  board
}

test "any headline's row reaches its own card, unless only quotes tell it from another" (
  drawn: (Drawn, Drawn),
  style: Style,
) {
  (some(first), some(second)) = (drawn.0.words(), drawn.1.words()) else return
  text = style.text_of([["today", first, "900", "90"], ["yesterday", second, "800", "80"]])
  found = effects(board_of(first, second), text)

  // A quote that opens one headline and another that ends the next make a properly quoted cell.
  together = csv.rows("{style.cell(first)}\n{style.cell(second)}", '\t') catch _ { [] }
  if together.size == 1 {
    expect found == [:skipped(:unknown_headline)]
    return
  }

  expect found.size == 2
  are_alike = tidy(first.replace(`"`, "")) == tidy(second.replace(`"`, ""))
  for at, own in [entry(1, 9, 900, 90), entry(2, 8, 800, 80)] {
    expect found[at] == :adds(own) or (are_alike and found[at] == :skipped(:several_headlines))
  }
}

test "a part with a stray separator leaves no day short, whatever its headline, name or hour" (
  drawn: Drawn,
  style: Style,
  is_name: Bool,
) {
  words = drawn.words() else return
  var board = board_of("Fresh bread", if is_name { "Warm bread" } else { words })
  if is_name { board.give_name(words, 2, march(1)) }
  hour = each("0:00", "9:00")
  text =
    style.text_of([["today {hour}", words, "VIEWS", "56"], ["today 15:00", words, "300", "12"]])
  found = effects(board, text.replace(style.cell("VIEWS"), "1{style.separator.text}400"))
  expect not found.is_empty() and found.all(effect => effect is :skipped(_))
}

table Notation | thousands: Str | point: Str {
  english      | ","            | "."
  german       | "."            | ","
  french       | " "            | ","
  swiss        | "'"            | "."
}

type Thousands = Int where 1 <= it <= 999
type Units = Int where 0 <= it <= 999
type Decimals = Int where 0 <= it <= 4

test "a row of thousands is saved with its own numbers, or not at all" (
  number: (Thousands, Units, Decimals),
  notation: Notation,
  style: Style,
) {
  (thousands, units, decimals) = number
  fraction = if decimals == 0 { "" } else { "{notation.point}{"0".repeat(decimals)}" }
  views = "{thousands}{notation.thousands}{units.zero_pad(3)}{fraction}"
  found = effects(small_board(), style.text_of([["today", "Warm bread", views, "3"]]))
  is_cut_in_two = views.contains(style.separator.text) and not style.quotes_cells
  if decimals == 0 and not is_cut_in_two {
    expect found == [:adds(entry(2, 9, thousands * 1000 + units, 3))]
  } else {
    expect found.size == 1 and found[0] is :skipped(_)
  }
}

type Device = mobile | desktop
type FewClicks = Int where 0 <= it <= 1
type Letter = a | b

table Stamp | text: Str | hour: Int {
  no_time   | ""        | 0
  midnight  | " 00:00"  | 0
  later     | " 1:00"   | 1
}

data Reported {
  letter: Letter,
  is_today: Bool,
  stamp: Stamp,
  device: Device,
  views: FewViews,
  clicks: FewClicks,
  has_note: Bool,
}

fn Reported.day(self) -> (CardId, Int) {
  (Int(@letter) + 1, if @is_today { 9 } else { 8 })
}

fn report_of(rows: [Reported]) -> Text {
  lines = rows.map(it => {
    time = it.stamp.text
    note = if it.has_note { "4%" } else { "" }
    "{march(it.day().1)}{time},{it.letter.name},{it.device.name},{it.views},{it.clicks},{note}"
  })

  "{report_header}\n{lines.join("\n")}"
}

// A slow model of adding up a day's parts. It gives its views and clicks, or none if it's skipped.
fn total_of(rows: [Reported], day: (CardId, Int)) -> (Int, Int)? {
  own = rows.filter(it => it.day() == day)
  if own.any(it => it.clicks > it.views) { return none }
  if own.any(it => it.stamp == :no_time) and own.any(it => it.stamp == :later) { return none }
  var views = 0, clicks = 0
  for hour in 0..=1 {
    for device in Device.all {
      alike = own.filter(it => it.stamp.hour == hour and it.device == device)
      first = alike.first() else continue
      if alike.any(it => Reported { ..it, stamp: first.stamp } != first) { return none }
      (views, clicks) = (views + first.views, clicks + first.clicks)
    }
  }

  (views, clicks)
}

test "a report's days are saved as the sums of their parts, in any order and however often" (
  rows: List<Reported>,
  seed: u8,
) {
  var board = awkward_board(), expected = awkward_board()
  lines = lines_for(board, report_of(rows))
  for at, it in rows {
    total = total_of(rows, it.day())
    expect (lines[at].effect is :skipped(_)) == (total is none)
    if total is some((views, clicks)) {
      expected.record(it.day().0, march(it.day().1), Count.from_numbers(views, clicks))
    }
  }

  save(edit board, lines)
  expect board == expected

  var again = rows + rows[..rows.size / 2], rng = random.new(seed)
  rng.shuffle(edit again)
  expect changes(lines_for(board, report_of(again))).is_empty()
  var fresh = awkward_board()
  save(edit fresh, lines_for(awkward_board(), report_of(again)))
  expect fresh == expected
}

table Number | value: Int {
  two        | 2
  twelve     | 12
  thirteen   | 13
  thirty     | 30
}

type DateForm = slashes | dashes | short_year | with_time | dots | month_name | year_first

// A date in 2025. The first four forms don't say which of its numbers is the month.
data Dated { first: Number, second: Number, form: DateForm }

fn Dated.is_ambiguous(self) -> Bool { Int(@form) < 4 }

fn Dated.text(self) -> Text {
  (first, second) = (@first.value, @second.value)
  match @form {
    :slashes => "{first}/{second}/2025"
    :dashes => "{first.zero_pad(2)}-{second.zero_pad(2)}-2025"
    :short_year => "{first}/{second}/25"
    :with_time => "Mon. {first}/{second}/2025 12:00 a.m."
    :dots => "{first}.{second}.2025"
    :month_name => "{first}-{time.month_names.get(second - 1) else "Never"}-2025"
    :year_first => "2025/{second}/{first}"
  }
}

fn Dated.meant(self, is_month_first: Bool) -> Date? {
  if is_month_first and @is_ambiguous() { return Date.of(2025, @first.value, @second.value) }
  Date.of(2025, @second.value, @first.value)
}

test "dates are read in the reader's order, unless one in the paste only fits the other" (
  dates: List<Dated>,
  is_month_first: Bool,
) {
  rows = read_rows(dates.map(it => "{it.text()},A,100,3").join("\n"))
  lines = review(small_board(), rows, Calendar { today: march(9), is_month_first })
  is_in_doubt =
    dates.any(it => it.meant(is_month_first) is none and it.meant(not is_month_first) is not none)
  for at, it in dates {
    expected = if is_in_doubt and it.is_ambiguous() { none } else { it.meant(is_month_first) }
    expect lines[at].effect.entry()?.date == expected
  }
}
