// Pastes that are easy to misread. Today is Mar 1, 2027.
import test_tabs { BrowserTab, css }
import ./browsing {
  counts_of, on_card, open_trial, preview_results, preview_rows, save_paste, save_rows, saved_text,
  skip_reasons, verdict,
}

with test_tabs

// Pastes the rows onto the board, in place of any earlier paste, and gives the preview's results.
fn try_pasting(tab: BrowserTab, rows: Str) -> List<Text> {
  if tab.count(css("dialog")) > 0 { tab.click("Cancel") }
  tab.paste("Add counts", rows)
  preview_results(tab)
}

// The verdict on 1,000 views and 40 clicks each.
const tied = "Retire | 0% | 95% range: −35% to +54%"

fn open_november_tie(language: Str) -> BrowserTab {
  tab = open_trial(views: 1000, days: 1, since: "2026-11-01", language: language)
  save_rows(tab, "2026-11-12,A,1000,40\n2026-11-12,B,1000,40")
  tab
}

const eleven_twelve = "11/12/2026,A,1000,40\n11/12/2026,B,1000,80"

fn other_order(date: Str) -> Text {
  "{date} is only a date if its day and month are swapped, so their order in this paste isn't known. Write dates like 2027-03-01."
}

test "a browser whose language puts the day first reads 11/12/2026 as December 11" {
  tab = open_november_tie(each("fr-FR", "es-ES", "pt-BR", "de-DE", "en-GB"))
  expect try_pasting(tab, "{eleven_twelve}\n13/12/2026,A,1000,40") == ["New", "New", "New"]
  save_paste(tab)
  expect counts_of(tab, 1) == "11-12 1000/40, 12-11 1000/40, 12-13 1000/40"
  expect counts_of(tab, 2) == "11-12 1000/40, 12-11 1000/80"
  expect verdict(tab, "B") == tied
}

test "the order is the browser's own in any language, even one that puts the year first" {
  (language, day) = each(
    ("it-IT", "02-01"),
    ("nl", "02-01"),
    ("es-MX", "02-01"),
    ("ar-EG", "02-01"),
    ("fr-CA", "02-01"),
    ("sv-SE", "02-01"),
    ("en-ZA", "02-01"),
    ("en-CA", "01-02"),
    ("es-PA", "01-02"),
    ("ja", "01-02"),
  )
  tab = open_trial(language: language)
  save_rows(tab, "01-02-2027,A,500,20")
  expect counts_of(tab, 1) == "{day} 500/20"
}

test "an American browser reads it as November 12, unless 13/12/2026 is beside it" {
  tab = open_november_tie("en-US")
  expect try_pasting(tab, "{eleven_twelve}\n13/12/2026,A,1000,40")
    == List.filled(3, other_order("13/12/2026"))
  expect tab.is_disabled("Save 0 rows") and tab.count(css("details")) == 0
  expect try_pasting(tab, eleven_twelve) == ["Already there", "Replaces 1,000 views and 40 clicks"]
  save_paste(tab)
  expect counts_of(tab, 2) == "11-12 1000/80"
}

test "a name doesn't start from a date whose order is in doubt" {
  tab = open_trial()
  tab.paste("Add counts", "01/02/2027,Ad 1,9,1\n13/02/2027,Ad 2,9,1\n2027-02-24,Ad 1,9,1")
  expect tab.value("First day for Ad 1") == "2027-02-24"
}

test "a date in the other order skips those like it, and one in neither skips only itself" {
  tab = open_trial(days: 1, language: "fr-FR")
  rest = "03/02/2027,A,600,24\n2027-02-23,A,700,28"
  expect try_pasting(tab, "02/24/2027,A,500,20\n{rest}")
    == [other_order("02/24/2027"), other_order("02/24/2027"), "New"]
  expect try_pasting(tab, "31/31/2027,A,500,20\n{rest}")
    == ["That isn't a date. Try one like 2027-03-01.", "New", "New"]
  expect try_pasting(tab, "03/02/2027,A,600,24") == ["New"]
  save_paste(tab)
  expect counts_of(tab, 1) == "02-03 600/24"
}

test "a row that's skipped for its date's order has no day, so that day is saved without it" {
  tab = open_trial(days: 1)
  tab.paste(
    "Add counts",
    """
      24/02/2027 09:00,A,600,24
      2027-02-24 15:00,A,400,16
      25.02.2027,A,900,36
      02/26/2027,A,800,32
      """,
  )
  expect preview_rows(tab) == [
    "1|A|24/02/2027 09:00|600|24|{other_order("24/02/2027 09:00")}",
    "4|A|02/26/2027|800|32|{other_order("24/02/2027 09:00")}",
    "2|A · Fresh bread|Feb 24, 2027|400|16|New",
    "3|A · Fresh bread|Feb 25, 2027|900|36|New",
  ]
}

test "a padded comment, bars, a quoted line break and two kinds of thousands are read together" {
  tab = open_trial(days: 1)
  tab.paste(
    "Add counts",
    """
      # Export|||
      2027-02-24|"Warm
      bread"|1,000|50
      2027-02-24|a|1.000|40
      """,
  )
  expect preview_rows(tab)
    == ["2|B · Warm bread|Feb 24, 2027|1,000|50|New", "4|A · Fresh bread|Feb 24, 2027|1,000|40|New"]
  save_paste(tab)
  expect verdict(tab, "B") == "Continue | +25% | 95% range: −17% to +88%"
}

test "a line break in a quoted cell leaves its row's counts in their own columns" {
  tab = open_trial(views: 500, days: 1)
  report = """
    Day|Headline|Campaign|Reach|Impressions|Clicks (all)|Link clicks|Body|Link
    2027-02-24|A|"Spring, UK"|800|1000|90|40|Baked at six.|/a
    2027-02-24|B|"Spring, UK"|800|1000|90|40|"Baked at six.
    Order now."|/b
    """
  expect try_pasting(tab, report.replace("|", each(",", "\t", ";", "|", ", "))) == ["New", "New"]
  save_paste(tab)
  expect counts_of(tab, each(1, 2)) == "02-24 1000/40" and verdict(tab, "B") == tied
}

test "a quoted cell's lines aren't rows, however much they look like them" {
  tab = open_trial(days: 1)
  report = """
    Day,Headline,Body,Impressions,Link clicks
    2027-02-24,A,"Baked at six.

    2027-02-23,B,x,900,90",1000,40
    2027-02-24,B,Warm.,1000,50
    """
  expect try_pasting(tab, report) == ["New", "New"]
  expect preview_rows(tab).map(row => "{row.cut('|').0}") == ["2", "5"]
  save_paste(tab)
  expect (counts_of(tab, 1), counts_of(tab, 2)) == ("02-24 1000/40", "02-24 1000/50")
}

test "a quote that isn't properly closed spoils only its own line" {
  tab = open_trial(days: 1)
  rows = """
    2027-02-24,"Fresh bread,1000,40
    2027-02-24,"Warm bread",1000,50
    2027-02-25,A,900,30
    """
  expect try_pasting(tab, rows) == ["No card has this letter or these words.", "New", "New"]
  save_paste(tab)
  expect (counts_of(tab, 1), counts_of(tab, 2)) == ("02-25 900/30", "02-24 1000/50")
}

const daily = "2027-02-24,A,1000,40\n2027-02-24,B,1000,56"

const hourly = """
  2027-02-24 09:00,A,600,24
  2027-02-24 15:00,A,400,16
  2027-02-24 09:00,B,600,34
  2027-02-24 15:00,B,400,22
  """

const total_beside_hours = "This day has a row with no time, which may be the total of its rows with times. Paste one kind or the other."

test "a day's total and its own hours are skipped together" {
  tab = open_trial(days: 1)
  expect try_pasting(tab, "{daily}\n{hourly}") == List.filled(6, "{total_beside_hours}")
  expect tab.is_disabled("Save 0 rows")
}

test "either is saved without the other" {
  tab = open_trial(days: 1)
  save_rows(tab, each(daily, hourly))
  expect (counts_of(tab, 1), counts_of(tab, 2)) == ("02-24 1000/40", "02-24 1000/56")
  expect on_card(tab, "B", ".advice") == "Continue"
}

test "a row that says 00:00 is an hour like any other" {
  tab = open_trial(days: 1)
  save_rows(tab, "2027-02-24 00:00,A,600,24\n2027-02-24 09:00,A,400,16")
  expect counts_of(tab, 1) == "02-24 1000/40"
}

test "a week isn't a day, and a two-digit year needs the same mark between all three parts" {
  tab = open_trial(days: 1)
  weeks = ["Feb 14-20", "Feb 21-27", "2/21-27"]
  days = ["24-Feb-27", "2/23/27", "22 Feb 27", `"Feb 21, 2027"`]
  expect try_pasting(tab, weeks.map(it => "{it},A,7000,280").join("\n"))
    == List.filled(3, "That isn't a date. Try one like 2027-03-01.")
  expect try_pasting(tab, days.map(it => "{it},A,1000,40").join("\n")) == List.filled(4, "New")
  expect preview_rows(tab).map(row => "{row.split('|').list()[2]}")
    == [24, 23, 22, 21].map(day => "Feb {day}, 2027")
}

const too_old = "The board takes no counts from before 2000."

test "counts from before 2000 are refused, whether they're pasted or typed" {
  tab = open_trial(days: 1)
  expect try_pasting(tab, "0027-02-24,A,9,1\n12/31/1999,A,9,1\n2000-01-01,A,9,1")
    == [too_old, too_old, "New"]
  tab.click("Type one day")

  // The field itself gives no date for a year under 1000.
  (day, reason) = each(("1999-12-31", too_old), ("0027-02-24", "There's nothing for its date."))
  tab.type("Day", day)
  tab.type("Views of A", "9")
  tab.type("Clicks on A", "1")
  expect tab.texts(css(".effect.danger")) == [reason]
  expect tab.is_disabled(css("dialog form:has(.day) .primary"))
}

test "a board that already has such counts still opens, and takes others" {
  tab = open_trial(days: 1)
  save_rows(tab, "2027-02-24,A,1000,40")
  earlier = (saved_text(tab) else "").replace("2027-02-24", "0027-02-24")
  tab.store(:unsent, "workspace", earlier)
  tab.reload()
  save_rows(tab, "2027-02-25,A,1000,60")
  expect on_card(tab, "A", ".record") == "5.00% clicked, over all 2 days that it has run."
}

const unknown = "No card has this letter or these words."
const other_part = "Another part of this day is skipped, so its total isn't known."

test "a day that's skipped for several reasons gives each row the one that comes first" {
  tab = open_trial(days: 1)
  rows = """
    2027-02-24,A,1000,40
    2027-02-24 09:00,A,600,24
    2027-02-24 15:00,A,400,n/a
    2027-02-24 09:00,B,600,30
    2027-02-24 09:00,B,610,30
    2027-02-24 15:00,B,400,n/a
    2027-02-25,B,900,36
    """
  not_a_count = "Views and clicks are whole numbers, up to a billion."
  expect try_pasting(tab, rows) == [
    total_beside_hours,
    total_beside_hours,
    not_a_count,
    other_part,
    other_part,
    not_a_count,
    "New",
  ]
  expect preview_rows(tab).map(row => "{row.cut('|').0}").join(" ") == "1 2 3 4 5 6 7"
}

fn open_with_comma() -> BrowserTab {
  tab = open_trial(days: 1, challenger: "Warm bread, at last")
  save_rows(tab, "2027-02-24,B,1700,68")
  tab
}

test "an hour with an unquoted 1,400 skips its day, though its headline has a comma" {
  tab = open_with_comma()
  rows = """
    2027-02-24 {each("09:00", "00:00")},Warm bread, at last,1,400,56
    2027-02-24 15:00,Warm bread, at last,300,12
    """
  expect try_pasting(tab, rows) == [unknown, other_part] and tab.is_disabled("Save 0 rows")
  expect try_pasting(tab, rows.replace("1,400", "1400")) == ["Already there · total of 2 parts"]
}

test "so does a device's row" {
  tab = open_with_comma()
  rows = """
    Date,Headline,Device,Views,Clicks
    2027-02-24,Warm bread, at last,Mobile,1,400,56
    2027-02-24,Warm bread, at last,Desktop,300,12
    """
  tab.paste("Add counts", rows)
  tab.click("Columns")
  tab.click("Device")
  expect skip_reasons(tab) == [unknown, other_part]
  save_paste(tab)
  expect counts_of(tab, 2) == "02-24 1700/68"
  expect try_pasting(tab, rows.replace("1,400", "1400")) == ["Already there · total of 2 parts"]
}

test "a huge lift has commas, and a favorite's one day is called that" {
  tab = open_trial(days: 1)
  save_rows(tab, "2027-02-24,A,1000,0\n2027-02-24,B,1000,1000")
  expect on_card(tab, "B", ".estimate") == "+100,000%"
  expect on_card(tab, "B", ".range") == "95% range: +14,000% to +710,517%"
  expect on_card(tab, "A", ".record") == "0.00% clicked, on the one day that it has run."
}
