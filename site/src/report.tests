// An ad tool's report, from paste to verdict. Today is Mar 1, 2027.
import test_tabs { BrowserTab, css, open_tab, wait }
import ./browsing {
  add_draft, choose, choose_report_columns, counts_of, edit_words, from_board_menu, on_card,
  open_trial, paste_report, preview_rows, save_paste, saved_workspace, skip_reasons, verdict,
}

with test_tabs

const report = """
  2027-02-20,Ad 1,Mobile,500,20,4%
  2027-02-20,Ad 1,Desktop,500,20,4%
  2027-02-20,Ad 2,Mobile,700,45,6.4%
  2027-02-20,Ad 2,Desktop,300,15,5%
  2027-02-21,Ad 1,Mobile,600,30,5%
  2027-02-21,Ad 1,Desktop,400,10,2.5%
  2027-02-21,Ad 2,Mobile,1000,60,6%
  2027-02-21,Ad 2,Desktop,0,0,0%
  """

const totals = "Total,,,4000,200,5%"

// Each skipped row's line and reason, but for the title's.
fn skipped_lines(tab: BrowserTab) -> List<Text> {
  reasons = skip_reasons(tab)
  lines = preview_rows(tab).map(row => "{row.cut('|').0}")
  List.filled_by(reasons.size, at => "{lines[at]}: {reasons[at]}")[1..].list()
}

fn open_before_report() -> BrowserTab {
  open_trial(favorite: "Bread at six", challenger: "Warm by seven")
}

fn explain_all_but_the_split(tab: BrowserTab) {
  paste_report(tab, "{report}\n{totals}")
  choose_report_columns(tab)
  tab.type("Card for Ad 1", "A · Bread at six")
  tab.type("Card for Ad 2", "B · Warm by seven")
}

fn open_with_report_saved() -> BrowserTab {
  tab = open_before_report()
  explain_all_but_the_split(tab)
  tab.click("Device")
  save_paste(tab)
  tab
}

test "a report is explained once, and saved as one step" {
  tab = open_before_report()
  before = saved_workspace(tab)
  explain_all_but_the_split(tab)
  expect ["Ad 1", "Ad 2"].all(name => tab.value("First day for {name}") == "2027-02-20")
  expect tab.is_visible("10 rows will be skipped.")
  expect skipped_lines(tab).count(reason => reason.contains("splitting")) == 8
  tab.click("Device")
  expect preview_rows(tab) == [
    "1||Ad performance|||There's nothing for its headline.",
    "11||Total|4000|200|There's nothing for its headline.",
    "3, 4|A · Bread at six|Feb 20, 2027|1,000|40|New · total of 2 parts",
    "5, 6|B · Warm by seven|Feb 20, 2027|1,000|60|New · total of 2 parts",
    "7, 8|A · Bread at six|Feb 21, 2027|1,000|40|New · total of 2 parts",
    "9, 10|B · Warm by seven|Feb 21, 2027|1,000|60|New · total of 2 parts",
  ]
  expect saved_workspace(tab) == before
  tab.click("Save 8 rows")
  expect counts_of(tab, 1) == "02-20 1000/40, 02-21 1000/40"
  expect counts_of(tab, 2) == "02-20 1000/60, 02-21 1000/60"
  expect verdict(tab, "B") == "Keep | +50% | 95% range: +14% to +98%"
  tab.click("Undo")
  expect saved_workspace(tab) == before and tab.is_disabled("Undo")
}

fn reloaded_or_restored(tab: BrowserTab) -> BrowserTab {
  if each(false, true) {
    tab.reload()
    return tab
  }

  other = open_tab("/", browser: "laptop")
  for it in [tab, other] { from_board_menu(it, "Back up or restore") }
  tab.click("Download a backup")
  other.add_file("backup.json", "application/json", tab.downloads()[0].text().bytes)
  other.type(css("input[type=file]"), "backup.json")
  other
}

test "the report then needs no choices and changes nothing, and one part replaces its day" {
  tab = reloaded_or_restored(open_with_report_saved())
  paste_report(tab, "{report.split('\n').list().map(it => "{it}").reversed().join("\n")}\n{totals}")
  expect tab.count(css("details[open]")) == 0
  expect tab.is_visible("2 rows will be skipped.") and tab.is_disabled("Save 0 rows")
  tab.click("Cancel")
  paste_report(tab, "2027-02-20,Ad 2,Mobile,700,45,6.4%")
  expect preview_rows(tab)[1..]
    == ["3|B · Warm by seven|Feb 20, 2027|700|45|Replaces 1,000 views and 60 clicks"]
  save_paste(tab)
  expect on_card(tab, "B", ".amounts") == "1,700 of 2,000 views each · 2 of 2 shared days"
  expect on_card(tab, "B", ".advice") == "Continue"
}

test "a repeated part counts once, and a bad or disputed one skips its day" {
  tab = open_with_report_saved()
  paste_report(tab, """
    2027-02-22,Ad 1,Mobile,600,24,4%
    2027-02-22,Ad 1,Mobile,600,24,4%
    2027-02-22,Ad 1,Desktop,400,16,4%
    2027-02-22,Ad 2,Mobile,600,30,5%
    2027-02-22,Ad 2,Desktop,400,n/a,
    2027-02-23,Ad 2,Mobile,600,30,5%
    2027-02-23,Ad 2,Mobile,610,30,5%
    2027-02-23,Ad 2,Desktop,400,20,5%
    """)
  expect skipped_lines(tab) == [
    "6: Another part of this day is skipped, so its total isn't known.",
    "7: Views and clicks are whole numbers, up to a billion.",
    "8: Another row gives this day different counts.",
    "9: Another row gives this day different counts.",
    "10: Another part of this day is skipped, so its total isn't known.",
  ]
  save_paste(tab)
  expect counts_of(tab, 1) == "02-20 1000/40, 02-21 1000/40, 02-22 1000/40"
  expect counts_of(tab, 2) == "02-20 1000/60, 02-21 1000/60"
}

test "an edited challenger's name passes to its new card from its first day, and not to a copy" {
  tab = open_with_report_saved()
  edit_words(tab, "B", "Warm by six")
  wait(24h)
  paste_report(tab, "2027-03-01,Ad 2,Mobile,1000,50,5%\n2027-03-02,Ad 2,Mobile,800,44,5.5%")
  expect skipped_lines(tab) == ["3: B isn't running."]
  save_paste(tab)
  expect counts_of(tab, 3) == "03-02 800/44"
  choose(tab, "C", "Copy as a new draft")
  expect on_card(tab, "D", "h3") == "Warm by six" and not tab.is_visible("Evidence for D")
  tab.click("Evidence for C")
  expect tab.texts(css(".card-names span, .card-names small")) == ["Ad 2", "from Mar 2, 2027"]
}

test "names are given to other cards from a later day, and a deleted card's days go to none" {
  tab = open_with_report_saved()
  tab.click("Keep B")
  add_draft(tab, "Crust first")
  choose(tab, "C", "Start a trial")
  tab.type("First day", "2027-02-24")
  tab.click("Start the trial")
  paste_report(
    tab,
    "{report}\n2027-02-24,Ad 1,Mobile,900,50,5.6%\n2027-02-24,Ad 2,Mobile,900,45,5%",
  )
  tab.click("Your tool's names")
  for (name, card) in [("Ad 1", "B · Warm by seven"), ("Ad 2", "C · Crust first")] {
    tab.type("First day for {name}", "2027-02-24")
    tab.type("Card for {name}", card)
  }

  expect skipped_lines(tab) == [3, 4, 7, 8].map(line => "{line}: A isn't running.")
  expect preview_rows(tab).count(row => row.contains("|B · ") and row.contains("Already")) == 2
  tab.click("Save 2 rows")
  expect counts_of(tab, 1) == "02-20 1000/40, 02-21 1000/40"
  expect counts_of(tab, 2) == "02-20 1000/60, 02-21 1000/60, 02-24 900/50"
  expect counts_of(tab, 3) == "02-24 900/45"
  choose(tab, "C", "Delete")
  paste_report(tab, "2027-02-25,Ad 2,Mobile,900,45,5%")
  expect skipped_lines(tab) == ["3: This name means no card on that day."]
}

test "a letter can be made a name, but not a card's words, and typed counts go by neither" {
  tab = open_with_report_saved()
  paste_report(tab, "2027-02-22,A,Mobile,1000,60,6%\n2027-02-23,Bread at six,Mobile,10,1,10%")
  expect preview_rows(tab)[1] == "3|A · Bread at six|Feb 22, 2027|1,000|60|New"
  tab.click("Your tool's names")
  expect tab.count(css(".names select")) == 1
  tab.type("Card for A", "B · Warm by seven")
  save_paste(tab)
  tab.click("Add counts")
  tab.click("Type one day")
  tab.type("Views of A", "70")
  tab.type("Clicks on A", "7")
  tab.click("Save 1 row")
  expect counts_of(tab, 1) == "02-20 1000/40, 02-21 1000/40, 02-23 10/1, 02-28 70/7"
  expect counts_of(tab, 2) == "02-20 1000/60, 02-21 1000/60, 02-22 1000/60"
}

test "removing a name leaves its counts, and its rows are then skipped" {
  tab = open_with_report_saved()
  tab.click("Evidence for B")
  tab.click("Remove Ad 2")
  tab.click("Close")
  expect counts_of(tab, 2) == "02-20 1000/60, 02-21 1000/60"
  paste_report(tab, report)
  expect skipped_lines(tab)
    == [5, 6, 9, 10].map(line => "{line}: This name means no card on that day.")
}

test "plain rows may have weekdays and times, and need no questions" {
  tab = open_before_report()
  tab.paste(
    "Add counts",
    """
      "Mon, Feb 22, 2027",A,1000,40
      2027-02-23T23:30:00-08:00,A,900,36
      2027-02-24 09:00,A,300,12
      2027-02-24 10:00,A,300,12
      2027-02-25,A,500,20
      2027-02-25,A,500,20
      """,
  )
  expect tab.count(css("details[open]")) == 0
  save_paste(tab)
  expect counts_of(tab, 1) == "02-22 1000/40, 02-23 900/36, 02-24 600/24, 02-25 500/20"
}

test "it all fits a phone, even with a very long name" {
  set_time_limit(120s)
  tab = open_before_report()
  tab.resize(360, 740)
  name = "Sourdough".repeat(12)
  paste_report(tab, "{report}\ntoday,{name},Mobile,9,1,11%")
  choose_report_columns(tab)
  tab.click("Device")
  tab.type("Card for {name}", "B · Warm by seven")
  expect not tab.overflows_horizontally(css("dialog"))
  for control in ["Card for {name}", "First day for {name}", "Header line"] {
    box = tab.bounding_box(control)
    expect box.x >= 0.0 and box.x + box.width <= 360.0 and box.width >= 100.0
  }

  tab.click("Save 1 row")
  tab.click("Evidence for B")
  expect not tab.overflows_horizontally(css("dialog"))
  tab.click("Remove {name}")
  expect tab.count(css(".card-names")) == 0
}
