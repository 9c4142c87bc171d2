import test_tabs { css, open_tab, wait }
import ./browsing {
  add_draft, choose, click_outside_dialog, letters_by_column, on_card, paste_field, preview_results,
  save_rows, verdict,
}

with test_tabs

test "a first visit shows the example" {
  expect letters_by_column(open_tab("/")) == "HGF | DE | BA | C"
}

test "a new draft goes on top, and is still there after a reload" {
  tab = open_tab("/")
  tab.type("New headline", "   ")
  expect tab.is_disabled("Add draft")
  add_draft(tab, "  Rise   and shine ")
  expect tab.value("New headline") == ""
  tab.reload()
  expect letters_by_column(tab) == "IHGF | DE | BA | C"
  expect tab.texts(css("[data-card=I] h3")) == ["Rise and shine"]
}

test "the page and its dialogs fit a phone, even with a very long word" {
  tab = open_tab("/")
  tab.resize(360, 740)
  add_draft(tab, "Sourdough".repeat(12))
  choose(tab, "I", "Start a trial")
  expect not tab.overflows_horizontally(css("dialog"))
  tab.click("Start the trial")
  expect not tab.overflows_horizontally(css("html"))
  tab.click(each("Evidence for E", "Add counts"))
  expect not tab.overflows_horizontally(css("dialog"))
}

test "a card can be moved with the keys alone" {
  tab = open_tab("/")
  tab.resize(1440, 900)
  tab.focus("Move Stop buying $9 bread")
  for key in ["space", "right", "space"] { tab.press(key) }
  tab.press("enter")
  expect letters_by_column(tab) == "GF | HDE | BA | C"
}

test "a stray click loses nothing that has been typed in any dialog" {
  tab = open_tab("/")
  (openers, field) = each(
    (["Actions for E", "Edit the words"], css("dialog textarea")),
    (["Actions for G", "Start a trial"], "Shared days, at least"),
    (["Add counts", "Paste rows"], css("dialog textarea")),
    (["Add counts", "Type one day"], "Views of E"),
    (["Board menu", "Replace a phrase"], "Old phrase"),
  )
  for opener in openers { tab.click(opener) }
  tab.type(field, "123")
  click_outside_dialog(tab)
  if tab.count(css("dialog")) == 0 {
    for opener in openers { tab.click(opener) }
  }

  expect tab.value(field) == "123"
}

test "clicking about at random never breaks the page" {
  set_time_limit(180s)
  tab = open_tab("/")
  if each(false, true) { tab.click("Start my own board") }
  tab.run_random_steps(120)
}

test "README.md's example gives the figures that it shows, on whatever day it's run" {
  tab = open_tab("/")
  is_next_day = each(false, true)
  if is_next_day { wait(24h) }
  tab.click("Start my own board")
  for (words, letter, stage) in [("Fresh bread", "A", "kept"), ("Warm bread", "B", "testing")] {
    tab.type("New headline", words)
    tab.press("enter")
    tab.drag(css("[data-card={letter}] h3"), css("[data-stage={stage}] .cards"))
  }

  tab.click("Other")
  tab.type("Views for each headline", "2000")
  tab.type("Shared days, at least", "2")
  tab.type("First day", if is_next_day { "2027-03-01" } else { "2027-02-28" })
  tab.click("Start the trial")

  // The rows are indented, as they would be if they were copied from the file itself.
  rows = [
    "yesterday,Fresh bread,1000,40",
    "yesterday,Warm bread,1000,60",
    "today,Warm bread,1000,60",
  ]
  tab.click("Add counts")
  tab.type(paste_field, rows.map(row => "       {row}\n").join(""))
  expect preview_results(tab) == ["New", "New", "New"]
  tab.click("Save 3 rows")
  expect verdict(tab, "B") == "Continue | +50% | 95% range: +2% to +122%"
  expect on_card(tab, "B", ".amounts, .left-out")
    == "1,000 of 2,000 views each · 1 of 2 shared days | 1 day left out"

  save_rows(tab, "today,A,1000,40")
  expect verdict(tab, "B") == "Keep | +50% | 95% range: +14% to +98%"
  expect on_card(tab, "A", ".advice") == "Retire" and tab.is_visible("Evidence for B")
  tab.click("Keep B")
  expect on_card(tab, "B", ".crown") == "Favorite"
}
