import test_tabs { BrowserTab, css, open_blank_tab, open_tab }
import ./browsing {
  add_draft, change_unheard, choose, click_outside_dialog, counts_of, edit_words, letters_by_column,
  on_card, open_trial, paste_field, preview_rows, save_rows, saved_text, skip_reasons,
}

with test_tabs

test "a landslide is told to continue until the very view that completes its sample" {
  tab = open_tab("/")
  save_rows(tab, "2027-02-26,B,1620,60\n2027-02-27,B,1620,60\n2027-02-28,B,1620,60")
  save_rows(tab, "2027-02-26,E,1620,200\n2027-02-27,E,1620,200\n2027-02-28,E,1619,200")
  expect on_card(tab, "E", ".progress-text strong") == "Sample 99% complete"
  expect on_card(tab, "E", ".advice") == "Continue"
  expect on_card(tab, "E", ".reason") == "It's ahead, but early leads often fade."
  save_rows(tab, "2027-02-28,E,1620,200")
  expect on_card(tab, "E", ".amounts") == "10,400 of 10,400 views each · 7 of 7 shared days"
  expect on_card(tab, "E", ".advice") == "Keep"
}

test "a day alone changes nothing in the comparison, until the favorite's row comes" {
  tab = open_tab("/")
  figures = ".lift, [data-card=E] .amounts"
  before = on_card(tab, "E", figures)
  save_rows(tab, "today,E,4400,4000")
  expect on_card(tab, "E", figures) == before
  save_rows(tab, "today,B,4380,176")
  expect on_card(tab, "E", ".rates") == "42.50% clicked, against 4.00% for B"
}

test "the preview says what each row will do, with the skipped ones first" {
  tab = open_tab("/")
  tab.click("Add counts")
  tab.type(
    paste_field,
    "2/26/2027\te\t1,500\t60\n2027-02-25\tE\t1430\t58\n2027-02-24\tE\t9\t1\ntoday\tC\t9\t1",
  )
  expect preview_rows(tab) == [
    "4|C|today|9|1|C isn't running.",
    "1|E · Why is my bread so dense?|Feb 26, 2027|1,500|60|New",
    "2|E · Why is my bread so dense?|Feb 25, 2027|1,430|58|Already there",
    "3|E · Why is my bread so dense?|Feb 24, 2027|9|1|Replaces 1,370 views and 55 clicks",
  ]
  expect tab.is_visible("1 row will be skipped.") and tab.is_visible("Save 2 rows")
}

test "pasting the same rows twice doesn't count them twice" {
  tab = open_tab("/")
  rows = "today,B,1000,40\ntoday,E,1000,50"
  save_rows(tab, rows)
  tab.click("Add counts")
  expect tab.value(paste_field) == ""
  tab.type(paste_field, rows)
  expect tab.is_disabled("Save 0 rows")
  tab.click("Cancel")
  expect on_card(tab, "E", ".amounts") == "6,540 of 10,400 views each · 5 of 7 shared days"
  tab.click("Undo")
  expect on_card(tab, "E", ".amounts") == "5,540 of 10,400 views each · 4 of 7 shared days"
}

test "a paste on the board opens the dialog, whose text outlasts Escape" {
  tab = open_tab("/")
  tab.paste("New headline", "Not counts")
  expect tab.count(css("dialog")) == 0
  tab.paste("Add counts", "today,B,10,1")
  tab.press("escape")
  tab.click("Add counts")
  expect tab.value(paste_field) == "today,B,10,1"
}

test "the example's own rows take its lucky starter to no clear gain" {
  tab = open_tab("/")
  for _ in 0..4 {
    tab.click("Add counts")
    tab.click("Fill in an example day")
    tab.click("Save 3 rows")
  }

  expect on_card(tab, "E", ".reason") == "Its full sample shows no clear gain over B."
  tab.click("Retire E")
  expect on_card(tab, "E", ".story") == "Its full sample shows no clear gain over B."
}

test "a day can be typed, and a half-filled headline is pointed out and skipped" {
  tab = open_tab("/")
  tab.click("Add counts")
  tab.click("Type one day")
  expect tab.value("Day") == "2027-02-28"
  for (field, text) in [
    ("Views of B", "1,000"), ("Clicks on B", "40"), ("Views of D", "900"), ("Views of E", "1100"),
    ("Clicks on E", "50"),
  ] {
    tab.type(field, text)
  }

  tab.click("Paste rows")
  tab.click("Type one day")
  expect tab.is_visible("There's nothing for its clicks.")
  tab.click("Save 2 rows")
  expect on_card(tab, "E", ".amounts") == "6,540 of 10,400 views each · 5 of 7 shared days"
  expect on_card(tab, "D", ".amounts") == "13,270 of 10,400 views each · 7 of 7 shared days"
}

test "typing over a saved day says what it replaces" {
  tab = open_tab("/")
  tab.click("Add counts")
  tab.click("Type one day")
  tab.type("Day", "2027-02-25")
  expect tab.attribute("Views of E", "placeholder") == "1430"
  tab.type("Views of E", "0")
  tab.type("Clicks on E", "0")
  expect tab.is_visible("Clears 1,430 views and 58 clicks")
  tab.click("Save 1 row")
  expect on_card(tab, "E", ".amounts") == "4,150 of 10,400 views each · 3 of 7 shared days"
}

test "a typed day with no views for one card, and too early for the other, has nothing to save" {
  tab = open_trial(days: 1)
  tab.click("Add counts")
  tab.click("Type one day")
  tab.type("Day", "2027-02-19")
  for (letter, views, clicks) in [("A", "0", "0"), ("B", "100", "4")] {
    tab.type("Views of {letter}", views)
    tab.type("Clicks on {letter}", clicks)
  }

  expect tab.texts(css(".effect")) == ["Didn't run", "Its trial only began on Feb 20, 2027."]
  expect tab.is_visible("1 row will be skipped.") and tab.is_disabled("Save 0 rows")
}

test "a British reader's dates have the day first" {
  tab = open_blank_tab()
  tab.set_language("en-GB")
  tab.visit("/")
  tab.paste("Add counts", "1/3/2027,B,10,1\n1/3/2027,E,10,1")
  tab.click("Save 2 rows")
  expect on_card(tab, "E", ".amounts") == "5,550 of 10,400 views each · 5 of 7 shared days"
}

test "a headline that begins with # has its row saved, or shown as skipped" {
  tab = open_tab("/")
  add_draft(tab, "#1 bread in town")
  rows = "Headline\tDate\tViews\tClicks\n#1 bread in town\ttoday\t100\t3\nB\ttoday\t90\t4"
  tab.paste("Add counts", rows)
  expect skip_reasons(tab) == ["I isn't running."]
  tab.click("Cancel")
  choose(tab, "I", "Start a trial")
  tab.click("Start the trial")
  save_rows(tab, rows)
  expect on_card(tab, "I", ".rates") == "3.00% clicked, against 4.44% for B"
}

test "rows that end in a carriage return alone are all read" {
  tab = open_tab("/")
  tab.paste("Add counts", "Date,Headline,Views,Clicks,CTR\rtoday,B,10,1,10%\rtoday,E,10,2,20%")
  expect tab.is_visible("Save 2 rows")
}

// G becomes the favorite, and has no counts yet, so an edit changes its words in place.
fn type_today_for_g_and_e(tab: BrowserTab) {
  choose(tab, "G", "Make it the favorite")
  tab.click("Keep it anyway")
  tab.click("Add counts")
  tab.click("Type one day")
  tab.type("Day", "2027-03-01")
  for letter in ["G", "E"] {
    tab.type("Views of {letter}", "900")
    tab.type("Clicks on {letter}", "90")
  }
}

test "counts that are typed for some words don't go to another tab's edit of them" {
  (tab, other) = (open_tab("/"), open_tab("/"))
  type_today_for_g_and_e(tab)
  edit_words(other, "G", "A forgiving loaf")
  tab.click(css("dialog form:has([type=date]) .primary"))
  expect on_card(tab, "G", ".record") == "It has no counts yet."
}

test "the day's form follows the board, and keeps only what was typed for the same words" {
  set_time_limit(120s)
  (tab, other) = (open_tab("/"), open_tab("/"))
  type_today_for_g_and_e(tab)
  expected = match each(0..4) {
    0 => {
      edit_words(other, "G", "Rye")
      "G: , D: , E: 900"
    }
    1 => {
      edit_words(other, "E", "Rye")
      "G: 900, D: , I: "
    }
    2 => {
      choose(other, "E", "Delete")
      "G: 900, D: "
    }
    else => {
      choose(other, "C", "Resume its trial")
      "G: 900, C: , D: , E: 900"
    }
  }

  letters = tab.texts(css(".day-fields .letter"))
  expect letters.map(letter => "{letter}: {tab.value("Views of {letter}")}").join(", ") == expected
  expect tab.texts(css(".day-fields .name"))
    == letters.map(letter => "{letter} {on_card(other, letter, "h3")}")
}

test "a typed day outlasts a stray click, Escape or saving a paste, until it's saved itself" {
  tab = open_tab("/")
  type_today_for_g_and_e(tab)
  match each(0..3) {
    0 => click_outside_dialog(tab)
    1 => tab.press("escape")
    else => {
      tab.click("Paste rows")
      tab.type(paste_field, "today,D,10,1")
      tab.click("Save 1 row")
    }
  }

  tab.click("Add counts")
  tab.click("Type one day")
  expect (tab.value("Day"), tab.value("Views of E")) == ("2027-03-01", "900")
  tab.click("Save 2 rows")
  tab.click("Add counts")
  expect (tab.value("Day"), tab.value("Views of E")) == ("2027-02-28", "")
}

test "the preview shows a day's parts as one total" {
  tab = open_tab("/")
  tab.paste("Add counts", "today 9:00,E,700,45\ntoday,B,900,36\ntoday 10:00,E,300,15")
  expect preview_rows(tab) == [
    "1, 3|E · Why is my bread so dense?|Mar 1, 2027|1,000|60|New · total of 2 parts",
    "2|B · One good loaf, every weekend|Mar 1, 2027|900|36|New",
  ]
  tab.click("Save 3 rows")
  expect on_card(tab, "E", ".amounts") == "6,440 of 10,400 views each · 5 of 7 shared days"
}

test "a paste is saved at once if another tab's unheard change doesn't touch its preview" {
  (tab, other) = (open_trial(days: 1), open_tab("/", browser: "laptop"))
  other.store(:unsent, "workspace", saved_text(tab))
  tab.paste("Add counts", "2027-02-24,A,1000,40")
  add_draft(other, "Toast")
  change_unheard(tab, other)
  expect letters_by_column(tab) == " | B | A | "
  tab.click("Save 1 row")
  expect tab.count(css("dialog")) == 0 and counts_of(tab, 1) == "02-24 1000/40"
  expect letters_by_column(tab) == "C | B | A | " and on_card(tab, "C", "h3") == "Toast"
}
