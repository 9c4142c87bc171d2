import test_tabs { css, open_tab, wait }
import ./browsing {
  add_draft, choose, edit_words, letters_by_column, on_card, open_trial, paste_field, save_rows,
  skip_reasons, too_early,
}

with test_tabs

test "a winner with one word changed starts over, and its old rows can't be pasted back" {
  tab = open_tab("/")
  edit_words(tab, "D", "Your first sourdough in four lazy steps")
  expect letters_by_column(tab) == "HGF | IE | BA | DC"
  expect on_card(tab, "I", ".advice") == "Continue" and on_card(tab, "B", ".advice") == "Continue"
  expect on_card(tab, "I", ".amounts") == "0 of 10,400 views each · 0 of 7 shared days"
  expect on_card(tab, "D", "h3") == "Your first sourdough in three lazy steps"

  tab.click("Add counts")
  tab.type(paste_field, "today,Your first sourdough in three lazy steps,9,1\nyesterday,I,9,1")
  expect skip_reasons(tab) == ["D isn't running.", too_early(2)]
}

test "a reworded favorite has to challenge its old words" {
  tab = open_tab("/")
  edit_words(tab, "B", "One great loaf, every weekend")
  tab.click("Cancel")
  expect on_card(tab, "I", ".story") == "Reworded from B, with none of its clicks."
  edit_words(tab, "B", "One fine loaf, every weekend")
  tab.click("Start the trial")
  expect letters_by_column(tab) == "IHGF | JDE | BA | C"
  expect on_card(tab, "J", ".reason") == "It hasn't shared a day with B yet."
}

test "a draft's words just change" {
  tab = open_tab("/")
  edit_words(tab, "G", "A forgiving loaf")
  expect letters_by_column(tab) == "HGF | DE | BA | C"
    and on_card(tab, "G", "h3") == "A forgiving loaf"
}

test "blank words, or the same ones with more spaces, don't end a trial" {
  tab = open_tab("/")
  edit_words(tab, "E", each(" ", " Why is my  bread so dense? "))
  expect tab.is_disabled("Start over with these words")
  tab.press("escape")
  expect letters_by_column(tab) == "HGF | DE | BA | C" and tab.is_disabled("Undo")
}

test "a favorite's new words can't be backdated to take the old words' rows" {
  tab = open_tab("/")
  edit_words(tab, "B", "One Good Loaf, Every Weekend")
  tab.type("First day", each("2027-02-08", "2027-03-01"))
  expect tab.texts(css(".too-early"))
    == ["These words were edited, so their trial can't begin before Mar 2, 2027."]
  tab.click("Start the trial")
  expect letters_by_column(tab) == "IHGF | DE | BA | C"
  tab.type("First day", "2027-03-02")
  expect tab.count(css(".too-early")) == 0
  tab.click("Start the trial")

  wait(24h)
  tab.click("Add counts")
  tab.type(
    paste_field,
    "2027-02-20,One Good Loaf, Every Weekend,2110,82\nyesterday,I,9,1\ntoday,I,9,1",
  )
  expect skip_reasons(tab) == [too_early(2), too_early(2)]
  expect tab.is_visible("Save 1 row")
}

test "nor can they take those rows by becoming the favorite without a trial" {
  tab = open_tab("/")
  edit_words(tab, "B", "One Good Loaf, Every Weekend")
  tab.click("Cancel")
  choose(tab, "I", "Make it the favorite")
  tab.click("Keep it anyway")
  tab.reload()
  wait(24h)
  tab.click("Add counts")
  tab.type(
    paste_field,
    "2027-02-20,One Good Loaf, Every Weekend,2110,82\nyesterday,I,9,1\ntoday,I,9,1",
  )
  expect skip_reasons(tab) == [too_early(2), too_early(2)]
  expect tab.is_visible("Save 1 row")
}

test "a copy of edited words can't be backdated either" {
  tab = open_tab("/")
  edit_words(tab, "G", "A forgiving loaf")
  if each(false, true) {
    choose(tab, "G", "Copy as a new draft")
  } else {
    // A former favorite that has counts but no plan is retested on a copy.
    choose(tab, "G", "Make it the favorite")
    tab.click("Keep it anyway")
    save_rows(tab, "today,G,9,1")
    choose(tab, "B", "Make it the favorite")
    tab.click("Keep it anyway")
    choose(tab, "G", "Start a trial")
    tab.click("Start the trial")
    choose(tab, "I", "Copy as a new draft")
    choose(tab, "I", "Delete")
  }

  choose(tab, letters_by_column(tab).first_bytes(1), "Make it the favorite")
  tab.click("Keep it anyway")
  tab.click("Add counts")
  tab.type(paste_field, "yesterday,A forgiving loaf,9,1")
  expect skip_reasons(tab) == [too_early(1)]
}

test "an edited challenger takes no row for the day of the edit, and begins the next" {
  tab = open_trial()
  edit_words(tab, "B", "Warm by six")
  expect letters_by_column(tab) == " | C | A | B"
  tab.paste("Add counts", "2027-03-01,{each("Warm by six", "C")},1000,50")
  expect skip_reasons(tab) == [too_early(2)] and tab.is_disabled("Save 0 rows")
  tab.click("Cancel")
  expect on_card(tab, "C", ".begins") == "Its trial begins on Mar 2, 2027."

  wait(24h)
  expect on_card(tab, "C", ".begins") == ""
  save_rows(tab, "2027-03-02,Warm by six,1000,50\n2027-03-02,A,1000,40")
  expect on_card(tab, "C", ".rates") == "5.00% clicked, against 4.00% for A"
}

test "a favorite's new words go into Testing at once and begin tomorrow, edited again or copied" {
  tab = open_trial()
  save_rows(tab, "today,A,1000,40")
  edit_words(tab, "A", "Fresher bread")
  tab.click("Cancel")
  edit_words(tab, "C", "Freshest bread")
  choose(tab, "C", "Copy as a new draft")
  for letter in ["C", "D"] {
    choose(tab, letter, "Start a trial")
    expect tab.value("First day") == "2027-03-02"
    expect tab.attribute("First day", "min") == "2027-03-02"
    tab.click("Start the trial")
    expect on_card(tab, letter, ".begins") == "Its trial begins on Mar 2, 2027."
  }

  expect letters_by_column(tab) == " | DCB | A | "
}

test "a draft that never ran loses no day by being edited" {
  tab = open_trial()
  add_draft(tab, "Toast")
  edit_words(tab, "C", "Hot toast")
  choose(tab, "C", "Start a trial")
  expect tab.value("First day") == "2027-03-01"
  tab.click("Start the trial")
  save_rows(tab, "today,Hot toast,1000,50\ntoday,A,1000,40")
  expect on_card(tab, "C", ".rates") == "5.00% clicked, against 4.00% for A"
}

test "the dialog gives the first day that the new words would take" {
  tab = open_tab("/")
  (letter, day) = each(("B", 2), ("C", 2), ("D", 2), ("G", 1))
  choose(tab, letter, "Edit the words")
  expect tab.has_text(css(".consequence"), "Mar {day}, 2027")
}
