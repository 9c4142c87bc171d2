import test_tabs { BrowserTab, css, open_tab }
import ./browsing { choose, layout, on_card, paste_field }

with test_tabs

fn reword(tab: BrowserTab, letter: Str, words: Str) {
  choose(tab, letter, "Edit the words")
  tab.type(css("dialog textarea"), words)
  tab.press("enter")
}

test "a winner with one word changed starts over, and its old rows can't be pasted back" {
  tab = open_tab("/")
  reword(tab, "D", "Your first sourdough in four lazy steps")
  expect layout(tab) == "HGF | IE | BA | DC"
  expect on_card(tab, "I", ".advice") == "Continue" and on_card(tab, "B", ".advice") == "Continue"
  expect on_card(tab, "I", ".amounts") == "0 of 10,400 views each · 0 of 7 shared days"
  expect on_card(tab, "D", "h3") == "Your first sourdough in three lazy steps"

  tab.click("Add counts")
  tab.type(paste_field, "today,Your first sourdough in three lazy steps,9,1\nyesterday,I,9,1")
  expect tab.texts(css("td .danger"))
    == ["D isn't running.", "Its trial only began on Mar 1, 2027."]
}

test "a reworded favorite has to challenge its old words" {
  tab = open_tab("/")
  reword(tab, "B", "One great loaf, every weekend")
  tab.click("Cancel")
  expect on_card(tab, "I", ".story") == "Reworded from B, with none of its clicks."
  reword(tab, "B", "One fine loaf, every weekend")
  tab.click("Start the trial")
  expect layout(tab) == "IHGF | JDE | BA | C"
  expect on_card(tab, "J", ".reason") == "It hasn't shared a day with B yet."
}

test "a draft's words just change" {
  tab = open_tab("/")
  reword(tab, "G", "A forgiving loaf")
  expect layout(tab) == "HGF | DE | BA | C" and on_card(tab, "G", "h3") == "A forgiving loaf"
}

test "blank words, or the same ones with more spaces, don't end a trial" {
  tab = open_tab("/")
  reword(tab, "E", each(" ", " Why is my  bread so dense? "))
  expect tab.is_disabled("Start over with these words")
  tab.press("escape")
  expect layout(tab) == "HGF | DE | BA | C" and tab.is_disabled("Undo")
}
