import test_tabs { css, open_tab }
import ./browsing { choose, edit_words, letters_by_column, on_card }

with test_tabs

test "keeping a winner makes it the favorite, and the others are compared with it" {
  tab = open_tab("/")
  tab.click("Keep D")
  expect letters_by_column(tab) == "HGF | E | DBA | C"
  expect tab.texts(css("article.favorite h3")) == ["Your first sourdough in three lazy steps"]

  // D ran on the day that B missed, so E now has five shared days.
  expect on_card(tab, "E", ".amounts") == "8,620 of 10,400 views each · 5 of 7 shared days"
  expect on_card(tab, "E", ".rates") == "6.15% clicked, against 6.04% for D"
}

test "keeping a card early takes a second thought, and the card remembers it" {
  tab = open_tab("/")
  choose(tab, "E", "Make it the favorite")
  expect tab.is_visible("Its sample isn't complete, so any lead may be luck.")
  tab.press("escape")
  expect letters_by_column(tab) == "HGF | DE | BA | C"
  choose(tab, "E", "Make it the favorite")
  tab.click("Keep it anyway")
  expect on_card(tab, "E", ".story")
    == "Its trial against B was stopped before the sample was complete."
}

test "a beaten favorite hands over, and an unbeaten one can't leave its challengers" {
  tab = open_tab("/")
  choose(tab, "B", "Move to Retired")
  tab.click("Hand over")
  expect letters_by_column(tab) == "HGF | E | DA | BC"
  choose(tab, "D", each("Move to Retired", "Delete"))
  expect tab.is_visible("The challengers need a favorite. Keep one of them, or stop them first.")
  expect letters_by_column(tab) == "HGF | E | DA | BC"
}

test "a paused trial goes on from where it was" {
  tab = open_tab("/")
  choose(tab, "E", "Pause its trial")
  expect on_card(tab, "E", ".story") == "Paused, with 5 days of counts."
  choose(tab, "E", "Resume its trial")
  expect on_card(tab, "E", ".amounts") == "5,540 of 10,400 views each · 4 of 7 shared days"
}

test "a former favorite can come back, and a card can be copied or deleted" {
  tab = open_tab("/")
  choose(tab, "A", "Make it the favorite")
  tab.click("Keep it anyway")
  choose(tab, "C", "Copy as a new draft")
  choose(tab, "G", "Delete")
  expect letters_by_column(tab) == "IHF | DE | AB | C"
  expect on_card(tab, "D", ".reason") == "It hasn't shared a day with A yet."
}

test "a card is dragged to another column, unless Escape interrupts" {
  tab = open_tab("/")
  tab.resize(1440, 900)
  tab.point_at(css("[data-card=G] .letter"), 5.0, 5.0)
  tab.pointer_down()
  tab.point_at(css("[data-card=C] .letter"), 5.0, 5.0)
  tab.press("escape")
  tab.pointer_up()
  expect letters_by_column(tab) == "HGF | DE | BA | C"
  tab.drag(css("[data-card=G] h3"), css("[data-stage=retired] ul"))
  expect letters_by_column(tab) == "HF | DE | BA | CG"
}

test "a favorite isn't handed over to words that another tab has since retired" {
  (tab, other) = (open_tab("/"), open_tab("/"))
  choose(tab, "B", "Move to Retired")
  edit_words(other, "D", "Your first sourdough in four lazy steps")
  tab.click("Hand over")
  expect letters_by_column(tab) == "HGF | IE | BA | DC"
}
