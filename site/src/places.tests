import test_tabs { css, open_tab }
import ./browsing { choose, letters_by_column, on_card, open_trial, save_day, save_rows }

with test_tabs

// The last seven days had 4,330, 4,240, 6,160, 4,200, 4,200, 4,210 and 4,230 views.
test "the cost of another challenger is given in days" {
  tab = open_tab("/")

  // E needs 4,860 more views, from a third of 4,230 a day, or else from a quarter.
  expect on_card(tab, "E", ".days-left") == "about 4 days to go"
  expect tab.texts(css(".slowdown p, .slowdown li")) == [
    "One more challenger would make the others' views take 33% longer to come in.",
    "E would need 5 days, instead of 4.",
    "That's 4,230 views a day, split evenly 4 ways instead of 3.",
  ]
  expect on_card(tab, "D", ".days-left") == ""
}

test "of two days, the busier one sets the pace" {
  tab = open_trial(views: 100_000, days: 1)
  save_day(tab, 24, "500,20", "500,20")
  save_day(tab, 25, "25000,1000", "25000,1000")
  expect on_card(tab, "B", ".days-left") == "about 3 days to go"
  expect tab.texts(css(".slowdown li, .slowdown .basis")) == [
    "B would need 5 days, instead of 3.",
    "That's 50,000 views a day, split evenly 3 ways instead of 2.",
  ]
}

test "a finished trial isn't slowed" {
  tab = open_tab("/")
  choose(tab, "E", "Move to Retired")
  expect tab.texts(css(".slowdown"))
    == ["One more challenger would slow nothing, since no trial is waiting for views."]
}

test "nor is one that has all its views, and only waits for days" {
  tab = open_tab("/")
  save_rows(tab, "today,B,9000,360\ntoday,E,9000,400")
  expect on_card(tab, "E", ".amounts") == "14,540 of 10,400 views each · 5 of 7 shared days"
  expect tab.texts(css(".slowdown"))
    == ["One more challenger would slow nothing, since no trial is waiting for views."]
}

test "places can't go below the cards in them, and a full column takes no more" {
  tab = open_tab("/")
  tab.click("Remove a place")
  expect tab.is_visible("2 of 2 places") and tab.is_disabled("Remove a place")
  choose(tab, "C", "Resume its trial")
  expect tab.is_visible("Every place in Testing is taken. Finish a trial, or add a place.")
  expect letters_by_column(tab) == "HGF | DE | BA | C"
  tab.click("Add a place")
  choose(tab, "C", "Resume its trial")
  expect tab.is_visible("3 of 3 places") and letters_by_column(tab) == "HGF | CDE | BA | "
}
