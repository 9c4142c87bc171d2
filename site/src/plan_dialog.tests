import test_tabs { css, open_tab }
import ./browsing { choose, letters_by_column, on_card }

with test_tabs

test "a draft that's dropped on the free place is planned, and then starts from nothing" {
  tab = open_tab("/")
  tab.resize(1440, 1100)
  column = tab.bounding_box(css("[data-stage=testing] .cards"))
  tab.point_at(css("[data-card=G] .letter"), 5.0, 5.0)
  tab.pointer_down()
  tab.point_at(css("[data-stage=testing] .cards"), 100.0, column.height - 15.0)
  tab.pointer_up()
  expect tab.value("Usual click rate, in %") == "4.01"
  tab.click("Start the trial")
  expect letters_by_column(tab) == "HF | DEG | BA | C"
  expect on_card(tab, "G", ".amounts") == "0 of 10,300 views each · 0 of 7 shared days"
  expect on_card(tab, "G", ".advice") == "Continue"
}

test "each lift shows its sample, and its days at a quarter of the traffic" {
  tab = open_tab("/")
  choose(tab, "G", "Start a trial")
  tab.type("Usual click rate, in %", "4")
  tab.type("Views a day, if you know", "2000")
  expect tab.texts(css(".choice span"))[..8] == [
    "39,500 views", "about 79 days", "10,400 views", "about 21 days",
    "4,800 views", "about 10 days", "1,900 views", "about 7 days",
  ]
  expect tab.texts(css("dialog .slowdown li")) == ["E would need 10 days, instead of 8."]
  tab.click("+30%")
  expect tab.texts(css(".promise strong")) == ["4,800 views", "7 shared days"]
}

test "a half-filled plan can't start, and canceling leaves the draft" {
  tab = open_tab("/")
  choose(tab, "G", "Start a trial")
  (field, text) = each(
    ("Usual click rate, in %", ""),
    ("Usual click rate, in %", "95"),
    ("Shared days, at least", "0"),
    ("First day", ""),
    ("First day", "2027-03-02"),
  )
  tab.type(field, text)
  tab.press_in(field, "enter")
  tab.click("Cancel")
  expect letters_by_column(tab) == "HGF | DE | BA | C"
}

test "someone can set the sample themselves" {
  tab = open_tab("/")
  choose(tab, "G", "Start a trial")
  tab.click("Other")
  expect tab.is_disabled("Start the trial")
  tab.type("Views for each headline", "750")
  tab.type("Shared days, at least", "1")
  tab.click("Start the trial")
  expect on_card(tab, "G", ".amounts") == "0 of 750 views each · 0 of 1 shared day"
}

test "the original headline is retested on a new card, so its old days aren't its sample" {
  tab = open_tab("/")
  choose(tab, "A", "Start a trial")
  tab.click("Start the trial")
  expect letters_by_column(tab) == "HGF | IDE | BA | C"
  expect on_card(tab, "I", ".reason") == "It hasn't shared a day with B yet."
}
