import test_tabs { BrowserTab, css, open_tab, wait }
import ./browsing {
  add_draft, choose, edit_words, letters_by_column, on_card, saved_workspace, skip_reasons,
  too_early,
}

with test_tabs

test "a deleted card comes back with its counts, by the button or the keys" {
  tab = open_tab("/")
  expect tab.is_disabled("Undo")
  choose(tab, "E", "Delete")
  tab.click("Undo")
  expect on_card(tab, "E", ".estimate") == "+12%"
  tab.press("ctrl+shift+z")
  expect letters_by_column(tab) == "HGF | D | BA | C"
  tab.press("ctrl+z")
  tab.reload()
  expect letters_by_column(tab) == "HGF | DE | BA | C"
}

test "a refused move isn't a step" {
  tab = open_tab("/")
  choose(tab, "B", "Delete")
  expect tab.is_disabled("Undo")
}

test "two tabs share a board, and neither can undo the other's work" {
  (first, second) = (open_tab("/"), open_tab("/"))
  add_draft(first, "From the first tab")
  add_draft(second, "From the second tab")
  expect letters_by_column(first) == "JIHGF | DE | BA | C"
    and letters_by_column(second) == letters_by_column(first)
  expect first.is_disabled("Undo") and not second.is_disabled("Undo")
}

test "two tabs can't both take the last place" {
  (first, second) = (open_tab("/"), open_tab("/"))
  choose(first, "F", "Start a trial")
  choose(second, "G", "Start a trial")
  first.click("Start the trial")
  second.click("Start the trial")
  expect second.is_visible("Every place in Testing is taken. Finish a trial, or add a place.")
  expect letters_by_column(second) == "HG | FDE | BA | C"
}

test "a draft that two tabs plan at once gets one trial, by the first plan" {
  (first, second) = (open_tab("/"), open_tab("/"))
  first.click("Add a place")
  choose(first, "F", "Start a trial")
  choose(second, "F", "Start a trial")
  second.click("+50%")
  first.click("Start the trial")
  second.click("Start the trial")
  expect second.is_visible("That card's trial has already been planned.")
  expect letters_by_column(second) == "HG | FDE | BA | C"
  expect on_card(second, "F", ".amounts") == "0 of 10,300 views each · 0 of 7 shared days"
}

test "a board that's left open overnight knows the new date" {
  tab = open_tab("/")
  wait(24h)
  choose(tab, "F", "Start a trial")
  expect tab.value("First day") == "2027-03-02"
}

fn open_just_before_midnight() -> BrowserTab {
  tab = open_tab("/")
  wait(15h - 10s)
  tab.reload()
  tab
}

// The day turns before the page's timer has run again, as it does when a laptop is woken.
fn turn_the_day() { wait(15s) }

test "words that are edited as the day turns take no counts from that day or the one before" {
  tab = open_just_before_midnight()
  turn_the_day()
  edit_words(tab, "D", "Your first sourdough in four lazy steps")
  wait(1m)
  tab.paste("Add counts", "2027-03-01,I,9,1\n2027-03-02,I,9,1")
  expect skip_reasons(tab) == [too_early(3), too_early(3)]
}

test "every dialog that needs the date has the new one as soon as the day turns" {
  tab = open_just_before_midnight()
  turn_the_day()
  match each(0..3) {
    0 => {
      tab.paste("Add counts", "today,B,9,1")
      expect tab.is_visible("Mar 2, 2027")
    }
    1 => {
      tab.click("Add counts")
      tab.click("Type one day")
      expect tab.value("Day") == "2027-03-01"
    }
    else => {
      choose(tab, "F", "Start a trial")
      expect tab.value("First day") == "2027-03-02"
    }
  }
}

test "an edit of any kind of card is dated as it's saved, however long it took to write" {
  tab = open_just_before_midnight()
  (letter, first_day) =
    each(("B", "2027-03-03"), ("C", "2027-03-03"), ("D", "2027-03-03"), ("G", "2027-03-02"))
  choose(tab, letter, "Edit the words")
  tab.type(css("dialog textarea"), "Rye")
  turn_the_day()
  tab.press("enter")
  edit_days = saved_workspace(tab).board.cards.values().filter_map(card => card.edit_starts_on)
  expect edit_days.map(day => "{day}") == [first_day]
}

test "the board's name is saved" {
  tab = open_tab("/")
  tab.type("Board name", " Spring sale ")
  tab.press("enter")
  tab.reload()
  expect tab.value("Board name") == "Spring sale"
}
