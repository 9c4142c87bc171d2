import test_tabs { css, open_tab }
import ./browsing {
  add_draft, choose, from_board_menu, letters_by_column, on_card, save_rows, skip_reasons,
}

with test_tabs

test "a newcomer goes from an empty board to a kept headline" {
  tab = open_tab("/")
  tab.click("Start my own board")
  expect letters_by_column(tab) == " |  |  | " and tab.count(css(".hint")) == 4
  add_draft(tab, "Old faithful")
  add_draft(tab, "Young hopeful")
  choose(tab, "B", "Start a trial")
  expect tab.is_visible(
    "A challenger needs a favorite. First move the headline that you run now to Kept."
  )

  tab.drag(css("[data-card=A] h3"), css("[data-stage=kept] .cards"))
  tab.drag(css("[data-card=B] h3"), css("[data-stage=testing] .cards"))
  tab.click("+50%")
  tab.type("Shared days, at least", "2")
  tab.type("First day", "2027-02-28")
  tab.click("Start the trial")
  save_rows(tab, "today,A,9000,270\ntoday,B,9000,450")
  expect on_card(tab, "B", ".advice") == "Continue"
  save_rows(tab, "yesterday,A,100,3\nyesterday,B,100,5")
  tab.click("Keep B")
  expect letters_by_column(tab) == " |  | BA | "
}

test "a board with someone's work on it is only replaced if they agree" {
  tab = open_tab("/")
  add_draft(tab, "Mine")
  tab.click("Start my own board")
  tab.click("Cancel")
  expect letters_by_column(tab) == "IHGF | DE | BA | C"
  from_board_menu(tab, "Start an empty board")
  tab.click("Replace it")
  expect letters_by_column(tab) == " |  |  | "
  tab.click("Add counts")
  expect tab.has_text(css("dialog"), "Nothing is running yet.")
  tab.click("Close")
  from_board_menu(tab, "Show the example")
  expect letters_by_column(tab) == "HGF | DE | BA | C"
}

test "a backup opens in another browser, unless it breaks a rule" {
  tab = open_tab("/")
  tab.click("Keep D")
  from_board_menu(tab, "Back up or restore")
  tab.click("Download a backup")
  backup = tab.downloads()[0].text()

  other = open_tab("/", browser: "laptop")
  other.add_file("good.json", "application/json", backup.bytes)
  (part, forged) =
    each((`"clicks":44`, `"clicks":4400`), (`"first_day":"2027-02-21"`, `"first_day":"2027-02-22"`))
  other.add_file("bad.json", "application/json", backup.replace(part, forged).bytes)
  from_board_menu(other, "Back up or restore")
  other.type(css("input[type=file]"), "bad.json")
  expect other.is_visible("That file isn't a backup of a board, or it's damaged.")
  other.type(css("input[type=file]"), "good.json")
  expect letters_by_column(other) == "HGF | E | DBA | C"
  expect on_card(other, "E", ".rates") == on_card(tab, "E", ".rates")
}

// An earlier build wrote this. C was edited from B on Mar 1, and has counts for that day.
const old_backup = """
  \{"name":"","board":\{"cards":[
  [1,\{"id":1,"words":"Fresh bread","stage":"kept","counts":\{}}],
  [2,\{"id":2,"words":"Warm bread","stage":"retired",
  "plan":\{"first_day":"2027-02-20","views":2000,"days":2},"counts":\{},"rival":1}],
  [3,\{"id":3,"words":"Warm by six","stage":"testing",
  "plan":\{"first_day":"2027-03-01","views":2000,"days":2},
  "counts":\{"2027-03-01":\{"views":1000,"clicks":50}},"reworded_from":2,"edited_on":"2027-03-01"}]
  ],"favorite_id":1,"places":3,"next_id":4},"order":[2,3,1],"is_example":false}
  """

test "an older backup or saved board opens with its plan and its counts for the day of an edit" {
  tab = open_tab("/")
  if each(false, true) {
    tab.store(:unsent, "workspace", old_backup)
    tab.reload()
  } else {
    tab.add_file("old.json", "application/json", old_backup.bytes)
    from_board_menu(tab, "Back up or restore")
    tab.type(css("input[type=file]"), "old.json")
  }

  expect letters_by_column(tab) == " | C | A | B"
  save_rows(tab, "today,A,1000,40")
  expect on_card(tab, "C", ".amounts") == "1,000 of 2,000 views each · 1 of 2 shared days"
  expect on_card(tab, "C", ".rates") == "5.00% clicked, against 4.00% for A"

  // It still knows that C's words were edited.
  tab.paste("Add counts", "today,WARM BY SIX,9,1")
  expect skip_reasons(tab) == ["C was edited, so match its capitals or use its letter."]
}

test "a saved board that can't be read isn't silently swapped for the example" {
  tab = open_tab("/")
  tab.store(:unsent, "workspace", "not a board")
  tab.reload()
  expect tab.has_text(css("aside"), "Your saved board couldn't be read")
}
