import test_tabs { BrowserTab, css, open_tab }
import ./browsing { add_draft, choose, layout, on_card, save_rows }

with test_tabs

fn from_menu(tab: BrowserTab, item: Str) {
  tab.click("Board menu")
  tab.click(item)
}

test "a newcomer goes from an empty board to a kept headline" {
  tab = open_tab("/")
  tab.click("Start my own board")
  expect layout(tab) == " |  |  | " and tab.count(css(".hint")) == 4
  add_draft(tab, "Old faithful")
  add_draft(tab, "Young hopeful")
  choose(tab, "B", "Start a trial")
  expect tab.is_visible(
    "A challenger needs a favorite. First move the headline that you run now to Kept."
  )

  tab.drag(css("[data-card=A] h3"), css("[data-stage=kept] .cards"))
  tab.drag(css("[data-card=B] h3"), css("[data-stage=testing] .cards"))
  tab.click("+50%")
  tab.type("Shared days, at least", "2")
  tab.type("First day", "2027-02-28")
  tab.click("Start the trial")
  save_rows(tab, "today,A,9000,270\ntoday,B,9000,450")
  expect on_card(tab, "B", ".advice") == "Continue"
  save_rows(tab, "yesterday,A,100,3\nyesterday,B,100,5")
  tab.click("Keep B")
  expect layout(tab) == " |  | BA | "
}

test "a board with someone's work on it is only replaced if they agree" {
  tab = open_tab("/")
  add_draft(tab, "Mine")
  tab.click("Start my own board")
  tab.click("Cancel")
  expect layout(tab) == "IHGF | DE | BA | C"
  from_menu(tab, "Start an empty board")
  tab.click("Replace it")
  expect layout(tab) == " |  |  | "
  tab.click("Add counts")
  expect tab.has_text(css("dialog"), "Nothing is running yet.")
  tab.click("Close")
  from_menu(tab, "Show the example")
  expect layout(tab) == "HGF | DE | BA | C"
}

test "a backup opens in another browser, unless it breaks a rule" {
  tab = open_tab("/")
  tab.click("Keep D")
  from_menu(tab, "Back up or restore")
  tab.click("Download a backup")
  backup = tab.downloads()[0].text()

  other = open_tab("/", browser: "laptop")
  other.add_file("good.json", "application/json", backup.bytes)
  (part, forged) =
    each((`"clicks":44`, `"clicks":4400`), (`"first_day":"2027-02-21"`, `"first_day":"2027-02-22"`))
  other.add_file("bad.json", "application/json", backup.replace(part, forged).bytes)
  from_menu(other, "Back up or restore")
  other.type(css("input[type=file]"), "bad.json")
  expect other.is_visible("That file isn't a backup of a board, or it's damaged.")
  other.type(css("input[type=file]"), "good.json")
  expect layout(other) == "HGF | E | DBA | C"
  expect on_card(other, "E", ".rates") == on_card(tab, "E", ".rates")
}

test "a saved board that can't be read isn't silently swapped for the example" {
  tab = open_tab("/")
  tab.store(:unsent, "workspace", "not a board")
  tab.reload()
  expect tab.has_text(css("aside"), "Your saved board couldn't be read")
}
