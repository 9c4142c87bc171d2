import test_tabs { BrowserTab, open_tab }
import ./browsing { add_draft, change_unheard, choose, edit_words, letters_by_column, save_rows }

with test_tabs

// Opens one of the page's questions, and returns the label of its yes.
fn ask_any(tab: BrowserTab) -> Text {
  (menu, item, yes) = each(
    ("Actions for B", "Move to Retired", "Hand over"),
    ("Actions for E", "Make it the favorite", "Keep it anyway"),
    ("Board menu", "Start an empty board", "Replace it"),
  )
  tab.click(menu)
  tab.click(item)
  yes
}

test "a yes does nothing if another tab changed the board while it was asked" {
  set_time_limit(120s)
  (tab, other) = (open_tab("/"), open_tab("/"))
  add_draft(tab, "Mine")
  yes = ask_any(tab)
  match each(0..3) {
    0 => edit_words(other, "E", "Why is my loaf so dense?")
    1 => choose(other, "D", "Pause its trial")
    else => save_rows(other, "today,B,9000,900\ntoday,D,9000,90")
  }

  before = letters_by_column(other)
  tab.click(yes)
  expect letters_by_column(tab) == before and letters_by_column(other) == before
  expect tab.is_visible("The board changed in another tab, so nothing was done. Look again.")
}

test "nor does it if this tab has yet to hear of that change" {
  (tab, other) = (open_tab("/"), open_tab("/", browser: "laptop"))
  add_draft(tab, "Mine")
  yes = ask_any(tab)
  choose(other, "D", "Pause its trial")
  change_unheard(tab, other)
  tab.click(yes)
  expect letters_by_column(tab) == letters_by_column(other)
}
