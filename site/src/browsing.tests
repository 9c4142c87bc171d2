// Steps that the page tests share.
import test_tabs { BrowserTab, css }
import ./card { Stage }

// The letters of the cards in each column, as in "DC | B | A | ".
pub fn layout(tab: BrowserTab) -> Text {
  Stage.all
    .map(stage => tab.texts(css("[data-stage={stage.name}] article .letter")).join(""))
    .join(" | ")
}

pub fn add_draft(tab: BrowserTab, words: Str) {
  tab.type("New headline", words)
  tab.click("Add draft")
}

pub fn on_card(tab: BrowserTab, letter: Str, part: Str) -> Text {
  tab.texts(css("[data-card={letter}] {part}")).join(" | ")
}

pub fn choose(tab: BrowserTab, letter: Str, item: Str) {
  tab.click("Actions for {letter}")
  tab.click(item)
}

pub fn edit_words(tab: BrowserTab, letter: Str, words: Str) {
  choose(tab, letter, "Edit the words")
  tab.type(css("dialog textarea"), words)
  tab.press("enter")
}

pub fn click_outside_dialog(tab: BrowserTab) {
  tab.point_at(css("dialog"), -10.0, 10.0)
  tab.pointer_down()
  tab.pointer_up()
}

pub const paste_field = "Rows from a spreadsheet or an export"

pub fn save_rows(tab: BrowserTab, rows: Str) {
  tab.click("Add counts")
  tab.type(paste_field, rows)
  tab.click(css("dialog form:has(textarea) .primary"))
}
