// Steps that the page tests share.
import json
import test_tabs { BrowserTab, css, open_blank_tab }
import time { Date }
import ./board { Board }
import ./card { CardId, Stage, Words }
import ./fixtures { report_header }
import ./plan { Days, Plan, Sample }
import ./workspace { Workspace }

// The letters of the cards in each column, as in "DC | B | A | ".
pub fn letters_by_column(tab: BrowserTab) -> Text {
  Stage.all
    .map(stage => tab.texts(css("[data-stage={stage.name}] article .letter")).join(""))
    .join(" | ")
}

pub fn add_draft(tab: BrowserTab, words: Str) {
  tab.type("New headline", words)
  tab.click("Add draft")
}

pub fn on_card(tab: BrowserTab, letter: Str, part: Str) -> Text {
  tab.texts(css("[data-card={letter}] {part}")).join(" | ")
}

// A challenger's advice, lift and range.
pub fn verdict(tab: BrowserTab, letter: Str) -> Text {
  [".advice", ".estimate", ".range"].map(part => on_card(tab, letter, part)).join(" | ")
}

pub fn choose(tab: BrowserTab, letter: Str, item: Str) {
  tab.click("Actions for {letter}")
  tab.click(item)
}

pub fn from_board_menu(tab: BrowserTab, item: Str) {
  tab.click("Board menu")
  tab.click(item)
}

pub fn edit_words(tab: BrowserTab, letter: Str, words: Str) {
  choose(tab, letter, "Edit the words")
  tab.type(css("dialog textarea"), words)
  tab.press("enter")
}

pub fn click_outside_dialog(tab: BrowserTab) {
  tab.point_at(css("dialog"), -10.0, 10.0)
  tab.pointer_down()
  tab.pointer_up()
}

pub const paste_field = "Rows from a spreadsheet or an export"

// Presses the paste form's Save, whatever number of rows it gives.
pub fn save_paste(tab: BrowserTab) { tab.click(css("dialog form:has(textarea) .primary")) }

pub fn save_rows(tab: BrowserTab, rows: Str) {
  tab.click("Add counts")
  tab.type(paste_field, rows)
  save_paste(tab)
}

pub fn open_board(board: Board, language: Str = "en-US") -> BrowserTab {
  tab = open_blank_tab()
  tab.set_language(language)
  tab.visit("/")
  tab.store(:unsent, "workspace", json.encode(Workspace { board }))
  tab.reload()
  tab
}

// Opens a new board. A is the favorite, and B has challenged it with this plan.
pub fn open_trial(
  views: Sample = 2000,
  days: Days = 2,
  favorite: Words = "Fresh bread",
  challenger: Words = "Warm bread",
  since: Str = "2027-02-20",
  language: Str = "en-US",
) -> BrowserTab {
  first_day = Date.parse(since) else panic("it's a date")
  var board = Board()
  board.keep(board.add_draft(favorite))
  board.start(board.add_draft(challenger), Plan { first_day, views, days })
  open_board(board, language: language)
}

pub fn saved_text(tab: BrowserTab) -> Text? { tab.stored(:unsent, "workspace") }

pub fn saved_workspace(tab: BrowserTab) -> Workspace {
  json.decode<Workspace>(saved_text(tab) else "")
}

// Gives a tab what one in another browser has saved, without telling its page.
pub fn change_unheard(tab: BrowserTab, other: BrowserTab) {
  tab.store(:unsent, "workspace", saved_text(other), is_heard: false)
}

// A card's saved days, as in "02-20 1000/40".
pub fn counts_of(tab: BrowserTab, id: CardId) -> Text {
  days = saved_workspace(tab).board.cards[id].counts
    .map((day, it) => "{"{day}"[5..]} {it.views}/{it.clicks}")
  days.sorted().join(", ")
}

// Saves A's and B's counts for a day of February. Each is views and clicks, as in "1000,40".
pub fn save_day(tab: BrowserTab, day: Int, for_a: Str, for_b: Str) {
  save_rows(tab, "2027-02-{day},A,{for_a}\n2027-02-{day},B,{for_b}")
}

// Why a row is skipped if it's too early for edited words, which begin on this day of March.
pub fn too_early(day: Int) -> Text {
  "Its words were edited, so it takes counts from Mar {day}, 2027. If they were really running before that, add them as a new draft."
}

// The skipped rows come first.
pub fn preview_rows(tab: BrowserTab) -> List<Text> {
  tab.texts(css(".preview td span")).chunks(6).map(cells => cells.join("|"))
}

// The preview's last column.
pub fn preview_results(tab: BrowserTab) -> List<Text> {
  preview_rows(tab).map(row => "{row.cut_last('|').1 else row}")
}

pub fn skip_reasons(tab: BrowserTab) -> List<Text> { tab.texts(css(".preview td .danger")) }

pub fn paste_report(tab: BrowserTab, rows: Str) {
  tab.paste("Add counts", "Ad performance\n{report_header}\n{rows}")
}

pub fn choose_report_columns(tab: BrowserTab) {
  tab.type("Header line", "Line 2: {report_header.replace(",", ", ")}")
  tab.type("Date column", "Reporting starts")
  tab.type("Headline column", "Ad name")
  tab.type("Views column", "Impr.")
  tab.type("Clicks column", "Clicks (all)")
}
