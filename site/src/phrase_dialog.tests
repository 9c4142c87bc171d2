import test_tabs { BrowserTab, css, open_tab, wait }
import ./board { Board }
import ./browsing {
  add_draft, change_unheard, choose, edit_words, from_board_menu, letters_by_column, on_card,
  open_board, open_trial, preview_rows, saved_text, skip_reasons, too_early,
}
import ./card { Words }

with test_tabs

const headlines: List<Text> = [
  "Bread at six",
  "Try Crumb Club",
  "Crumb Club: join Crumb Club today",
  "Sooo fresh, the crumb club",
  "Crumb Clubs near you",
  "Crumb Club",
  "Crumb Club is back",
]

// A is the favorite, G is retired, and the rest are drafts.
fn open_crumb_club() -> BrowserTab {
  var board = Board()
  for words in headlines { board.add_draft(Words(words)) }
  board.keep(1)
  board.retire(7)
  open_board(board)
}

fn set_up(tab: BrowserTab, old_phrase: Str = "Crumb Club", new_phrase: Str = "Loaf Plan") {
  from_board_menu(tab, "Replace a phrase")
  tab.type("Old phrase", old_phrase)
  tab.type("New phrase", new_phrase)
}

// The listed cards, with a minus before each that's unchecked.
fn listed(tab: BrowserTab) -> Text {
  letters = tab.texts(css(".changes .letter"))
  letters.map(it => if tab.is_checked("Change {it}") { it } else { "-{it}" }).join(" ")
}

fn words_of(tab: BrowserTab, letters: Str = "A B C D E F G") -> List<Text> {
  letters.split(' ').list().map(letter => on_card(tab, letter, "h3"))
}

test "a phrase is replaced in every checked card, as one step that's saved" {
  tab = open_crumb_club()
  set_up(tab)
  renamed: List<Text> = [
    "Try Loaf Plan",
    "Loaf Plan: join Loaf Plan today",
    "Loaf Plans near you",
    "Loaf Plan",
  ]
  expect listed(tab) == "B C E F -G"
  expect tab.texts(css(".before")) == [1, 2, 4, 5, 6].map(at => headlines[at])
  expect tab.texts(css(".after")) == renamed + ["Loaf Plan is back"]
  tab.click("Save 4 headlines")
  expect words_of(tab, letters: "B C E F") == renamed
  expect words_of(tab, letters: "A D G") == [0, 3, 6].map(at => headlines[at])
  tab.click("Undo")
  expect words_of(tab) == headlines and tab.is_disabled("Undo")
  tab.click("Redo")
  expect words_of(tab, letters: "B C E F") == renamed
  tab.reload()
  expect words_of(tab, letters: "B C E F") == renamed
    and letters_by_column(tab) == "FEDCB |  | A | G"
}

test "an unchecked card keeps its words, and a retired one can be checked" {
  tab = open_crumb_club()
  set_up(tab)
  tab.click("Change C")
  tab.click("Change G")
  tab.click("Save 4 headlines")
  expect words_of(tab, letters: "C G") == ["Crumb Club: join Crumb Club today", "Loaf Plan is back"]
  expect letters_by_column(tab) == "FEDCB |  | A | G"
}

test "new text isn't searched again, and matches don't overlap" {
  tab = open_crumb_club()
  set_up(tab, old_phrase: "Club", new_phrase: "Club Card")
  tab.click("Save 4 headlines")
  expect words_of(tab, letters: "C E")
    == ["Crumb Club Card: join Crumb Club Card today", "Crumb Club Cards near you"]
  set_up(tab, old_phrase: "oo", new_phrase: "o")
  expect listed(tab) == "D"
  tab.click("Save 1 headline")
  expect words_of(tab, letters: "D") == ["Soo fresh, the crumb club"]
}

test "the new phrase may be empty, but no card is left with no words" {
  tab = open_crumb_club()
  set_up(tab, new_phrase: "")
  expect listed(tab) == "B C E -F -G" and tab.is_disabled("Change F")
  expect tab.texts(css(".changes .danger")) == ["It would have no words, so it can't be changed."]
  tab.click("Save 3 headlines")
  expect words_of(tab, letters: "B C E F") == ["Try", ": join today", "s near you", "Crumb Club"]
}

test "the dialog says why there's nothing to save" {
  tab = open_crumb_club()
  (old_phrase, reason) = each(
    ("Rye", "No card would change."),
    ("  ", "The old phrase is blank. Type it just as it's written, capitals and all."),
    ("Crumb Club", "No card would change."),
    ("Club", "No card is checked, so there's nothing to save."),
  )
  set_up(tab, old_phrase: old_phrase, new_phrase: "Crumb Club")
  if old_phrase == "Club" {
    for letter in ["B", "C", "E", "F"] { tab.click("Change {letter}") }
  }

  tab.press_in("New phrase", "enter")
  expect tab.is_visible(reason) and tab.is_disabled("Save 0 headlines")
}

test "Cancel changes nothing, and the dialog starts afresh" {
  tab = open_crumb_club()
  set_up(tab)
  tab.click("Change G")
  if each(false, true) { tab.click("Cancel") } else { tab.press("escape") }
  expect words_of(tab) == headlines and tab.is_disabled("Undo")
  set_up(tab)
  expect listed(tab) == "B C E F -G"
}

test "a checkbox stays as it was set while the phrases are retyped" {
  tab = open_crumb_club()
  set_up(tab, new_phrase: "")
  tab.click("Change C")
  tab.click("Change G")
  tab.type("Old phrase", "Rye")
  tab.type("Old phrase", "Crumb Club")
  tab.type("New phrase", "Loaf Plan")
  expect listed(tab) == "B -C E F G"
}

test "Enter goes from the old phrase to the new one, and saves from there" {
  tab = open_crumb_club()
  set_up(tab)
  tab.press_in("Old phrase", "enter")
  expect tab.is_focused("New phrase")
  tab.press("enter")
  expect words_of(tab, letters: "B") == ["Try Loaf Plan"]
}

test "it fits a phone, even with a very long word" {
  tab = open_crumb_club()
  tab.resize(390, 800)
  set_up(tab, new_phrase: each("Loaf Plan", "Sourdough".repeat(12)))
  for box in ["html", "dialog", ".changes"] { expect not tab.overflows_horizontally(css(box)) }
  for control in [
    "Old phrase", "New phrase", "Change B", "Change G", "Cancel", "Save 4 headlines",
  ] {
    box = tab.bounding_box(control)
    expect box.x >= 0.0 and box.x + box.width <= 390.0
  }

  for row in 1..=5 {
    for side in ["before", "after"] {
      words = css(".changes tbody tr:nth-child({row}) .{side}")
      box = tab.bounding_box(words)
      expect box.x >= 0.0 and box.x + box.width <= 390.0 and not tab.overflows_horizontally(words)
    }
  }

  tab.click("Change G")
  tab.click("Save 5 headlines")
  expect not on_card(tab, "G", "h3").contains("Crumb")
}

test "a long list shows every card that will be saved" {
  var board = Board()
  for number in 1..=31 { board.add_draft(Words("Crumb Club {number}")) }
  tab = open_board(board)
  set_up(tab)
  expect tab.texts(css(".after")) == List.filled_by(31, at => "Loaf Plan {at + 1}")
  expect tab.is_visible("Save 31 headlines")
}

test "cards that have run end up just as if each had been edited by hand" {
  (tab, by_hand) = (open_tab("/"), open_tab("/", browser: "laptop"))
  choose(tab, "E", "Pause its trial")
  choose(by_hand, "E", "Pause its trial")
  for letter in ["A", "B", "C", "D", "E", "F", "G", "H"] {
    edit_words(by_hand, letter, on_card(by_hand, letter, "h3").replace("e", "E"))
    if letter == "B" { by_hand.click("Cancel") }
  }

  set_up(tab, old_phrase: "e", new_phrase: "E")
  tab.click("Change C")
  expect tab.texts(css(".outcome")) == [
    "New words become a fresh draft, with no clicks, whose trial can begin on Mar 2, 2027. A stays as it is.",
    "New words haven't won anything. B stays the favorite, and they get a card of their own, with no clicks. Their trial can begin on Mar 2, 2027.",
    "New words become a fresh draft, with no clicks, whose trial can begin on Mar 2, 2027. C stays as it is.",
    "New words start a new trial on Mar 2, 2027, with the same sample size and no clicks. D retires with its counts.",
    "New words become a fresh draft, with no clicks, whose trial can begin on Mar 2, 2027. E retires with its counts.",
  ]
  tab.click("Save 8 headlines")
  expect letters_by_column(tab) == "KJIMHGF | L | BA | EDC" and tab.count(css("dialog")) == 0
  expect saved_text(tab) == saved_text(by_hand)
  tab.click("Undo")
  expect letters_by_column(tab) == "EHGF | D | BA | C"
}

test "new words take no earlier clicks, even by a name, or if the dialog was open overnight" {
  tab = open_trial()
  tab.paste("Add counts", "today,Ad,100,3")
  tab.type("Card for Ad", "B · Warm bread")
  tab.click("Save 1 row")
  set_up(tab, old_phrase: "bread", new_phrase: "rye")
  wait(24h)
  tab.click("Save 2 headlines")
  expect letters_by_column(tab) == " | C | A | B"
  wait(24h)
  tab.paste("Add counts", "yesterday,A,9,1\nyesterday,Ad,9,1\ntoday,Ad,9,1")
  expect skip_reasons(tab) == [too_early(3), "B isn't running."]
  expect preview_rows(tab).last() == "3|C · Warm rye|Mar 3, 2027|9|1|New"
}

test "the preview follows another tab's changes, and an unchecked card stays unchecked" {
  tab = open_crumb_club()
  other = open_tab("/")
  set_up(tab)
  tab.click("Change C")
  edit_words(other, "B", "Love Crumb Club")
  edit_words(other, "C", "Join Crumb Club")
  choose(other, "E", "Delete")
  choose(other, "F", "Move to Retired")
  expect listed(tab) == "B -C -F -G" and tab.texts(css(".after"))[0] == "Love Loaf Plan"
  tab.click("Save 1 headline")
  expect words_of(other, letters: "B C F") == ["Love Loaf Plan", "Join Crumb Club", "Crumb Club"]
}

test "nothing is saved if the preview had yet to hear of another tab's change" {
  tab = open_crumb_club()
  other = open_tab("/", browser: "laptop")
  other.store(:unsent, "workspace", saved_text(tab))
  set_up(tab)
  change = each(0..4)
  match change {
    0 => edit_words(other, "E", "Love Crumb Club")
    1 => choose(other, "E", "Delete")
    2 => choose(other, "E", "Move to Retired")
    else => add_draft(other, "Love Crumb Club")
  }

  change_unheard(tab, other)
  tab.click("Save 4 headlines")
  expect saved_text(tab) == saved_text(other)
  expect tab.is_visible("The board changed in another tab, so look again.")
  expect listed(tab) == ["B C E F -G", "B C F -G", "B C -E F -G", "B C E F -G H"][change]
}
