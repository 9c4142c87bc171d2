import test_tabs { BrowserTab, css, open_tab }
import ./browsing {
  change_unheard, edit_words, on_card, open_trial, paste_field, preview_rows, saved_text,
}
import ./fixtures { report_header }

with test_tabs

test "a name's day starts as the earliest of its rows, and its saved meaning is shown" {
  tab = open_trial()
  tab.paste("Add counts", "2027-02-23,Ad,100,3\n2027-02-22,Ad,90,2\nTotal,Ad,190,5")

  // The line of totals could be a header, so Columns asks first.
  expect open_sections(tab) == ["Columns"]
  tab.click("Your tool's names")
  expect tab.value("First day for Ad") == "2027-02-22"
  tab.type("Card for Ad", "B · Warm bread")
  tab.click("Save 2 rows")
  tab.paste("Add counts", "2027-02-25,Ad,100,3")
  expect not tab.is_visible("Card for Ad")
  tab.click("Your tool's names")
  expect tab.is_visible("B from Feb 22, 2027")
  tab.type("Card for Ad", "A · Fresh bread")
  tab.type("First day for Ad", "2027-02-26")
  expect preview_rows(tab) == ["1|B · Warm bread|Feb 25, 2027|100|3|New"]
  tab.click("Save 1 row")
  tab.paste("Add counts", "2027-02-26,Ad,100,3")
  tab.click("Your tool's names")
  expect tab.is_visible("B from Feb 22, 2027 to Feb 25, 2027; A from Feb 26, 2027")
}

test "only the running cards are offered" {
  tab = open_tab("/")
  tab.paste("Add counts", "today,Ad,100,3")
  expect tab.texts(css("option")).map(text => text.cut(' ').0) == ["No", "B", "D", "E"]
}

test "a name isn't saved by Cancel, or with a paste that doesn't have it" {
  tab = open_trial()
  tab.paste("Add counts", "today,Ad,100,3")
  tab.type("Card for Ad", "B · Warm bread")
  if each(false, true) {
    tab.click("Cancel")
  } else {
    tab.type(paste_field, "today,A,100,3")
    tab.click("Save 1 row")
  }

  tab.click("Add counts")
  tab.type(paste_field, "today,Ad,100,3")
  expect tab.is_visible("Not a name") and tab.is_disabled("Save 0 rows")
}

test "a choice lapses if another tab edits or stops its card" {
  tab = open_trial()
  other = open_tab("/")
  (letter, words) = each(("A", "Fresh bread"), ("B", "Warm bread"))
  tab.paste("Add counts", "today,Ad,100,3")
  tab.type("Card for Ad", "{letter} · {words}")
  expect tab.is_visible("Save 1 row")
  edit_words(other, letter, "Rye")
  expect tab.value("Card for Ad") == "" and tab.is_disabled("Save 0 rows")
}

test "a row isn't saved by a meaning that another tab has changed, even unheard" {
  tab = open_trial()
  other = open_tab("/", browser: "laptop")
  other.store(:unsent, "workspace", saved_text(tab))
  tab.paste("Add counts", "today,A,100,3")
  other.paste("Add counts", "yesterday,A,50,1")
  other.click("Your tool's names")
  other.type("Card for A", "B · Warm bread")
  other.click("Save 1 row")
  change_unheard(tab, other)
  tab.click("Save 1 row")
  expect on_card(tab, "A", ".record") == "It has no counts yet."
  expect preview_rows(tab) == ["1|B · Warm bread|Mar 1, 2027|100|3|New"]
}

const new_report = "{report_header}\n2027-02-20,Ad 1,Mobile,500,20,4%"

fn open_sections(tab: BrowserTab) -> List<Text> { tab.texts(css("dialog details[open] > summary")) }

test "the names stay closed while Columns asks for a header, and open once it's chosen" {
  tab = open_trial()
  tab.paste("Add counts", new_report)
  expect open_sections(tab) == ["Columns"]
  tab.type("Header line", "Line 1: {report_header.replace(",", ", ")}")
  tab.type("Date column", "Reporting starts")
  tab.type("Headline column", "Ad name")
  tab.type("Views column", "Impr.")
  expect open_sections(tab) == ["Columns"]
  tab.type("Clicks column", "Clicks (all)")
  expect open_sections(tab) == ["Columns", "Your tool's names"]
  expect tab.count(css(".names select")) == 1 and tab.is_visible("Card for Ad 1")
}

test "they open at once for a plain row" {
  tab = open_trial()
  tab.paste("Add counts", "2027-02-20,Ad 1,500,20")
  expect open_sections(tab) == ["Your tool's names"]
}

test "a choice that's left from another paste doesn't open them for a new report" {
  tab = open_trial()
  tab.paste("Add counts", "2027-02-20,Ad 1,500,20")
  tab.type("Card for Ad 1", "B · Warm bread")
  tab.type(paste_field, new_report)
  expect open_sections(tab) == ["Columns"]
}

test "they can be opened while Columns asks for a header, and don't close as they're used" {
  tab = open_trial()
  tab.paste("Add counts", "When,What,Seen,Taken\ntoday,Ad,100,3")
  expect open_sections(tab) == ["Columns"]
  tab.click("Your tool's names")
  tab.type("Card for Ad", "B · Warm bread")
  tab.type("Card for Ad", "No change")
  expect open_sections(tab) == ["Columns", "Your tool's names"]
}

test "they stay as they were opened or closed by hand, while a column is chosen" {
  tab = open_trial()
  (headline, expected) = each(("A", "Columns, Your tool's names"), ("Ad", "Columns"))
  tab.paste("Add counts", "Date,Headline,Views,Clicks,Unique\ntoday,{headline},100,9,7")
  tab.click("Your tool's names")
  tab.click("Columns")
  tab.type("Clicks column", "Unique")
  expect open_sections(tab).join(", ") == expected
}
