import test_tabs { BrowserTab, css }
import ./browsing {
  choose_report_columns, on_card, open_trial, paste_field, paste_report, preview_results,
  preview_rows,
}

with test_tabs

const by_device = "today,A,Mobile,500,20,4%\ntoday,A,Desktop,400,20,5%"

fn open_with_columns_chosen() -> BrowserTab {
  tab = open_trial()
  paste_report(tab, by_device)
  choose_report_columns(tab)
  tab.click("Device")
  tab
}

test "chosen columns are remembered for their header, until they're changed" {
  tab = open_with_columns_chosen()
  tab.click("Save 2 rows")
  expect on_card(tab, "A", ".record") == "4.44% clicked, on the one day that it has run."
  tab.reload()
  paste_report(tab, by_device)
  expect preview_results(tab).last() == "Already there · total of 2 parts"
  expect tab.is_disabled("Save 0 rows") and not tab.is_visible("Device")
  tab.click("Columns")
  tab.click("Device")
  tab.click("Save the choices")
  paste_report(tab, by_device)
  expect tab.is_visible("3 rows will be skipped.") and not tab.is_checked("Device")
}

test "Escape leaves the choices with the paste, and Cancel drops them, and neither saves them" {
  tab = open_with_columns_chosen()
  tab.press("escape")
  tab.click("Add counts")
  expect tab.is_visible("Save 2 rows")
  tab.click("Cancel")
  tab.click("Add counts")
  expect tab.is_visible("4 rows will be skipped.")
  tab.click("Cancel")
  expect tab.is_disabled("Undo")
}

test "the other form's Cancel drops them too" {
  tab = open_with_columns_chosen()
  tab.click("Type one day")
  tab.click("Cancel")
  tab.click("Add counts")
  tab.click("Paste rows")
  expect tab.is_visible("4 rows will be skipped.")
}

test "a choice isn't saved with another paste" {
  tab = open_with_columns_chosen()
  tab.type(paste_field, "today,B,100,3")
  expect tab.count(css(".column-fields")) == 0
  tab.click("Save 1 row")
  paste_report(tab, by_device)
  expect tab.is_visible("4 rows will be skipped.")
}

test "recognized columns can be changed, and nothing is saved while two are the same" {
  tab = open_trial()
  tab.paste("Add counts", "Date,Headline,Views,Clicks,Unique clicks\ntoday,A,100,9,7")
  tab.click("Columns")
  tab.type("Clicks column", "Views")
  expect tab.is_visible("Choose four different columns.") and tab.is_disabled("Save 0 rows")
  tab.type("Clicks column", "Unique clicks")
  expect preview_rows(tab) == ["2|A · Fresh bread|Mar 1, 2027|100|7|New"]
}

test "of two columns that fit, the first is taken, and a blank or repeated name gets its number" {
  tab = open_trial(days: 1)
  tab.paste(
    "Add counts",
    """
      Day,Headline,Views,Impressions,Clicks,,Clicks
      2027-02-24,A,300,1000,90,x,40
      """,
  )
  expect tab.count(css("details[open]")) == 0
  expect preview_rows(tab) == ["2|A · Fresh bread|Feb 24, 2027|300|90|New"]
  tab.click("Columns")
  expect tab.texts(css(".roles label:last-child option"))[4..]
    == ["Clicks (column 5)", "Column 6", "Clicks (column 7)"]
  tab.type("Views column", "Impressions")
  tab.type("Clicks column", "Clicks (column 7)")
  expect preview_rows(tab) == ["2|A · Fresh bread|Feb 24, 2027|1,000|40|New"]
}
