import test_tabs { BrowserTab, css, open_tab }
import ./browsing { on_card, save_rows }

with test_tabs

// A lane's last twelve days, each as the first letter of its mark.
fn marks(tab: BrowserTab, letter: Str) -> Text {
  List
    .filled_by(12, index => {
      mark = tab.attribute(css("[data-lane={letter}] .day:nth-child({17 + index})"), "data-mark")
      "{(mark else ".").first_bytes(1)}"
    })
    .join("")
}

test "each lane marks the days that were shared, and those that weren't" {
  tab = open_tab("/")
  save_rows(tab, "today,E,200,9")
  expect tab.texts(css(".lane .letter")) == ["B", "D", "E", "A", "C"]
  expect marks(tab, "B") == "fff.ffff...."
  expect marks(tab, "D") == "sssassss...."
  expect marks(tab, "E") == "...assss...a"
  expect tab.attribute(css("[data-lane=E] .day:last-child"), "data-tip")
    == "Mar 1: 4.50% of 200 views"
  expect tab.texts(css(".weeks span")) == ["Feb 2", "Feb 9", "Feb 16", "Feb 23", "Today"]
  expect on_card(tab, "E", ".left-out") == "2 days left out"
}
