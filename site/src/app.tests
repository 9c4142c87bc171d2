import test_tabs { css, open_tab }
import ./browsing { add_draft, layout }

with test_tabs

test "a first visit shows the example" { expect layout(open_tab("/")) == "HGF | DE | BA | C" }

test "a new draft goes on top, and is still there after a reload" {
  tab = open_tab("/")
  tab.type("New headline", "   ")
  expect tab.is_disabled("Add draft")
  add_draft(tab, "  Rise   and shine ")
  expect tab.value("New headline") == ""
  tab.reload()
  expect layout(tab) == "IHGF | DE | BA | C"
  expect tab.texts(css("[data-card=I] h3")) == ["Rise and shine"]
}
