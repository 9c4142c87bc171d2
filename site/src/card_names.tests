import test_tabs { BrowserTab, css }
import ./browsing { choose, edit_words, open_trial }

with test_tabs

// The row is bad, so the name is saved with no counts.
fn give_name(tab: BrowserTab, day: Str, card: Str) {
  tab.paste("Add counts", "{day},Ad,n/a,n/a")
  if not tab.is_visible("Card for Ad") { tab.click("Your tool's names") }
  tab.type("Card for Ad", card)
  tab.click("Save the choices")
}

test "Evidence lists a name's days before there are counts, and removes it from that card alone" {
  tab = open_trial()
  expect not tab.is_visible("Evidence for B")
  give_name(tab, "2027-02-20", "B · Warm bread")
  give_name(tab, "2027-02-23", "A · Fresh bread")
  give_name(tab, "2027-02-24", "B · Warm bread")
  tab.click("Evidence for B")
  expect tab.texts(css(".card-names small"))
    == ["from Feb 20, 2027 to Feb 22, 2027; from Feb 24, 2027"]
  tab.click("Remove Ad")
  expect tab.count(css(".card-names")) == 0
  tab.click("Close")
  tab.click("Evidence for A")
  expect tab.texts(css(".card-names small")) == ["on Feb 23, 2027"]
  tab.click("Close")
  tab.click("Undo")
  expect tab.is_visible("Evidence for B")
}

test "a favorite with no counts keeps its names through an edit, and once it's a draft again" {
  tab = open_trial()
  give_name(tab, "2027-02-20", "A · Fresh bread")
  edit_words(tab, "A", "Rye")
  choose(tab, "B", "Make it the favorite")
  tab.click("Keep it anyway")
  tab.drag(css("[data-card=A] h3"), css("[data-stage=draft] .cards"))
  expect tab.count(css("[data-stage=draft] [data-card=A]")) == 1
  tab.click("Evidence for A")
  expect tab.texts(css(".card-names span")) == ["Ad"]
}
