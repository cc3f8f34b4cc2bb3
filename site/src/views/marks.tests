import test_tabs { css }
import ./steps { read, start }

with test_tabs

test "the marks are listed with the latest first" {
  tab = start()
  tab.click("Marks")
  expect tab.is_visible("You haven't marked anything yet.")
  tab.click("Read")
  latest_first = read(tab, at_most: 6).reversed()
  tab.click("Marks")
  expect tab.texts(css(".excerpt")) == latest_first
  expect tab.texts(css(".question")) == ["Plan", "Need", "Need", "Need", "Need", "Need"]
  for at, mark in tab.texts(css(".given")) { expect latest_first[at].ends_with(" {mark}") }
}

test "an answer is found by its words, and a correction says what it changed" {
  tab = start()
  _ = read(tab, at_most: 5)
  tab.click("Marks")
  tab.type("Search", "laptop")
  tab.click("Change")
  tab.click("Give 3")
  expect tab.is_visible("The mark is now 3. Nobody's standing has changed.")
  tab.click("Change")
  tab.click("Give 0")
  expect tab.has_text(css(".toasts"), "is now out.")
  tab.click("Change")
  tab.click("Leave it as it is")
  expect tab.texts(css(".given")) == ["0 at first 2"]
}

test "a correction shows its own question, answer, scale and mark" {
  (search, heading, answer, full_marks, mark) =
    each(("rent", "Need", "[hidden] pays rent 5", 5, "5"), ("art", "Plan", "Art 2", 2, "2"))
  tab = start()
  _ = read(tab)
  tab.click("Marks")
  tab.type("Search", search)
  tab.click("Change")
  expect tab.texts(css("dialog h2, dialog .answer")) == [heading, answer]
  expect tab.count(css("dialog .mark")) == full_marks + 1
  expect tab.texts(css("dialog [aria-pressed=true]")) == [mark]
}
