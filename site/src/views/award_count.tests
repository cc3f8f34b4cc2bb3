import test_tabs { css }
import ./steps { read, start }

with test_tabs

test "another award brings back someone who was out, but there can't be one for everybody" {
  tab = start()
  _ = read(tab, at_most: 5)
  tab.click("More")
  tab.click("Change the number of awards")
  tab.type("Number of awards", "5")
  tab.click("Save")
  expect tab.is_visible("Save") and tab.texts(css(".counts dd")) == ["1", "3", "1"]
  tab.type("Number of awards", "4")
  tab.click("Save")
  expect tab.texts(css(".counts dd")) == ["3", "2", "0"]
  expect tab.has_text(css(".toasts"), "is back in the running.")
}
