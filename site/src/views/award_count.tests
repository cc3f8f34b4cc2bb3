import test_tabs { css }
import ./steps { read, save_award_count, set_awards, start }

with test_tabs

test "another award brings back someone who was out, but there can't be one for everybody" {
  tab = start()
  _ = read(tab, at_most: 5)
  set_awards(tab, 5)
  expect tab.is_visible("Save") and tab.texts(css(".counts dd")) == ["1", "3", "1"]
  save_award_count(tab, 4)
  expect tab.texts(css(".counts dd")) == ["3", "2", "0"]
  expect tab.has_text(css(".toasts"), "is back in the running.")
}
