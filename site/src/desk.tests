import test_tabs { css, wait }
import ./views/steps { erase_competition, fill_in, read, save_rival, shown, start, start_button }

with test_tabs

test "a second tab can't start over the first, and hears when it's erased" {
  (tab, other) = (fill_in(guide: "Need | 1 | 5"), fill_in(guide: "Plan | 1 | 5"))
  tab.click(start_button)
  expect not other.is_visible(start_button)
  expect shown(tab) is not none and shown(tab) == shown(other)
  erase_competition(tab)
  wait(1s)
  expect other.value("Scoring guide") == "Plan | 1 | 5"
  expect other.is_enabled(start_button)
}

test "saved work that can't be read is pointed out, and isn't saved over" {
  tab = fill_in()
  tab.store_file("competitions/old", "not a competition".bytes)
  wait(1s)
  expect tab.has_text(css(".alert"), "Some work that was saved in this browser can't be read.")
  tab.click(start_button)
  expect read(tab, at_most: 1).size == 1
  expect tab.stored_file("competitions/old")?.text() == "not a competition"
}

test "the reader is told if a mark can't be saved" {
  tab = start()
  wait(1s)
  tab.set_storage_full(true)
  _ = read(tab, at_most: 1)
  expect tab.screen().contains("Your changes couldn't be saved on this device.")
}

test "a fresh start in another tab doesn't push aside the marks that have been given" {
  tab = start()
  _ = read(tab, at_most: 3)
  save_rival(tab, "0")
  expect tab.texts(css(".rounds small"))[0] == "3 read · 2 left · 0 skipped"
}

test "of two saved competitions, the one with more of the reader's work shows, and then the other" {
  (marks, is_sample) = each((1, false), (3, false), (3, true))
  tab = start()
  _ = read(tab, at_most: 2)
  save_rival(tab, each("0", "z"), marks: marks, is_sample: is_sample)
  is_ahead = is_sample or marks < 2
  expect tab.is_visible("1. Need") == is_ahead
  erase_competition(tab)
  expect shown(tab) is not none and tab.is_visible("1. Need") != is_ahead
}
