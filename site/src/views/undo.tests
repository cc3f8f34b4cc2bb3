import test_tabs { BrowserTab, css, open_tab, role, wait }
import ./steps { backup_of, correct, pick_and_reveal, read, three_marked }

with test_tabs

const accept = "Undo and clear the picks"

fn with_ada_picked() -> BrowserTab {
  tab = three_marked(4, 4, 1)
  pick_and_reveal(tab, "Rent")
  tab
}

fn undo(tab: BrowserTab, way: Str = "z") {
  tab.click(role(:tab, "Read"))
  if way == "button" { tab.click(css(".card-face footer button")) } else { tab.press(way) }
}

test "an Undo that would clear a pick says so, and declining changes nothing" {
  tab = with_ada_picked()
  before = backup_of(tab)
  undo(tab, way: each("button", "z", "control+z"))
  expect tab.has_text(css("dialog"), "Your picks from the tie will go")
  if each(true, false) { tab.click("Cancel") } else { tab.press("escape") }
  expect backup_of(tab) == before
  tab.click("See the winners")
  expect tab.texts(css(".winner strong")) == ["Ada Lee"]
}

test "accepting takes back the mark and the pick, and the next Undo doesn't ask" {
  tab = with_ada_picked()
  undo(tab, way: each("button", "z"))
  tab.press("z")
  tab.click(accept)
  expect tab.texts(css(".rounds small")) == ["2 read · 1 left · 0 skipped"]
  tab.press("z")
  expect tab.texts(css(".rounds small")) == ["1 read · 2 left · 0 skipped"]
  expect not tab.is_visible(accept)

  _ = read(tab)
  tab.click("Settle the tie")
  expect tab.count(css(".winner")) == 0 and not tab.screen().contains("Ada")
}

test "an Undo that leaves the pick standing doesn't ask" {
  tab = with_ada_picked()
  correct(tab, "Books", 2)
  undo(tab, way: each("button", "z"))
  expect not tab.is_visible(accept) and not tab.is_visible("Undo the change from 1 to 2")
  tab.click("See the winners")
  expect tab.texts(css(".winner strong")) == ["Ada Lee"] and tab.count(css(".revised")) == 0
}

test "a yes undoes nothing if another tab has changed the marks meanwhile" {
  tab = with_ada_picked()
  undo(tab)
  wait(1s)
  other = open_tab("/")
  undo(other)
  other.click(accept)
  wait(1s)
  tab.click(accept)
  expect tab.has_text(css(".toasts"), "Nothing was undone")
  expect tab.texts(css(".rounds small")) == ["2 read · 1 left · 0 skipped"]
}
