import test_tabs { css }
import ./steps { contender, pick, read, save_award_count, set_awards, start, start_one_award }

with test_tabs

test "another award brings back someone who was out, but there can't be one for everybody" {
  tab = start()
  _ = read(tab, at_most: 5)
  set_awards(tab, 5)
  expect tab.is_visible("Save") and tab.texts(css(".counts dd")) == ["1", "3", "1"]
  save_award_count(tab, 4)
  expect tab.texts(css(".counts dd")) == ["3", "2", "0"]
  expect tab.has_text(css(".toasts"), "is back in the running.")
}

test "the same number of awards keeps a pick, and a new one clears it without asking" {
  tab = start_one_award("Name,Need\nAda,Rent 4\nBen,Fees 4\nCy,Books 4\nDev,Bus 1\nEva,Food 1")
  _ = read(tab)
  tab.click("Settle the tie")
  pick(tab, "Rent")
  set_awards(tab, 1)
  expect tab.texts(css(".winner strong")) == [contender(tab, "Rent")]

  set_awards(tab, 2)
  expect not tab.is_visible(css("dialog")) and tab.is_visible("0 of 2 awards decided")
  expect tab.has_text(css(".tie"), "you've picked 0 of 2.")
}
