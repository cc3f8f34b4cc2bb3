import test_tabs { css, open_tab, wait }
import ./steps { start }

with test_tabs

const play = "Let a stand-in finish this round"

test "the stand-in can be stopped, scores one round at a time, and leaves the tie to the reader" {
  set_time_limit(120s)
  tab = open_tab("/")
  tab.click("Try 200 sample applications")
  tab.click(play)
  tab.click("Stop the stand-in")
  stopped_at = tab.texts(css(".rounds small"))
  wait(5s)
  expect tab.texts(css(".rounds small")) == stopped_at

  for round in 1..=4 {
    expect tab.has_text(css(".eyebrow"), "Round {round} of 4")
    tab.click(play)
    wait(5s)
  }

  expect tab.texts(css(".counts dd")) == ["9", "2", "189"] and tab.is_visible("Settle the tie")
}

test "real applications have no stand-in" { expect not start().is_visible(play) }
