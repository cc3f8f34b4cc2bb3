import test_tabs { BrowserTab, css, open_tab, wait }
import ./steps { start }

with test_tabs

const play = "Let a stand-in finish this round"
const play_batch = "Let a stand-in finish this batch"

test "the stand-in can be stopped, scores one round at a time, and leaves the tie to the reader" {
  set_time_limit(120s)
  tab = open_tab("/")
  tab.click("Try 200 sample applications")
  tab.click(play)
  tab.click("Stop the stand-in")
  stopped_at = tab.texts(css(".rounds small"))
  wait(5s)
  expect tab.texts(css(".rounds small")) == stopped_at

  for round in 1..=4 {
    expect tab.has_text(css(".eyebrow"), "Round {round} of 4")
    tab.click(play)
    wait(5s)
  }

  expect tab.texts(css(".counts dd")) == ["9", "2", "189"] and tab.is_visible("Settle the tie")
}

fn first_numbers(tab: BrowserTab, selector: Literal) -> List<Int> {
  tab.texts(css(selector)).map(it => it.cut(' ').0.to_int() else panic("it starts with a number"))
}

test "with leaders first, the stand-in stops after the first round, and then after each batch" {
  set_time_limit(120s)
  tab = open_tab("/")
  tab.click("Try 200 sample applications")
  tab.click("Leaders first")
  tab.click(play)
  wait(5s)
  expect first_numbers(tab, ".rounds small") == [200, 0, 0, 0]
  tab.click(play_batch)
  wait(1s)
  expect first_numbers(tab, ".rounds small") == [200, 20, 0, 0]
  tab.type("Batch size", "1")
  tab.press("enter")

  // This goes on until two batches in a row have had the same question.
  var questions = List<Text>()
  while questions.chunks_by(it => it).size == questions.size {
    questions += tab.texts(css(".card-face h2"))
    tab.click(play_batch)
    wait(1s)
    expect first_numbers(tab, ".rounds small").sum() == 220 + questions.size
  }
}

test "real applications have no stand-in" { expect not start().is_visible(play) }
