import test_tabs { BrowserTab, css, open_tab, wait }
import ./steps { read, shown, start }

with test_tabs

// Reads an element's bottom and top off the picture, as totals out of 19.
fn drawn_range(tab: BrowserTab, selector: Str) -> (Int, Int) {
  (plot, box) = (tab.bounding_box(css(".plot")), tab.bounding_box(css(selector)))
  ends = [box.y + box.height, box.y].map(
    y => ((plot.y + plot.height - y) / plot.height * 19.0).round().to_int_clamped(-99, 99)
  )
  (ends[0], ends[1])
}

test "the picture draws each range and both cutoffs, with the leaders first" {
  set_time_limit(120s)
  tab = start()
  _ = read(tab, at_most: 5)
  expect tab.texts(css(".counts dd")) == ["1", "3", "1"]
  expect tab.texts(css(".key")) == ["Safe with more than 13", "Out if they can't reach 9"]

  bars = List.filled_by(5, at => ".bar:nth-child({at + 1})")
  expect tab.bounding_box(css(bars[0])).x < tab.bounding_box(css(bars[1])).x
  expect bars.map(bar => drawn_range(tab, bar)) == [(15, 19), (9, 13), (9, 13), (6, 10), (3, 7)]
  expect drawn_range(tab, ".bar.safe") == (15, 19) and drawn_range(tab, ".bar.out") == (3, 7)
  expect drawn_range(tab, ".line.ceiling") == (13, 13) and drawn_range(tab, ".line.floor") == (9, 9)
}

test "the sample starts from the first screen, with everyone in the running" {
  tab = open_tab("/")
  tab.click("Try 200 sample applications")
  expect tab.texts(css(".counts dd")) == ["0", "200", "0"] and shown(tab) is not none
}

test "the first screen acts out the sample, and stops when the reading does" {
  tab = open_tab("/")
  wait(5s)
  expect tab.is_visible("The sample: 429 of 800 answers read")
  expect tab.texts(css(".counts dd")) == ["9", "2", "189"]
}
