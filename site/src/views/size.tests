import test_tabs { css, wait }
import ./steps { start }

with test_tabs

test "two hundred applicants with five long essays each are read and saved" {
  set_time_limit(120s)
  essay = "I have worked hard for this, and will go on doing so. ".repeat(50)
  rows = List.filled_by(200, who => "Ada Lee {who}" + "\t{essay}".repeat(5))
  guide = "A | 5 | 5\nB | 4 | 5\nC | 3 | 5\nD | 2 | 5\nE | 1 | 5"
  tab = start(answers: "Name\tA\tB\tC\tD\tE\n{rows.join("\n")}", guide: guide, awards: 10)
  for count in 0..200 {
    tab.press("{count % 6}")
    wait(1s)
  }

  tab.reload()
  expect tab.texts(css(".rounds small"))[0] == "200 read · 0 left · 0 skipped"
  expect tab.texts(css(".key")) == ["Safe with more than 75", "Out if they can't reach 25"]
}
