// Follows the example in README.md, taking its sheet, its guide and its marks from that file.
import test_tabs { css }
import ./steps { fill_in_one_award, give_marks, shown, start_button }

with test_tabs

const readme: Str = embed "../../../README.md"

// A row of the table of marks has an answer, and then a number.
fn mark_in(line: Str) -> (Text, Int)? {
  (answer, mark) = (try line.strip_prefix("| ")?.strip_suffix(" |")).cut_text(" | ")
  ("{answer}", try mark?.to_int())
}

test "the README's example runs as it's shown" {
  blocks = readme.split_text("```").list()
  tab = fill_in_one_award(blocks[1].trim(), guide: blocks[3].trim())
  summary = "3 applicants for 1 award, scored out of 20."
  expect tab.is_visible(summary) and readme.contains(summary)

  tab.click(start_button)
  give_marks(tab, readme.lines().filter_map(line => mark_in(line)))
  expect shown(tab) is none
  for control in ["See the winners", "Reveal the names"] { tab.click(control) }
  expect tab.texts(css(".winner strong, .points")) == ["Ben Osei", "17 of 20"]
  expect readme.contains("The winner is Ben Osei, with 17 of 20.")
  expect tab.texts(css(".exit button")) == ["Cy Park"]
  expect tab.texts(css(".exit p")).map(reason => "> {reason}")
    == readme.lines().filter(line => line.starts_with("> ")).map(line => "{line}")
}
