// From the pasted sheet to the winner: which name is hidden, and which is revealed.
import csv
import test_tabs { BrowserTab, css, role, wait }
import ./steps { fill_in, shown }

with test_tabs

const start = "Hide the names and start"
const adas_hidden = "My name is [hidden] [hidden] and my rent doubled."
const bens_hidden = "[hidden] [hidden] pays his own fees."

// Ada's row and Ben's begin with these cells, and end with an answer that has their name in it.
fn sheet(headings: Str, ada: Str, ben: Str) -> Text {
  "{headings}\n{ada},My name is Ada Lee and my rent doubled.\n{ben},Ben Osei pays his own fees."
}

const with_schools =
  sheet("High school name,Student name,Need", "Lincoln High,Ada Lee", "Oak Academy,Ben Osei")

fn form(answers: Str, guide: Str = "Need | 3 | 5") -> BrowserTab {
  fill_in(answers: answers, guide: guide, awards: 1)
}

// Gives Ada 5 and Ben 2 without seeing either's name, and then reveals the names.
fn judge(tab: BrowserTab) {
  tab.click(start)
  var seen = List<Text>()
  while shown(tab) is some(answer) {
    tab.click(if answer.contains("rent") { "Give 5" } else { "Give 2" })
    wait(1s)
    seen.push(answer)
  }

  expect seen.sorted() == [adas_hidden, bens_hidden]
  tab.click(role(:tab, "Awards"))
  tab.click("Reveal the names")
}

// Each applicant's name, whether they won, and their total.
fn download(tab: BrowserTab) -> List<Text> {
  tab.click("Download the results")
  csv.rows(tab.downloads()[0].text(), ',')[1..].map(row => "{row[1]}, {row[3]}, {row[5]}")
}

test "the student's name is hidden and wins, and not their school's" {
  tab = form(with_schools)
  if tab.is_visible(role(:checkbox, "Student name")) { tab.click("Student name") }
  judge(tab)
  expect tab.texts(css(".winner strong, .points")) == ["Ada Lee", "15 of 15"]
  expect download(tab) == ["Ada Lee, yes, 15", "Ben Osei, no, 6"]
}
