import test_tabs { css }
import ./steps { fill_in, read }

with test_tabs

fn six_rows(marks: [Int] = [5, 2, 4, 1, 0, 0]) -> Text {
  var sheet = "Name,Need"
  for at, name in ["Ada Lee", "Ben Osei", "ada  lee", "Cy Park", "", ""] {
    sheet.add("\n{name},Fees {marks[at]}")
  }

  sheet
}

const guide = "Need | 3 | 5"

test "the form points out the rows with the same name, and each is still an applicant" {
  tab = fill_in(answers: six_rows(), guide: guide)
  expect tab.texts(css(".namesakes li")) == ["The same name is on rows 2 and 4."]
  tab.click("Hide the names and start")
  expect read(tab).size == 6
}

test "the form's groups follow the ticks, and go by the sheet's own row numbers" {
  tab = fill_in(
    answers: "First,Last,Need\nAda,Lee,A\nBen,Lee,B\n\nAda,Osei,C\nBen,Park,D\nAda,Rao,E"
  )
  expect tab.count(css(".namesakes")) == 0
  tab.click("First")
  expect tab.texts(css(".namesakes li"))
    == ["The same name is on rows 2, 5 and 7.", "The same name is on rows 3 and 6."]
  tab.click("Last")
  expect tab.count(css(".namesakes")) == 0
}
