import test_tabs { BrowserTab, css }
import ./steps { download, fill_in, pick_and_reveal, read, start, start_button, start_one_award }

with test_tabs

fn six_rows(marks: [Int] = [5, 2, 4, 1, 0, 0]) -> Text {
  var sheet = "Name,Need"
  for at, name in ["Ada Lee", "Ben Osei", "ada  lee", "Cy Park", "", ""] {
    sheet.add("\n{name},Fees {marks[at]}")
  }

  sheet
}

const guide = "Need | 3 | 5"

test "the form points out the rows with the same name, and each is still an applicant" {
  tab = fill_in(answers: six_rows(), guide: guide)
  expect tab.texts(css(".namesakes li")) == ["The same name is on rows 2 and 4."]
  tab.click(start_button)
  expect read(tab).size == 6
}

test "the form's groups follow the ticks, and go by the sheet's own row numbers" {
  tab = fill_in(
    answers: "First,Last,Need\nAda,Lee,A\nBen,Lee,B\n\nAda,Osei,C\nBen,Park,D\nAda,Rao,E"
  )
  expect tab.count(css(".namesakes")) == 0
  tab.click("First")
  expect tab.texts(css(".namesakes li"))
    == ["The same name is on rows 2, 5 and 7.", "The same name is on rows 3 and 6."]
  tab.click("Last")
  expect tab.count(css(".namesakes")) == 0
}

// Each note in the download, after its applicant's sheet row.
fn downloaded_notes(tab: BrowserTab) -> List<Text> {
  download(tab)
    .filter_map(row => row[7].cut_text(" The same name ").1.map(rest => "{row[2]} {rest}"))
}

test "winners who share a name have a note of each other's rows, only while names are showing" {
  set_time_limit(120s)
  tab = start(answers: six_rows(), guide: guide)
  _ = read(tab)
  tab.click("See the winners")
  (hidden_screen, hidden_results) = (tab.screen(), download(tab))
  expect not hidden_screen.contains("same name") and downloaded_notes(tab) == []

  tab.click("Reveal the names")
  for is_printing in [true, false] {
    tab.set_printing(is_printing)
    expect tab.texts(css(".winner small, .namesake")) == [
      "Row 2 of the sheet", "The same name is also on row 4.",
      "Row 4 of the sheet", "The same name is also on row 2.",
    ]
  }

  expect downloaded_notes(tab) == ["2 is also on row 4.", "4 is also on row 2."]
  tab.click("Hide the names")
  expect tab.screen() == hidden_screen and download(tab) == hidden_results
}

test "a winner has a note of a namesake who lost, and that namesake has none" {
  tab = start(answers: six_rows(marks: [5, 4, 2, 1, 0, 0]), guide: guide)
  _ = read(tab)
  tab.click("See the winners")
  tab.click("Reveal the names")
  expect tab.texts(css(".winner strong, .namesake"))
    == ["Ada Lee", "The same name is also on row 4.", "Ben Osei"]
  expect downloaded_notes(tab) == ["2 is also on row 4."]
}

test "a pick from a tie has the note too" {
  tab = start_one_award("Name,Need\nAda,Rent 4\nAda,Fees 4")
  _ = read(tab)
  tab.click("Settle the tie")
  pick_and_reveal(tab, "Fees")
  expect tab.texts(css(".namesake")) == ["The same name is also on row 2."]
  expect downloaded_notes(tab) == ["3 is also on row 2."]
}
