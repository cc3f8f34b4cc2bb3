// From the pasted sheet to the winner: which name is hidden, and which is revealed.
import test_tabs { BrowserTab, css, role }
import ./steps { download, fill_in_one_award, judge, read, start_button }

with test_tabs

const both_hidden: List<Text> = [
  "My name is [hidden] [hidden] and my rent doubled. 5",
  "[hidden] [hidden] pays his own fees. 2",
]

// Ada's row and Ben's begin with these cells, and end with an answer that has their name in it and
// the mark that it deserves.
fn sheet(headings: Str, ada: Str, ben: Str) -> Text {
  "{headings}\n{ada},My name is Ada Lee and my rent doubled. 5\n{ben},Ben Osei pays his own fees. 2"
}

const with_schools =
  sheet("High school name,Student name,Need", "Lincoln High,Ada Lee", "Oak Academy,Ben Osei")

const with_dates = sheet("Timestamp,Student,Need", "2027-01-04,Ada Lee", "2027-01-05,Ben Osei")

// Each applicant's name, whether they won, and their total.
fn outcomes(tab: BrowserTab) -> List<Text> {
  rows = download(tab)
  award = rows[0].find("Award") else panic("the download says who won")
  rows[1..].map(row => "{row[1]}, {row[award]}, {row[award + 2]}")
}

fn ticked(tab: BrowserTab) -> List<Text> {
  tab.texts(css(".names label")).filter(heading => tab.is_checked(role(:checkbox, heading)))
}

fn expect_nothing_ticked(tab: BrowserTab) {
  expect ticked(tab).is_empty() and tab.is_disabled(start_button)
  expect tab.has_text(css(".review"), "Tick the columns that hold the applicant's name")
}

test "the student's name is hidden and wins, and not their school's or a date" {
  (answers, heading) = each((with_schools, "Student name"), (with_dates, "Student"))
  tab = fill_in_one_award(answers)
  expect tab.texts(css(".names label")).join(",") == answers.lines()[0]
  expect_nothing_ticked(tab)
  tab.click(heading)
  expect tab.texts(css(".names p")) == ["The first applicant is Ada Lee."]
  expect judge(tab).sorted() == both_hidden
  expect tab.texts(css(".winner strong, .points")) == ["Ada Lee", "15 of 15"]
  expect outcomes(tab) == ["Ada Lee, yes, 15", "Ben Osei, no, 6"]
}

test "a ticked column is left out of a draft, and refused in the guide" {
  tab = fill_in_one_award(with_schools, guide: "")
  tab.click("Student name")
  tab.click("Draft it from the headings")
  draft = tab.value("Scoring guide")
  expect draft.contains("Need") and not draft.contains("Student name")
  expect not tab.is_disabled(start_button)
  tab.type("Scoring guide", "{draft}\nStudent name | 1 | 5")
  expect tab.is_disabled(start_button)
    and tab.has_text(css(".review"), "“Student name” can't be scored")
}

test "a name is in the sheet's order, without its blank cells" {
  tab = fill_in_one_award(sheet("last_name,middle,first_name,Need", "Lee,,Ada", "Osei,Kofi,Ben"))
  for heading in ["first_name", "middle", "last_name"] { tab.click(heading) }
  expect tab.texts(css(".names strong")) == ["Lee Ada"]
  expect judge(tab).sorted() == both_hidden
  expect outcomes(tab) == ["Lee Ada, yes, 15", "Osei Kofi Ben, no, 6"]
}

test "a lone Name starts ticked, and can be unticked" {
  tab = fill_in_one_award(
    sheet("NAME,Email,Need", "Ada Lee,ada@example.org", "Ben Osei,ben@example.org")
  )
  expect ticked(tab) == ["NAME"] and not tab.is_disabled(start_button)
  tab.click("NAME")
  expect_nothing_ticked(tab)
}

test "Name doesn't start ticked if another heading contains the word" {
  other = each("Surname", "What is your full name?")
  expect_nothing_ticked(fill_in_one_award(sheet("Name,{other},Need", "Ada,Lee", "Ben,Osei")))
}

test "a question is scored even if its heading has the word name in it" {
  tab = fill_in_one_award(
    sheet("Student,Name a challenge", "Ada Lee", "Ben Osei"),
    guide: "Name a challenge | 3 | 5",
  )
  tab.click("Student")
  expect judge(tab).sorted() == both_hidden
  expect outcomes(tab) == ["Ada Lee, yes, 15", "Ben Osei, no, 6"]
}

test "ticks stay while the headings do, and different headings start afresh" {
  set_time_limit(120s)
  tab = fill_in_one_award(with_schools)
  tab.click("Student name")
  tab.type("Answers", "{with_schools}\nElm School,Cleo")
  expect tab.has_text(css(".review"), "Row 4 has 2 cells")
  tab.type("Answers", "{with_schools}\nElm School,Cleo Park,Books")
  tab.type("Scoring guide", "Need | 2 | 5")
  expect ticked(tab) == ["Student name"]
  expect tab.is_visible("3 applicants for 1 award, scored out of 10.")
  for answers in [with_dates, with_schools] {
    tab.type("Answers", answers)
    expect_nothing_ticked(tab)
  }
}

test "a file with different headings starts afresh too, even if Excel wrote it" {
  tab = fill_in_one_award(with_schools)
  tab.click("Student name")
  tab.add_file("new.csv", "text/csv", sheet("\u{feff}Name,Need", "Ada Lee", "Ben Osei").bytes)
  tab.type(css(".paste:first-child input[type=file]"), "new.csv")
  expect ticked(tab) == ["Name"] and not tab.is_disabled(start_button)
}

test "a column with no heading can be ticked, and a missing name is pointed out" {
  tab = fill_in_one_award(sheet("Nickname,,Need", ",Ada Lee", "Benny,Ben Osei"))
  tab.click("Nickname")
  expect tab.texts(css(".names p")) == ["The first applicant has no name in the ticked columns."]
  tab.click("Column 2 (no heading)")
  expect judge(tab).sorted() == both_hidden
  expect outcomes(tab) == ["Ada Lee, yes, 15", "Benny Ben Osei, no, 6"]
}

test "Enter on a name's checkbox, an order or a number doesn't start the reading" {
  tab = fill_in_one_award("First,Last,Need\nAda,Lee,I am Ada Lee 1\nBen,Osei,I am Ben Osei 2")
  tab.click("First")
  tab.press("tab")
  expect tab.is_focused("Last")
  tab.press("enter")
  expect tab.is_visible(start_button) and ticked(tab) == ["First"]
  for control in ["Whole rounds", "Batch size", "Awards"] {
    tab.press_in(control, "enter")
    expect tab.is_visible(start_button) and ticked(tab) == ["First"]
  }

  tab.press_in("Last", "space")
  tab.focus("Awards")
  tab.press("tab")
  expect tab.is_focused(start_button)
  tab.press("enter")
  expect read(tab).sorted() == ["I am [hidden] [hidden] 1", "I am [hidden] [hidden] 2"]
}
