// From the pasted sheet to the download: whose details are where, and when they show.
import test_tabs { BrowserTab, css, open_tab, role, wait }
import ./steps {
  Detour, correct, download, fill_in_one_award, give_marks, judge, open_backup, open_row, read,
  reveal_names, start_button, start_one_award, take_detour,
}

with test_tabs

// Each answer ends with the mark that it deserves.
const with_details = """
  Email,Name,Need,School
  ada@example.org,Ada Lee,My rent doubled. 5,Lincoln High
  ben@example.org,Ben Osei,I pay my own fees. 4,Oak Academy
  ,Cy Park,I need books. 1,"Hill School, North"
  """

fn summary(tab: BrowserTab) -> List<Text> { tab.texts(css(".review p.muted")) }

// The download's columns from Name to Award, with bars between them.
fn letters(tab: BrowserTab) -> List<Text> {
  rows = download(tab)
  award = rows[0].find("Award") else panic("the download says who won")
  rows.map(row => row[1..award + 1].join("|"))
}

// Each heading and detail of the applicant who's open, who is then closed.
fn opened(tab: BrowserTab) -> List<Text> {
  found = tab.texts(css(".dossier dt, .dossier dd"))
  tab.click("Close")
  found
}

fn winners_details(tab: BrowserTab) -> List<Text> {
  tab.click(css(".winner"))
  opened(tab)
}

fn headings(tab: BrowserTab) -> Text { download(tab)[0].join(", ") }

const plain_headings = "Number, Name, Sheet row, Award, Standing, Lowest total, Highest total, Why, Need, Changed after the names were seen"

test "the form lists the kept columns, and the download has them after the sheet row" {
  tab = fill_in_one_award(with_details)
  expect summary(tab) == ["Names come from: Name. Kept but not scored: Email, School."]
  _ = judge(tab)
  expect headings(tab)
    == "Number, Name, Sheet row, Email, School, Award, Standing, Lowest total, Highest total, Why, Need, Changed after the names were seen"
  expect letters(tab)[1..] == [
    "Ada Lee|2|ada@example.org|Lincoln High|yes",
    "Ben Osei|3|ben@example.org|Oak Academy|no",
    "Cy Park|4||Hill School, North|no",
  ]
}

test "an opened applicant has their details, as does the download, after a reload or a backup" {
  tab = fill_in_one_award(with_details)
  _ = judge(tab)
  before = download(tab)
  wait(1s)
  seen = take_detour(tab, each(Detour.all))
  seen.click(role(:tab, "Awards"))
  expect download(seen) == before
  expect winners_details(seen) == ["Email", "ada@example.org", "School", "Lincoln High"]
  expect open_row(seen, 2) == "Cy Park"
  expect opened(seen) == ["School", "Hill School, North"]
}

fn expect_no_details(tab: BrowserTab) {
  for row in 0..3 {
    _ = open_row(tab, row)
    expect opened(tab) == []
  }

  for screen in ["Read", "Applicants", "Marks", "Awards"] {
    tab.click(role(:tab, screen))
    expect not ["example.org", "Lincoln", "Oak", "Hill"].any(word => tab.screen().contains(word))
  }

  rows = download(tab)
  expect rows.map(row => row[3..5].join("|")) == ["Email|School", "|", "|", "|"]
}

test "no detail shows until the names do, or once they're hidden again" {
  tab = fill_in_one_award(with_details)
  tab.click(start_button)
  expect_no_details(tab)
  tab.click(role(:tab, "Read"))
  _ = read(tab)
  expect_no_details(tab)
  tab.click("Reveal the names")
  expect winners_details(tab).has("ada@example.org")
  if each(true, false) { tab.click("Hide the names") } else { correct(tab, "fees", 5) }
  expect_no_details(tab)
}

test "a correction that makes a tie hides the details of the applicant who's open" {
  tab = fill_in_one_award(with_details)
  _ = judge(tab)
  tab.click(css(".winner"))
  expect tab.is_visible("ada@example.org")
  tab.click("Give 4")
  expect opened(tab) == []
}

test "details aren't on a winner's card, or on any printout" {
  set_time_limit(120s)
  tab = fill_in_one_award(with_details)
  _ = judge(tab)
  expect tab.texts(css(".winner strong, .winner span, .winner small"))
    == ["Ada Lee", "15 of 15", "Row 2 of the sheet"]
  tab.set_printing(true)
  expect not tab.screen().contains("ada@example.org")
  tab.set_printing(false)
  tab.click(css(".winner"))
  expect tab.screen().contains("ada@example.org")
  tab.set_printing(true)
  expect tab.is_visible("My rent doubled. 5") and not tab.screen().contains("ada@example.org")
}

test "details are above the answers, and long ones wrap, on a phone too" {
  set_time_limit(120s)
  tab = fill_in_one_award(
    with_details.replace("ada@", "{"ada".repeat(60)}@").replace("Email", "Email".repeat(20))
  )
  _ = judge(tab)
  width = each(1280, 360)
  tab.resize(width, 800)
  tab.click(css(".winner"))
  wait(1s)
  (details, answers) = (tab.bounding_box(css(".details")), tab.bounding_box(css(".part")))
  expect details.y + details.height <= answers.y and details.x + details.width <= F64(width)
  expect not tab.overflows_horizontally(css(".dossier"))
    and not tab.overflows_horizontally(css(".details"))
}

test "a column that's in the guide is a question, and not a detail" {
  tab = fill_in_one_award(
    with_details
      .replace("High", "High 1")
      .replace("Academy", "Academy 1")
      .replace("North", "North 1"),
    guide: "Need | 3 | 5\nSchool | 1 | 5",
  )
  expect summary(tab) == ["Names come from: Name. Kept but not scored: Email."]
  _ = judge(tab)
  expect headings(tab)
    == "Number, Name, Sheet row, Email, Award, Standing, Lowest total, Highest total, Why, Need, School, Changed after the names were seen"
}

test "two applicants with the same name each have their own row's details" {
  tab = fill_in_one_award(
    with_details
      .replace("Ben Osei", "Ada Lee")
      .replace("doubled. 5", "doubled. 4")
      .replace("fees. 4", "fees. 5")
  )
  _ = judge(tab)
  expect letters(tab)[1..3]
    == ["Ada Lee|3|ben@example.org|Oak Academy|yes", "Ada Lee|2|ada@example.org|Lincoln High|no"]
  expect winners_details(tab) == ["Email", "ben@example.org", "School", "Oak Academy"]
}

test "two columns with one heading both stay, one with none doesn't, and a formula can't run" {
  tab = fill_in_one_award(
    "Name,Need,,Phone,Phone\nAda Lee,Rent 5,late,555 0101,=1+1\nBen Osei,Fees 4,,,555 0102"
  )
  expect summary(tab) == ["Names come from: Name. Kept but not scored: Phone, Phone."]
  _ = judge(tab)
  expect letters(tab) == [
    "Name|Sheet row|Phone|Phone|Award",
    "Ada Lee|2|555 0101|'=1+1|yes",
    "Ben Osei|3||555 0102|no",
  ]
  expect not download(tab).any(row => row.has("late"))
  expect winners_details(tab) == ["Phone", "555 0101", "Phone", "=1+1"]
}

test "a detail can have the heading of one of the results' own columns, and comes before it" {
  tab = start_one_award("Name,Need,Award\nAda Lee,Rent,no\nBen Osei,Fees,yes")
  give_marks(tab, [("Rent", 5), ("Fees", 1)])
  reveal_names(tab)
  expect download(tab).map(row => row[1..5].join("|"))
    == ["Name|Sheet row|Award|Award", "Ada Lee|2|no|yes", "Ben Osei|3|yes|no"]
}

test "a row with only a filled-down cell is an applicant, who can win" {
  tab = fill_in_one_award(
    "Name;Need;Checked\nAda Lee;Rent, food;TRUE\nBen Osei;Fees, books;FALSE\n;;FALSE"
  )
  expect tab.is_visible("3 applicants for 1 award, scored out of 15.")
  expect summary(tab) == ["Names come from: Name. Kept but not scored: Checked."]
  tab.click(start_button)
  give_marks(tab, [("Rent, food", 4), ("Fees, books", 3), ("This answer was left blank.", 5)])
  tab.click(role(:tab, "Marks"))
  expect tab.texts(css(".excerpt")).sorted() == ["(blank)", "Fees, books", "Rent, food"]
  reveal_names(tab)
  expect tab.texts(css(".winner strong")) == ["No name (row 4)"]
  expect letters(tab)[..2] == ["Name|Sheet row|Checked|Award", "|4|FALSE|yes"]
}

test "with no other columns, the form says nothing of them, and the download gains none" {
  tab = fill_in_one_award("Name,Need\nAda Lee,Rent 5\nBen Osei,Fees 4\nCy Park,Books 1")
  expect summary(tab) == ["Names come from: Name."]
  _ = judge(tab)
  expect headings(tab) == plain_headings
}

// This was begun with the Email and School columns, before the page kept them.
const older_backup =
  `{"questions":[{"title":"Need","guidance":""}],"shows_names":true,"is_sample":false,`
    + `"judging":{"scores":{"scales":[{"weight":3,"full_marks":5}],"awards":1,"marks":[[4],[1],[5]]},`
    + `"history":[],"picks":[]},"applications":[`
    + `{"person":{"name":"Ben Osei","row":3},"answers":["I pay my own fees."]},`
    + `{"person":{"name":"Cy Park","row":4},"answers":["I need books."]},`
    + `{"person":{"name":"Ada Lee","row":2},"answers":["My rent doubled."]}],"seed":1,`
    + `"schedule":{"choice":{"order":"whole_rounds","size":20},"stints":[]}}`

test "an older backup has no details" {
  laptop = open_backup(older_backup)
  laptop.click("See the winners")
  expect headings(laptop) == plain_headings
  expect letters(laptop)[1..] == ["Ada Lee|2|yes", "Ben Osei|3|no", "Cy Park|4|no"]
  expect winners_details(laptop) == []
}

test "the sample has no details" {
  tab = open_tab("/")
  tab.click("Try 200 sample applications")
  tab.click(role(:tab, "Awards"))
  expect letters(tab)[0] == "Name|Sheet row|Award"
}
