import test_tabs { BrowserTab, css, role }
import ./steps { download, five_applicants, open_row, read, start, start_one_award }

with test_tabs

// Ben and Cleo both end on 13, behind Ada.
fn at_a_tie() -> BrowserTab {
  tab = start(answers: five_applicants.replace("Maths 0", "Maths 2"))
  _ = read(tab)
  tab.click("Settle the tie")
  tab
}

fn screens_with_a_name(tab: BrowserTab) -> Int {
  ["Read", "Applicants", "Marks", "Awards"].count(screen => {
    tab.click(role(:tab, screen))
    ["Ada", "Ben", "Cleo", "Dev", "Eva"].any(name => tab.screen().contains(name))
  })
}

test "an award shows as soon as it's certain" {
  tab = start()
  _ = read(tab, at_most: 5)
  tab.click("Awards")
  expect tab.texts(css(".result hgroup > *"))
    == ["1 of 2 awards decided", "5 of 10 answers read so far."]
  expect tab.texts(css(".points")) == ["15–19 of 19"] and tab.count(css(".vacant")) == 1
  expect tab.has_text(css(".result"), "this isn't a ranking")
  expect not tab.is_visible("Reveal the names")
}

test "no screen shows a name until the reader asks" {
  tab = start()
  count = read(tab).size
  tab.click("See the winners")
  expect tab.texts(css(".result hgroup > *"))
    == ["The 2 winners", "{count} of 10 answers read, and {10 - count} skipped."]
  expect screens_with_a_name(tab) == 0
  tab.click("Reveal the names")
  expect screens_with_a_name(tab) == 3
  expect tab.texts(css(".winner strong")) == ["Ada Lee", "Ben Osei"]
  expect tab.texts(css(".winner small")) == ["Row 2 of the sheet", "Row 3 of the sheet"]
  expect not tab.is_visible("A tie at the cutoff")
}

test "the names can be hidden again, which changes nothing else" {
  tab = start()
  _ = read(tab)
  tab.click("See the winners")
  before = download(tab)
  tab.click("Reveal the names")
  expect download(tab) != before
  tab.click("Hide the names")
  expect download(tab) == before and screens_with_a_name(tab) == 0
}

test "a tie for two awards takes two picks, and marks them as the reader's" {
  tab = start(
    answers: "Name,Need\nAda,A 5\nBen,B 3\nCleo,C 3\nDev,D 3",
    guide: "Need | 1 | 5",
    awards: 3,
  )
  _ = read(tab)
  tab.click("Settle the tie")
  codes = tab.texts(css(".contender h3"))
  tab.click("Pick {codes[0]}")
  expect tab.is_visible("2 of 3 awards decided") and not tab.is_visible("Reveal the names")
  tab.click("Pick {codes[2]}")
  expect tab.is_visible("The 3 winners") and tab.is_disabled("Pick {codes[1]}")
  expect tab.texts(css(".winner strong"))[1..] == [codes[0], codes[2]]
  expect tab.texts(css(".winner small")) == List.filled(2, "Your pick from the tie")
  expect not tab.has_text(css(".result"), "this isn't a ranking")
}

test "a tie shows each answer under its own question, with no name" {
  tab = start(answers: "Name,Plan,Need\nAda,Ada sings 1,Fees 3\nBen,Ben sings 1,Fees 3", awards: 1)
  _ = read(tab)
  expect screens_with_a_name(tab) == 0
  application: List<Text> = ["Need 3/5", "Fees 3", "Plan 1/2", "[hidden] sings 1"]
  expect tab.texts(css(".contender h4, .contender .answer")) == application + application
}

test "a tie at the cutoff is the reader's to settle, and they can change their mind" {
  tab = at_a_tie()
  expect tab.is_visible("A tie at the cutoff") and not tab.is_visible("Reveal the names")
  expect tab.is_visible(
    "2 applicants have 13 points each, with 1 award left for them. The choice is yours, and you've picked 0 of 1."
  )
  expect tab.texts(css(".contender b")) == ["3/5", "2/2", "3/5", "2/2"]
  codes = tab.texts(css(".contender h3"))
  is_ben_first = tab.texts(css(".contender .answer"))[0] == "Fees 3"
  (ben, cleo) = if is_ben_first { (codes[0], codes[1]) } else { (codes[1], codes[0]) }

  tab.click("Pick {ben}")
  expect tab.is_disabled("Pick {cleo}")
  tab.click("Unpick {ben}")
  tab.click("Pick {cleo}")
  tab.click("Reveal the names")
  expect tab.texts(css(".winner strong")) == ["Ada Lee", "Cleo Park"]
}

test "a correction that reopens the result drops the pick, and hides the names again" {
  tab = at_a_tie()
  tab.click("Pick {tab.texts(css(".contender h3"))[0]}")
  tab.click("Reveal the names")
  expect open_row(tab, 4) == "Dev Rao"
  tab.click(css(".part:first-of-type .mark", text: "4"))
  tab.click("Close")
  tab.click("Awards")
  expect tab.texts(css(".winner strong")).all(name => name.starts_with("No. "))
  expect tab.count(css(".winner")) == 1 and tab.count(css(".winner small")) == 0
}

test "each early exit is explained, whether it's a winner's or not" {
  tab = start()
  tab.click("Awards")
  expect tab.is_visible("0 early exits")
  tab.click("Go on reading")
  _ = read(tab, at_most: 5)
  tab.click("Awards")
  expect tab.is_visible("2 early exits")
  expect tab.texts(css(".exit p")) == [
    "Has 15 points even with zero on the unread answer. Nobody else can reach that, and there are 2 awards.",
    "Full marks on the unread answer would raise 3 points to 7, but 3 others have more than that already, and there are 2 awards.",
  ]
  tab.click(css(".exit:last-child button"))
  expect tab.texts(css(".dossier .answer")) == ["Books 1"]
}

test "early exits with the same figures are all listed, under one reason" {
  tab = start(answers: five_applicants.replace("Laptop 2", "Laptop 1"))
  _ = read(tab)
  tab.click("See the winners")
  tab.click("Reveal the names")
  expect tab.is_visible("3 early exits") and tab.texts(css(".exit .standing")) == ["Safe", "Out"]
  expect tab.texts(css(".exit:last-child button")).sorted() == ["Dev Rao", "Eva Stone"]
}

test "the results download with every mark, and with names only once they're revealed" {
  tab = at_a_tie()
  expect download(tab)[1..].map(row => row[1..5].join(","))
    == [",,,yes", ",,,undecided", ",,,undecided", ",,,no", ",,,no"]
  tab.click("Pick {tab.texts(css(".contender h3"))[0]}")
  tab.click("Reveal the names")
  rows = download(tab)
  expect rows.map(row => row[4]) == ["Award", "yes", "yes", "no", "no", "no"]
  expect rows[1][1..8].join(",") == "Ada Lee,2,ada@example.org,yes,Safe,15,19"
  expect rows[0][9..].join(",") == "Plan,Need,Changed after the names were seen"
  expect rows[1][9..].join(",") == "unread,5,"
  expect rows[3][8] == "Tied at the cutoff with 13 points, and wasn't picked by the reader."
}

test "an explanation's numbers all have their commas, and the download's totals have none" {
  tab = start_one_award(
    "Name,Need,Plan\nAda Lee,Rent 5,Law 1\nBen Osei,Fees 2,Art 1",
    guide: "Need | 1000 | 5\nPlan | 400 | 5",
  )
  _ = read(tab)
  for control in ["See the winners", "Reveal the names"] { tab.click(control) }
  why = "Full marks on the unread answer would raise 2,000 points to 4,000, but 1 other has more than that already, and there is 1 award."
  expect tab.is_visible(why)
  expect download(tab)[2][1..8] == ["Ben Osei", "3", "no", "Out", "2000", "4000", why]
}
