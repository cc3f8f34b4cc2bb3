import test_tabs { BrowserTab, css, open_tab, wait }
import ./steps {
  erase_competition, fill_in, fill_in_one_award, five_applicants, read, shown, start_button,
}

with test_tabs

test "the form says how it read the answers and the guide" {
  tab = fill_in()
  expect tab.texts(css(".review p, .review li")) == [
    "5 applicants for 2 awards, scored out of 19.",
    "Plan (0 to 2, times 2)",
    "Need (0 to 5, times 3)",
    "Names come from: Name. Kept but not scored: Email.",
  ]
  tab.click(start_button)
  expect not tab.is_visible(start_button)
}

test "a form that's half filled says what comes next, and can draft the guide" {
  tab = open_tab("/")
  expect tab.is_visible("Paste the answers to begin.") and tab.is_disabled(start_button)
  tab.type("Answers", five_applicants)
  expect tab.has_text(css(".review"), "Found 5 applicants.") and tab.is_disabled(start_button)
  tab.click("Draft it from the headings")
  tab.type("Awards", "")
  expect tab.has_text(css(".review"), "Enter the number of awards")
    and tab.is_disabled(start_button)
  tab.type("Awards", "1")
  expect tab.is_visible("5 applicants for 1 award, scored out of 10.")
}

test "a mistake says where it is, and stops the start" {
  tab = fill_in(guide: "Need | 0.6 | 5")
  expect tab.has_text(css(".review"), "In the guide: The weight of “Need”")
    and tab.is_disabled(start_button)
  tab.type("Answers", "Name,Need\nAda,Rent, food")
  expect tab.has_text(css(".review"), "In the answers: Row 2 has 3 cells")
}

const need_and_plan = "Name,Need,Plan\nAda Lee,Rent 5,Law 0\nBen Osei,Fees 0,Art 5"

test "a guide in percent can't start with different full marks, though plain weights can" {
  tab = fill_in_one_award(need_and_plan, guide: "Need | 60% | 5\nPlan | 40% | 10")
  expect tab.is_disabled(start_button)
    and tab.has_text(css(".review"), "the same full marks throughout")
  tab.type("Scoring guide", "Question | Weight (%) | Out of\nNeed | 60 | 5\nPlan | 40 | 10")
  expect tab.is_disabled(start_button) and tab.has_text(css(".review"), "or plain multipliers")
  tab.type("Scoring guide", "Need | 60 | 5\nPlan | 40 | 10")
  expect tab.is_enabled(start_button)
    and tab.is_visible("2 applicants for 1 award, scored out of 700.")
}

test "the word percent isn't a %, the weights can come last, and the form's total has no commas" {
  (guide, most) = each(
    ("Question | Weight (percent) | Out of\nNeed | 60 | 5\nPlan | 40 | 10", "700"),
    ("Question | Out of | Weight\nNeed | 5 | 60%\nPlan | 5 | 40%", "500"),
    ("Need | 1000 | 100\nPlan | 1000 | 100", "200000"),
  )
  tab = fill_in_one_award(need_and_plan, guide: guide)
  expect tab.is_visible("2 applicants for 1 award, scored out of {most}.")
  tab.click(start_button)
  expect shown(tab) is not none
}

test "a weight with a wide percent sign is refused, and a row's fault comes before the percents'" {
  (guide, refusal) = each(
    ("Need | 60％ | 5\nPlan | 40％ | 5", "The weight of “Need” has to be a whole number"),
    ("Need | 60% | 5\nPlan | 40% | 10\nneed | 1 | 5", "“need” is in the guide twice."),
  )
  tab = fill_in_one_award(need_and_plan, guide: guide)
  expect tab.has_text(css(".review"), refusal) and tab.is_disabled(start_button)
}

test "full marks for a 60% question beat full marks for a 40% one" {
  tab = fill_in_one_award(need_and_plan, guide: "Need | 60% | 5\nPlan | 40% | 5")
  expect tab.is_visible("2 applicants for 1 award, scored out of 500.")
  tab.click(start_button)
  expect read(tab).sorted() == ["Fees 0", "Rent 5"]
  for control in ["See the winners", "Reveal the names"] { tab.click(control) }
  expect tab.texts(css(".winner strong, .points")) == ["Ada Lee", "300–500 of 500"]
}

test "the form starts at whole rounds and 20, and refuses any size but a whole one from 1 to 100" {
  tab = fill_in()
  expect tab.is_checked("Whole rounds") and tab.value("Batch size") == "20"
  expect tab.has_text(css(".order"), "its early batches come from strong applicants")
  for size in ["0", "1", "101", "100", "2.5", ""] {
    tab.type("Batch size", size)
    is_refused = size is not "1" | "100"
    expect tab.is_disabled(start_button) == is_refused
    expect tab.has_text(css(".order"), "a whole number from 1 to 100") == is_refused
  }
}

test "the form's order and size outlast a look at the sample, and are used just once" {
  tab = fill_in()
  tab.click("Leaders first")
  tab.type("Batch size", "2")
  tab.click("Try 200 sample applications")
  expect tab.is_checked("Whole rounds")
  erase_competition(tab)
  tab.click(start_button)
  _ = read(tab, at_most: 5)
  expect tab.is_checked("Leaders first")
    and tab.is_visible("2 left in this batch · 2 points a mark")
  erase_competition(tab)
  expect tab.is_checked("Whole rounds") and tab.value("Batch size") == "20"
}

test "Enter changes nothing on any control of the form until the start button, which a key works" {
  set_time_limit(120s)
  tab = fill_in()
  tab.click(each("Whole rounds", "Leaders first"))
  before = tab.texts(css(".setup"))
  tab.focus("Answers")
  var tried = 0
  while not tab.is_focused(start_button) {
    tab.press("enter")
    expect tab.texts(css(".setup")) == before and tab.is_checked("Name")
    tab.press("tab")
    tried += 1
  }

  expect tried >= tab.count(css(".setup input")) - 1  // Tab stops at only one of the two orders.
  tab.press(each("enter", "space"))
  expect read(tab, at_most: 1).size == 1
}

test "a file fills the box, and one that isn't text leaves it alone" {
  tab = open_tab("/")
  tab.add_file("answers.csv", "text/csv", five_applicants.bytes)
  tab.add_file("answers.xlsx", "application/zip", [0x50, 0xff, 0xfe])
  tab.drop_files("Answers", ["answers.csv"])
  tab.drop_files("Answers", ["answers.xlsx"])
  expect tab.value("Answers") == five_applicants
  expect tab.has_text(css(".paste .alert"), "That file isn't UTF-8 text.")
}

test "Paste your own goes to the box for the answers" {
  tab = open_tab("/")
  tab.click("Paste your own")
  expect tab.is_focused("Answers")
}

test "a look at the sample doesn't lose the guide that was being written" {
  tab = fill_in(guide: "Need | 3 | 5 | An hour's thought")
  tab.click("Try 200 sample applications")
  erase_competition(tab)
  expect tab.value("Scoring guide") == "Need | 3 | 5 | An hour's thought"
}

fn entries(tab: BrowserTab) -> List<Text> {
  ["Answers", "Scoring guide", "Awards"].map(field => tab.value(field)) + tab.texts(css(".names p"))
}

type Departure = sample | other_tab | reload

test "however the form goes, what was entered comes back or the reader was asked first" {
  (answers, guide) = each((five_applicants, ""), ("", "Need | 3"))
  tab = fill_in(answers: answers, guide: guide)
  if not answers.is_empty() { tab.click("Email") }
  before = entries(tab)
  departure = each(Departure.all)
  if departure == :reload {
    tab.reload()
  } else {
    starter = if departure == :sample { tab } else { open_tab("/") }
    starter.click("Try 200 sample applications")
    wait(1s)
    erase_competition(starter)
    wait(1s)
  }

  expect entries(tab) == before or tab.browser_messages() == ["Leave site?"]
}

test "once it's started, the form keeps no names, and nothing is asked on leaving" {
  tab = fill_in()
  tab.click(start_button)
  erase_competition(tab)
  wait(1s)
  expect entries(tab) == ["", "", "10"]
  tab.reload()
  expect tab.browser_messages().is_empty()
}
