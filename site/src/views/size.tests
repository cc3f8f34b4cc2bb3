import json
import test_tabs { css, wait }
import ../intake/answers
import ../intake/guide as guides
import ../rules/competition { Competition }
import ../rules/schedule { Choice, Order }
import ../rules/scores { Cell }
import ./steps { download, open_backup, start }

with test_tabs

test "two hundred applicants with five long essays each are read and saved" {
  set_time_limit(120s)
  essay = "I have worked hard for this, and will go on doing so. ".repeat(50)
  rows = List.filled_by(200, who => "Ada Lee {who}" + "\t{essay}".repeat(5))
  guide = "A | 5 | 5\nB | 4 | 5\nC | 3 | 5\nD | 2 | 5\nE | 1 | 5"
  tab = start(answers: "Name\tA\tB\tC\tD\tE\n{rows.join("\n")}", guide: guide, awards: 10)
  for count in 0..200 {
    tab.press("{count % 6}")
    wait(1s)
  }

  tab.reload()
  expect tab.texts(css(".rounds small"))[0] == "200 read · 0 left · 0 skipped"
  expect tab.texts(css(".key")) == ["Safe with more than 75", "Out if they can't reach 25"]
}

// Ten applicants, from this one on, get 5 for every answer, and the rest get `others`.
fn mark_everyone(edit competition: Competition, first: Int, others: Int) {
  for applicant in 0..200 {
    mark = if first <= applicant < first + 10 { 5 } else { others }
    for question in 0..5 { competition.apply(:give(Cell { applicant, question }, mark)) }
  }
}

test "two hundred applicants, who share names in pairs, have every mark changed after the reveal" {
  set_time_limit(120s)
  rows = List.filled_by(200, who => "Ada Lee {who / 2},a,b,c,d,e")
  criteria = guides.read("A | 5 | 5\nB | 4 | 5\nC | 3 | 5\nD | 2 | 5\nE | 1 | 5")
  sheet = answers.read("Name,A,B,C,D,E\n{rows.join("\n")}")
  var competition = Competition(sheet.match_to(criteria, [0], 10).plan, 1)
  mark_everyone(edit competition, 0, 1)
  competition.apply(:show_names)
  mark_everyone(edit competition, 10, 2)
  competition.apply(:show_names)

  tab = open_backup(json.encode(competition))
  tab.click("See the winners")
  expect tab.count(css(".revised li")) == 200 * 5 + 20 and tab.count(css(".namesake")) == 10
  expect download(tab)[1..].sum(row => row[13].split(';').list().size) == 200 * 5 + 20
}

test "two hundred who all tie are read in the smallest batches or the largest, and Undo goes back" {
  set_time_limit(120s)
  rows = List.filled_by(200, who => "Ada Lee {who},a,b,c,d,e")
  criteria = guides.read("A | 1 | 5\nB | 1 | 5\nC | 1 | 5\nD | 1 | 5\nE | 1 | 5")
  sheet = answers.read("Name,A,B,C,D,E\n{rows.join("\n")}")
  choice = Choice { order: :leaders_first, size: each(1, 100) }
  var competition = Competition(sheet.match_to(criteria, [0], 10).plan, 1, choice: choice)
  while competition.next_answer() is some(cell) { competition.apply(:give(cell, 3)) }

  tab = open_backup(json.encode(competition))
  expect tab.is_visible("Settle the tie")
  for _ in 0..3 { tab.press("z") }
  tab.reload()
  expect tab.is_visible("{min(choice.size, 3)} left in this batch · 1 point a mark")
  expect tab.texts(css(".rounds small"))[4] == "197 read · 3 left · 0 skipped"
}

// Row N's email is pN@example.org, and each answer is the mark that it deserves. The marks repeat
// every 29 rows, which leaves a tie.
fn two_hundred(has_emails: Bool, choice: Choice) -> Competition {
  var sheet = "{if has_emails { "Email," } else { "" }}Name,A,B,C,D,E"
  for row in 2..202 {
    marks = [1, 5, 7, 11, 13].map(step => "{row * step % 29 % 6}")
    sheet.add("\n{if has_emails { "p{row}@example.org," } else { "" }}Ada Lee,{marks.join(",")}")
  }

  criteria = guides.read("A | 5 | 5\nB | 4 | 5\nC | 3 | 5\nD | 2 | 5\nE | 1 | 5")
  name_column: Size = if has_emails { 1 } else { 0 }
  Competition(answers.read(sheet).match_to(criteria, [name_column], 10).plan, 1, choice: choice)
}

test "two hundred are read just as they'd be without emails, and each has their own row's" {
  set_time_limit(120s)
  choice = Choice { order: each(Order.all) }
  var competition = two_hundred(true, choice), without = two_hundred(false, choice)
  while competition.next_answer() is some(cell) {
    expect without.next_answer() == cell and without.answer(cell) == competition.answer(cell)
    mark = competition.answer(cell).to_int() else panic("each answer is a mark")
    competition.apply(:give(cell, mark))
    without.apply(:give(cell, mark))
  }

  expect without.judging == competition.judging
  tab = open_backup(json.encode(competition))
  tab.click("Settle the tie")
  while not tab.is_visible("Reveal the names") {
    tab.click("Pick {tab.texts(css(".contender:not(.picked) h3"))[0]}")
  }

  tab.click("Reveal the names")
  rows = download(tab)[1..]
  expect rows.count(row => row[4] == "yes") == 10
  expect rows.map(row => "{row[2]} {row[3]}").sorted()
    == List.filled_by(200, at => "{at + 2} p{at + 2}@example.org").sorted()
}
