import json
import test_tabs { css, wait }
import ../intake/answers
import ../intake/guide as guides
import ../rules/competition { Competition }
import ../rules/schedule { Choice }
import ../rules/scores { Cell }
import ./steps { download, open_backup, start }

with test_tabs

test "two hundred applicants with five long essays each are read and saved" {
  set_time_limit(120s)
  essay = "I have worked hard for this, and will go on doing so. ".repeat(50)
  rows = List.filled_by(200, who => "Ada Lee {who}" + "\t{essay}".repeat(5))
  guide = "A | 5 | 5\nB | 4 | 5\nC | 3 | 5\nD | 2 | 5\nE | 1 | 5"
  tab = start(answers: "Name\tA\tB\tC\tD\tE\n{rows.join("\n")}", guide: guide, awards: 10)
  for count in 0..200 {
    tab.press("{count % 6}")
    wait(1s)
  }

  tab.reload()
  expect tab.texts(css(".rounds small"))[0] == "200 read · 0 left · 0 skipped"
  expect tab.texts(css(".key")) == ["Safe with more than 75", "Out if they can't reach 25"]
}

// Ten applicants, from this one on, get 5 for every answer, and the rest get `others`.
fn mark_everyone(edit competition: Competition, first: Int, others: Int) {
  for applicant in 0..200 {
    mark = if first <= applicant < first + 10 { 5 } else { others }
    for question in 0..5 { competition.apply(:give(Cell { applicant, question }, mark)) }
  }
}

test "two hundred applicants, who share names in pairs, have every mark changed after the reveal" {
  set_time_limit(120s)
  rows = List.filled_by(200, who => "Ada Lee {who / 2},a,b,c,d,e")
  criteria = guides.read("A | 5 | 5\nB | 4 | 5\nC | 3 | 5\nD | 2 | 5\nE | 1 | 5")
  sheet = answers.read("Name,A,B,C,D,E\n{rows.join("\n")}")
  var competition = Competition(sheet.match_to(criteria, [0], 10).plan, 1)
  mark_everyone(edit competition, 0, 1)
  competition.apply(:show_names)
  mark_everyone(edit competition, 10, 2)
  competition.apply(:show_names)

  tab = open_backup(json.encode(competition))
  tab.click("See the winners")
  expect tab.count(css(".revised li")) == 200 * 5 + 20 and tab.count(css(".namesake")) == 10
  expect download(tab)[1..].sum(row => row[13].split(';').list().size) == 200 * 5 + 20
}

test "two hundred who all tie are read in the smallest batches or the largest, and Undo goes back" {
  set_time_limit(120s)
  rows = List.filled_by(200, who => "Ada Lee {who},a,b,c,d,e")
  criteria = guides.read("A | 1 | 5\nB | 1 | 5\nC | 1 | 5\nD | 1 | 5\nE | 1 | 5")
  sheet = answers.read("Name,A,B,C,D,E\n{rows.join("\n")}")
  choice = Choice { order: :leaders_first, size: each(1, 100) }
  var competition = Competition(sheet.match_to(criteria, [0], 10).plan, 1, choice: choice)
  while competition.next_answer() is some(cell) { competition.apply(:give(cell, 3)) }

  tab = open_backup(json.encode(competition))
  expect tab.is_visible("Settle the tie")
  for _ in 0..3 { tab.press("z") }
  tab.reload()
  expect tab.is_visible("{min(choice.size, 3)} left in this batch · 1 point a mark")
  expect tab.texts(css(".rounds small"))[4] == "197 read · 3 left · 0 skipped"
}
