import test_tabs { BrowserTab, css, open_tab, role, wait }
import ./steps {
  Detour, backup_of, correct, open_backup, read, shown, start_one_award, take_detour,
}

with test_tabs

// Each answer has its question, its writer's initial, and the mark that it deserves.
const six = """
  Name,Need,Plan,Service
  Ada,Need A 5,Plan A 5,Service A 4
  Ben,Need B 4,Plan B 2,Service B 4
  Cy,Need C 3,Plan C 5,Service C 5
  Dev,Need D 2,Plan D 4,Service D 4
  Eva,Need E 1,Plan E 3,Service E 3
  Fay,Need F 0,Plan F 5,Service F 5
  """
const three_questions = "Need | 1 | 5\nPlan | 1 | 5\nService | 1 | 5"
const refusal = "The batch size has to be a whole number from 1 to 100."

fn set_size(tab: BrowserTab, size: Str) {
  tab.type("Batch size", size)
  tab.press("enter")
}

fn after_the_needs(answers: Str = six) -> BrowserTab {
  tab = start_one_award(answers, guide: three_questions)
  tab.click("Leaders first")
  set_size(tab, "2")
  expect heading(tab) == ["Round 1 of 3 · 1 point a mark", "Need"]
  expect read(tab, at_most: 6).count(answer => answer.starts_with("Need")) == 6
  tab
}

fn heading(tab: BrowserTab) -> List<Text> { tab.texts(css(".card-face hgroup > *")) }

fn batch_heading(question: Str, left: Int) -> List<Text> {
  ["{left} left in this batch · 1 point a mark", question]
}

fn expect_batch(tab: BrowserTab, question: Str, answers: [Text]) {
  expect heading(tab) == batch_heading(question, answers.size)
  expect read(tab, at_most: answers.size).sorted() == answers.map(it => "{question} {it}")
}

// Ben's is skipped if Ada's comes first.
fn expect_services_of_ada_and_ben(tab: BrowserTab) {
  expect heading(tab) == batch_heading("Service", 2)
  if shown(tab) == "Service B 4" { _ = read(tab, at_most: 1) }
  expect read(tab, at_most: 1) == ["Service A 4"]
}

fn winner(tab: BrowserTab) -> List<Text> {
  tab.click("See the winners")
  tab.click("Reveal the names")
  tab.texts(css(".winner strong, .points"))
}

test "after the Needs, only Ada and Ben are read, and Ada wins" {
  tab = after_the_needs()
  expect not tab.has_text(css(".card-face"), "No. 00")
  expect_batch(tab, "Plan", ["A 5", "B 2"])
  expect tab.texts(css(".rounds small"))[1..]
    == ["2 read · 4 left · 0 skipped", "0 read · 6 left · 0 skipped"]
  expect tab.texts(css("[aria-current] .title")) == ["3. Service"]
  expect_services_of_ada_and_ben(tab)
  expect tab.texts(css(".rounds small"))[1] == "2 read · 0 left · 4 skipped"
  expect winner(tab) == ["Ada", "14 of 15"]
  expect tab.screen().contains("Full marks on the 2 unread answers would raise 3 points to 13")
}

test "a correction brings back Cy alone, and a switch after the reveal changes no result" {
  tab = after_the_needs()
  _ = read(tab)
  correct(tab, "Service A", 3)
  tab.click(role(:tab, "Read"))
  expect_batch(tab, "Plan", ["C 5"])
  expect_batch(tab, "Service", ["C 5"])
  tab.click("Settle the tie")
  cy = tab.texts(css(".contender")).find_where(it => it.contains("Need C")) else panic("Cy is tied")
  tab.click("Pick {tab.texts(css(".contender h3"))[cy]}")
  tab.click("Reveal the names")
  tab.click(role(:tab, "Read"))
  tab.click("Whole rounds")
  expect tab.is_checked("Whole rounds")
  tab.click("See the winners")
  expect tab.texts(css(".winner strong, .points")) == ["Cy", "13 of 15"]
  expect tab.count(css(".revised")) == 0
}

test "of two who could reach 13, the one who has more already sets the question" {
  tab = after_the_needs(answers: six.replace("Plan A 5", "Plan A 3"))
  expect_batch(tab, "Plan", ["A 3", "B 2"])
  expect_services_of_ada_and_ben(tab)
  expect_batch(tab, "Plan", ["C 5", "D 4"])
  expect_batch(tab, "Service", ["C 5"])
  expect winner(tab) == ["Cy", "13 of 15"]
}

test "a new leader waits for a later batch, even after a reload or in a backup" {
  first = after_the_needs()
  _ = read(first, at_most: 1)
  other_plan = shown(first) else panic("the batch has two")
  correct(first, "Need F", 5)
  first.click(role(:tab, "Read"))
  tab = take_detour(first, each(Detour.all))
  expect tab.is_checked("Leaders first") and tab.value("Batch size") == "2"
  expect heading(tab) == batch_heading("Plan", 1) and read(tab, at_most: 1) == [other_plan]
  expect_services_of_ada_and_ben(tab)
  expect_batch(tab, "Plan", ["F 5"])
  expect_batch(tab, "Service", ["F 5"])
  expect winner(tab) == ["Fay", "15 of 15"]
}

test "after a reload, Undo goes back into the last batch, and then into the first round" {
  tab = after_the_needs()
  tab.press("z")
  seen = read(tab, at_most: 3)
  expect heading(tab) == batch_heading("Service", 2)
  tab.reload()
  for left in 1..=2 {
    tab.press("z")
    expect shown(tab) == seen[3 - left] and heading(tab) == batch_heading("Plan", left)
  }

  tab.press("z")
  expect shown(tab) == seen[0] and heading(tab) == ["Round 1 of 3 · 1 point a mark", "Need"]
}

test "a digit that's typed for the size isn't a mark, and after Enter the next one is" {
  tab = after_the_needs()
  tab.type("Batch size", "")
  for key in ["3", "enter"] { tab.press(key) }
  expect heading(tab) == batch_heading("Plan", 3)
  expect tab.texts(css(".rounds small"))[1] == "0 read · 6 left · 0 skipped"
  tab.press("4")
  expect tab.is_visible("Undo the 4") and heading(tab) == batch_heading("Plan", 2)
}

test "a size that's only typed leaves the batch alone, until its button is pressed" {
  tab = after_the_needs()
  tab.type("Batch size", "4")
  _ = read(tab, at_most: 1)
  expect heading(tab) == batch_heading("Plan", 1)
  tab.press("z")
  tab.click("Use this size")
  expect heading(tab) == batch_heading("Plan", 4)
}

test "two tabs agree on the choice and the batch, when one switches as the other marks" {
  tab = after_the_needs()
  other = open_tab("/")
  other.type("Batch size", "3")
  tab.press("1")
  other.press("enter")
  wait(1s)
  expect tab.value("Batch size") == "3" and heading(tab) == batch_heading("Plan", 3)
  expect shown(tab) == shown(other) and heading(tab) == heading(other)
}

// The page wrote this before it had a choice of order, while it was showing Ada's Plan.
const needs_marked = `{"questions":[{"title":"Need","guidance":""},{"title":"Plan","guidance":""},`
  + `{"title":"Service","guidance":""}],"judging":{"scores":{"scales":[`
  + `{"weight":1,"full_marks":5},{"weight":1,"full_marks":5},{"weight":1,"full_marks":5}],`
  + `"awards":1,"marks":[[5,null,null],[2,null,null],[3,null,null],[4,null,null],`
  + `[1,null,null],[0,null,null]]},"history":[`
  + `{"cell":{"applicant":5,"question":0}},{"cell":{"applicant":2,"question":0}},`
  + `{"cell":{"applicant":0,"question":0}},{"cell":{"applicant":1,"question":0}},`
  + `{"cell":{"applicant":4,"question":0}},{"cell":{"applicant":3,"question":0}}],`
  + `"picks":[]},"shows_names":false,"is_sample":false,"applications":[`
  + `{"person":{"name":"Ada","row":2},"answers":["Need A 5","Plan A 5","Service A 4"]},`
  + `{"person":{"name":"Dev","row":5},"answers":["Need D 2","Plan D 4","Service D 4"]},`
  + `{"person":{"name":"Cy","row":4},"answers":["Need C 3","Plan C 5","Service C 5"]},`
  + `{"person":{"name":"Ben","row":3},"answers":["Need B 4","Plan B 2","Service B 4"]},`
  + `{"person":{"name":"Eva","row":6},"answers":["Need E 1","Plan E 3","Service E 3"]},`
  + `{"person":{"name":"Fay","row":7},"answers":["Need F 0","Plan F 5","Service F 5"]}],"seed":7}`

test "an older backup opens in whole rounds at the same answer, and can switch there and back" {
  tab = open_backup(needs_marked)
  expect tab.is_checked("Whole rounds") and tab.value("Batch size") == "20"
  expect heading(tab)[0] == "Round 2 of 3 · 1 point a mark" and shown(tab) == "Plan A 5"
  tab.click("Leaders first")
  for size in ["0", "101", "2.5", ""] {
    set_size(tab, size)
    expect tab.is_visible(refusal) and heading(tab) == batch_heading("Plan", 6)
    expect backup_of(tab).contains(`"size":20`)
  }

  set_size(tab, "2")
  expect not tab.is_visible(refusal)
  expect_batch(tab, "Plan", ["A 5", "B 2"])
  expect heading(tab) == batch_heading("Service", 2)
  tab.click("Whole rounds")
  expect read(tab, at_most: 4).sorted() == ["Plan C 5", "Plan D 4", "Plan E 3", "Plan F 5"]
}

const in_a_batch = `"seed":7,"schedule":{"choice":{"order":"leaders_first","size":2},`
  + `"stints":[{"since":6,"batch":{"question":1,"members":[0,3]}}]}`

test "a backup is refused if its order, its size or a batch is impossible" {
  (sound, broken) = each(
    ("leaders_first", "losers_first"),
    (`"size":2`, `"size":101`),
    (`"size":2`, `"size":1`),
    (`"question":1`, `"question":3`),
    ("[0,3]", "[0,6]"),
  )
  tab = open_backup(needs_marked.replace(`"seed":7`, in_a_batch.replace(sound, broken)))
  expect tab.has_text(css(".toasts"), "That file isn't a backup")
  opened = open_backup(needs_marked.replace(`"seed":7`, in_a_batch))
  expect heading(opened) == batch_heading("Plan", 2)
}
