import test_tabs { BrowserTab, css, open_tab, role, wait }
import ./steps {
  Detour, contender, correct, download, open_backup, pick, pick_and_reveal, read, set_awards,
  start_one_award, take_detour, three_marked,
}

with test_tabs

const heading = "Changed after the names were seen"

fn listed(tab: BrowserTab) -> List<Text> {
  lines = tab.texts(css(".revised li"))
  expect tab.is_visible(heading) == not lines.is_empty()
  lines
}

// Each name in the download, or else each number, with its cell in the last column.
fn downloaded(tab: BrowserTab) -> List<Text> {
  rows = download(tab)
  last = rows[0].size - 1
  expect rows[0][last] == heading
  rows[1..].map(row => "{if row[1].is_empty() { row[0] } else { row[1] }}: {row[last]}")
}

test "a pick that's moved after the reveal is listed, in print, after a reload and in a backup" {
  set_time_limit(120s)
  tab = three_marked(4, 4, 1)
  pick(tab, "Fees")
  tab.click("Unpick {contender(tab, "Fees")}")
  pick_and_reveal(tab, "Rent")
  expect listed(tab) == [] and downloaded(tab) == ["Ada Lee: ", "Ben Osei: ", "Cy Park: "]

  tab.click("Unpick Ada Lee")
  expect listed(tab) == []
  pick_and_reveal(tab, "Fees")
  wait(1s)
  seen = take_detour(tab, each(Detour.all))
  seen.click(role(:tab, "Awards"))
  for is_printing in [true, false] {
    seen.set_printing(is_printing)
    expect listed(seen) == ["Ben Osei (row 3): Gained an award", "Ada Lee (row 2): Lost an award"]
  }

  expect downloaded(seen) == ["Ben Osei: Gained an award", "Ada Lee: Lost an award", "Cy Park: "]
}

test "a correction is listed with the award that it moves, until both are put back" {
  tab = three_marked(4, 4, 1)
  pick_and_reveal(tab, "Rent")
  correct(tab, "Books", 5)
  expect tab.texts(css(".winner strong, .points")) == ["Cy Park", "15 of 15"]
  expect listed(tab) == [
    "Cy Park (row 4): Need, from 1 to 5",
    "Cy Park (row 4): Gained an award",
    "Ada Lee (row 2): Lost an award",
  ]

  correct(tab, "Books", 1)
  pick_and_reveal(tab, "Rent")
  expect listed(tab) == []
}

test "a correction that makes a tie is listed by number, with no gain or loss" {
  tab = three_marked(5, 4, 1)
  tab.click("Reveal the names")
  correct(tab, "Rent", 4)
  expect listed(tab) == ["{contender(tab, "Rent")}: Need, from 5 to 4"]
  expect not ["Ada", "Ben", "Cy", "row"].any(word => tab.screen().contains(word))
  expect downloaded(tab).filter(row => not row.ends_with(": ")) == listed(tab)
  expect not ["Ada", "Ben", "Cy"].any(
    name => download(tab).any(row => row.join(",").contains(name))
  )

  pick_and_reveal(tab, "Rent")
  expect listed(tab) == ["Ada Lee (row 2): Need, from 5 to 4"]
}

test "gains and losses go by number too, while the names are hidden" {
  tab = three_marked(4, 4, 1)
  (ada, ben) = (contender(tab, "Rent"), contender(tab, "Fees"))
  pick_and_reveal(tab, "Rent")
  tab.click("Unpick Ada Lee")
  tab.click("Pick {ben}")
  expect listed(tab) == ["{ben}: Gained an award", "{ada}: Lost an award"]
  expect downloaded(tab)[..2] == listed(tab)
}

test "a skipped answer that's read anyway is listed, and so is another award" {
  tab = start_one_award(
    "Name,Need,Plan\nAda Lee,Rent 5,Law\nBen Osei,Fees 1,Art\nCy Park,Books 0,Maths",
    guide: "Need | 3 | 5\nPlan | 1 | 5",
  )
  expect read(tab).size == 3
  tab.click("See the winners")
  tab.click("Reveal the names")
  tab.click("Ben Osei")
  tab.click("Read it anyway")
  tab.click(css(".part:last-of-type .mark", text: "3"))
  tab.click("Close")
  expect listed(tab) == ["Ben Osei (row 3): Plan, from unread to 3"]

  set_awards(tab, 2)
  expect tab.texts(css(".winner strong, .points"))
    == ["Ada Lee", "15–20 of 20", "Ben Osei", "6 of 20"]
  expect listed(tab) == [
    "Ben Osei (row 3): Plan, from unread to 3",
    "Number of awards, from 1 to 2",
    "Ben Osei (row 3): Gained an award",
  ]
  expect downloaded(tab) == [
    "Ada Lee: ",
    "Ben Osei: Plan, from unread to 3; Number of awards, from 1 to 2; Gained an award",
    "Cy Park: ",
  ]
}

// This was saved before the page remembered the first reveal.
const older_backup =
  `{"questions":[{"title":"Need","guidance":""}],"shows_names":true,"is_sample":false,`
    + `"judging":{"scores":{"scales":[{"weight":3,"full_marks":5}],"awards":1,"marks":[[5],[4],[1]]},`
    + `"history":[{"cell":{"applicant":0,"question":0}},{"cell":{"applicant":1,"question":0}},`
    + `{"cell":{"applicant":2,"question":0}}],"picks":[]},"applications":[`
    + `{"person":{"name":"Ada Lee","row":2},"answers":["Rent"]},`
    + `{"person":{"name":"Ben Osei","row":3},"answers":["Fees"]},`
    + `{"person":{"name":"Cy Park","row":4},"answers":["Books"]}],"seed":1}`

fn open_older(text: Str, way: Str) -> BrowserTab {
  tab = if way == "backup" { open_backup(text) } else { open_tab("/") }
  if way == "saved" { tab.store_file("competitions/older", text.bytes) }
  wait(1s)
  tab.click(role(:tab, "Awards"))
  tab
}

test "an older competition with its names showing counts from how it's opened" {
  tab = open_older(older_backup, each("backup", "saved"))
  expect listed(tab) == []
  correct(tab, "Books", 2)
  expect listed(tab) == ["Cy Park (row 4): Need, from 1 to 2"]
}

test "an older competition with its names hidden counts from its next reveal" {
  hidden = older_backup.replace(`"shows_names":true`, `"shows_names":false`)
  tab = open_older(hidden, each("backup", "saved"))
  correct(tab, "Books", 2)
  tab.click("Reveal the names")
  expect listed(tab) == []
  correct(tab, "Books", 3)
  expect listed(tab) == ["Cy Park (row 4): Need, from 2 to 3"]
}
