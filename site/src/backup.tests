import test_tabs { css }
import ./views/steps { backup_of, open_backup, read, shown, start }

with test_tabs

test "a backup carries on from the same answer in another browser" {
  tab = start()
  _ = read(tab, at_most: 5)
  laptop = open_backup(backup_of(tab))
  expect shown(laptop) == shown(tab) and laptop.texts(css(".counts dd")) == ["1", "3", "1"]
}

test "a backup that breaks a rule is refused" {
  laptop = open_backup(backup_of(start()).replace(`"shows_names":false`, `"shows_names":true`))
  expect laptop.has_text(css(".toasts"), "That file isn't a backup") and shown(laptop) is none
}

// Ada has won one of two awards, and Ben has been picked from a tie with Cleo for the other.
const decided =
  `{"questions":[{"title":"Need","guidance":""}],"shows_names":true,"is_sample":false,`
    + `"judging":{"scores":{"scales":[{"weight":3,"full_marks":5}],"awards":2,"marks":[[5],[3],[3]]},`
    + `"history":[{"cell":{"applicant":2,"question":0},"before":1}],"picks":[1]},"applications":[`
    + `{"person":{"name":"Ada","row":2},"answers":["Rent"]},`
    + `{"person":{"name":"Ben","row":3},"answers":["Fees"]},`
    + `{"person":{"name":"Cleo","row":4},"answers":["Books"]}],"seed":1}`

test "a backup that was made earlier opens with its winners" {
  laptop = open_backup(decided)
  laptop.click("See the winners")
  expect laptop.texts(css(".winner strong, .points")) == ["Ada", "15 of 15", "Ben", "9 of 15"]
}

// The proofs take these rules for granted of every competition, including one from a file.
test "a backup is refused for each rule that it can break" {
  (sound, broken) = each(
    (`"picks":[1]`, `"picks":[1,2]`),
    (`"picks":[1]`, `"picks":[0]`),
    (`"picks":[1]`, `"picks":[3]`),
    (`"picks":[1]`, `"picks":[]`),
    (`"awards":2`, `"awards":3`),
    (`"weight":3`, `"weight":2.5`),
    ("[[5]", "[[6]"),
    ("[[5]", "[[5,0]"),
    (`"before":1`, `"before":6`),
    (`"applicant":2`, `"applicant":3`),
    (`["Rent"]`, "[]"),
    (`["Rent"]`, `["Rent"],"details":["ada@example.org"]`),
    (`"seed":1`, `"seed":1,"detail_headings":["Email"]`),
    (`{"person":{"name":"Ada","row":2},"answers":["Rent"]},`, ""),
  )
  laptop = open_backup(decided.replace(sound, broken))
  expect laptop.has_text(css(".toasts"), "That file isn't a backup")
  expect laptop.is_visible("Paste the answers to begin.")
}

// At the first reveal, Cleo had been picked, and Ada's mark was a 4.
const first_reveal =
  `"seed":1,"revealed":{"scores":{"scales":[{"weight":3,"full_marks":5}],"awards":2,`
    + `"marks":[[4],[3],[3]]},"history":[],"picks":[2]}`

test "a backup is refused if its first reveal was undecided, or isn't of the same competition" {
  (sound, broken) = each(
    (`"picks":[2]`, `"picks":[]`),
    (`"weight":3`, `"weight":2`),
    ("[3]]", "[3],[0]]"),
    ("[[4]", "[[6]"),
  )
  laptop = open_backup(decided.replace(`"seed":1`, first_reveal.replace(sound, broken)))
  expect laptop.has_text(css(".toasts"), "That file isn't a backup")
  expect open_backup(decided.replace(`"seed":1`, first_reveal)).is_visible("See the winners")
}
