import test_tabs { css, role }
import ./steps { open_row, read, start }

with test_tabs

test "the table gives each standing, range and reason, and no name" {
  tab = start()
  _ = read(tab, at_most: 5)
  tab.click("Applicants")
  expect tab.texts(css("tbody .standing"))
    == ["Safe", "In the running", "In the running", "In the running", "Out"]
  expect tab.texts(css("tbody .total")) == ["15–19", "9–13", "9–13", "6–10", "3–7"]
  expect tab.texts(css("tbody .reason"))[4]
    == "Full marks on the unread answer would raise 3 points to 7, but 3 others have more than that already, and there are 2 awards."
  expect tab.texts(css("tbody .link")).sorted() == List.filled_by(5, who => "No. 00{who + 1}")
}

test "a row's bar runs from the lowest total to the highest" {
  tab = start(guide: "Need | 3 | 5\nPlan | 1 | 5")
  _ = read(tab, at_most: 5)
  tab.click("Applicants")
  expect tab.attribute(css(".out .span"), "style") == "left: 15%; width: 25%;"
  expect tab.attribute(css(".out .floor"), "style") == "left: 45%;"
}

test "a correction brings back someone who was out, and their skipped answer is then asked for" {
  tab = start()
  expect not read(tab).has("Music 2")
  dev = open_row(tab, 4)
  expect tab.texts(css(".dossier .sum")) == ["1 × 3 = 3", "Skipped"]
  tab.click("Give 3")
  expect tab.has_text(css(".toasts"), dev)
    and tab.has_text(css(".toasts"), "are back in the running.")
  expect tab.texts(css(".dossier .sum")) == ["3 × 3 = 9", "Not read yet"]
  tab.click("Close")
  tab.click(role(:tab, "Read"))
  expect tab.is_visible("Undo the change from 1 to 3")
  expect read(tab) == ["Music 2"]
}

test "a skipped answer can be read anyway, but one that's waiting for its round can't" {
  tab = start()
  _ = read(tab, at_most: 5)
  _ = open_row(tab, 0)
  tab.click("Read it anyway")
  expect tab.texts(css(".dossier .answer")) == ["[hidden] pays rent 5", "Law 1"]
  tab.click("Close")
  _ = open_row(tab, 3)
  expect tab.texts(css(".dossier .answer")) == ["Laptop 2"] and not tab.is_visible("Read it anyway")
}

test "keys mark nothing while the answer is out of sight" {
  tab = start()
  tab.click("Applicants")
  tab.press("3")
  expect tab.texts(css("tbody .total")) == List.filled(5, "0–19")
}

test "a double click makes one correction" {
  tab = start()
  _ = read(tab, at_most: 5)
  dev = open_row(tab, 4)
  tab.double_click("Give 2")
  expect tab.count(css(".toast")) == 1
  expect tab.is_visible("The mark is now 2. {dev} is back in the running.")
}

test "an application has its own number and reason, and each answer under its question" {
  tab = start()
  _ = read(tab)
  for row in 0..5 {
    number = open_row(tab, row)
    heading = tab.texts(css(".dossier h2, .dossier .standing, .dossier header p"))
    tab.click("Close")
    expect heading
      == [number, tab.texts(css("tbody .standing"))[row], tab.texts(css("tbody .reason"))[row]]
  }

  _ = open_row(tab, 1)
  expect tab.texts(css(".part h3, .part .sum, .part .answer, .part [aria-pressed=true]"))
    == ["Need", "3 × 3 = 9", "Fees 3", "3", "Plan", "2 × 2 = 4", "Art 2", "2"]
}

test "a correction says who it has made safe, and who it has put out" {
  tab = start()
  _ = read(tab, at_most: 5)
  tab.click("Applicants")
  behind = tab.texts(css("tbody .link"))[1..4].sorted()
  dev = open_row(tab, 4)
  tab.click("Give 5")
  expect tab.is_visible(
    "The mark is now 5. {dev} is now safe. {behind[0]}, {behind[1]} and {behind[2]} are now out."
  )
}
