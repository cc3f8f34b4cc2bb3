import test_tabs { css, open_tab, wait }
import ./steps { open_award_count, read, shown, start, start_one_award }

with test_tabs

test "one question is read across everyone, and then only those who are still open" {
  tab = start()
  expect tab.texts(css(".card-face hgroup > *, .guidance li"))
    == ["Round 1 of 2 · 3 points a mark", "Need", "A real gap"]
  expect read(tab, at_most: 5).sorted()
    == ["Books 1", "Fees 3", "Laptop 2", "Travel 3", "[hidden] pays rent 5"]

  // Ada has 15, which no one can match. Dev can reach only 7, and Eva 10, where two others have 9.
  expect tab.texts(css(".rounds .title")) == ["1. Need", "2. Plan"]
  expect tab.texts(css(".rounds small"))
    == ["5 read · 0 left · 0 skipped", "0 read · 3 left · 2 skipped"]
  second_round = read(tab)
  expect second_round.has("Art 2")
    and not second_round.has("Law 1")
    and not second_round.has("Music 2")
  expect tab.is_visible("You can stop reading.")
}

test "a key gives a mark, one off the scale does nothing, and Undo brings the answer back" {
  tab = start()
  first = shown(tab)
  tab.press("6")
  expect shown(tab) == first
  tab.press("4")
  expect shown(tab) != first and tab.is_visible("Undo the 4")
  tab.press("z")
  expect shown(tab) == first and not tab.is_visible("Undo the 4")
}

test "a double click marks one answer" {
  tab = start()
  tab.double_click("Give 3")
  expect tab.texts(css(".rounds small"))[0] == "1 read · 4 left · 0 skipped"
}

test "a mark that comes too soon to have been read is ignored" {
  tab = start()
  tab.click("Give 3")
  wait(200ms)
  tab.click("Give 3")
  tab.press("3")
  expect tab.texts(css(".rounds small"))[0] == "1 read · 4 left · 0 skipped"
}

test "a key that's held marks one answer" {
  tab = start()
  tab.key_down("3")
  wait(1s)
  tab.key_repeat("3")
  expect tab.texts(css(".rounds small"))[0] == "1 read · 4 left · 0 skipped"
}

test "a mark of two digits is typed, and one that's too high is refused" {
  tab = start(guide: "Need | 1 | 20")
  first = shown(tab)
  tab.type("Mark out of 20", "21")
  tab.press("enter")
  expect shown(tab) == first
  tab.type("Mark out of 20", "10")
  tab.press("enter")
  expect tab.is_visible("Undo the 10")
  expect tab.value("Mark out of 20") == "" and tab.is_focused("Mark out of 20")
}

test "a blank answer says so" {
  tab = start_one_award("Name,Need\nAda,\nBen,", guide: "Need | 1 | 5")
  expect shown(tab) == "This answer was left blank."
}

test "the reading goes on from the same answer after a reload, and in a second tab" {
  tab = start()
  _ = read(tab, at_most: 2)
  third = shown(tab)
  tab.reload()
  other = open_tab("/")
  expect shown(tab) == third and shown(other) == third
  _ = read(other, at_most: 1)
  _ = read(tab, at_most: 1)
  expect other.texts(css(".rounds small"))[0] == "4 read · 1 left · 0 skipped"
}

test "two tabs that give marks at the same moment end up agreeing" {
  tab = start()
  wait(1s)
  other = open_tab("/")
  tab.press("1")
  other.press("2")
  wait(1s)
  expect tab.is_visible("Undo the 2") and other.is_visible("Undo the 2")
  expect shown(tab) == shown(other)
}

test "on a phone, a long answer keeps the marks in reach, and the next one starts at its top" {
  set_time_limit(120s)
  essay = "Word after word. ".repeat(200)
  tab = start_one_award("Name,Need\nAda,{essay}\nBen,{essay}", guide: "Need | 1 | 5")
  tab.resize(390, 700)
  expect tab.bounding_box("Give 3").y < 650.0
  tab.scroll_by(css("html"), 0, 1500)
  expect tab.bounding_box(css("#question")).y < 0.0
  tab.press("3")
  expect tab.bounding_box(css("#question")).y >= 0.0
  for screen in ["Applicants", "Marks", "Awards", "Read"] {
    tab.click(screen)
    expect not tab.overflows_horizontally(css("html"))
  }
}

test "on a scale to 10, the key 1 gives no mark, since it may be the start of 10" {
  tab = start(guide: "Need | 1 | 10")
  tab.click("Read")
  tab.press("1")
  expect tab.texts(css(".rounds small")) == ["0 read · 5 left · 0 skipped"]
  tab.click("Give 10")
  expect tab.is_visible("Undo the 10")
}

test "a round's meter is divided as its figures are" {
  tab = start()
  _ = read(tab, at_most: 5)
  for at, share in [0, 3, 2] {
    part = css("[aria-current] .meter > :nth-child({at + 1})")
    expect tab.attribute(part, "style") == "flex-grow: {share};"
  }
}

test "the last mark of all can be undone, by the button or by either key" {
  tab = start()
  last = read(tab).last() else ""
  expect shown(tab) is none
  way = each("button", "z", "control+z")
  if way == "button" { tab.click(css(".card-face footer button")) } else { tab.press(way) }
  expect shown(tab) == last
}

test "Z undoes on a scale to 10, where the mark's field has the focus" {
  tab = start(guide: "Need | 1 | 10")
  first = shown(tab)
  tab.click("Give 10")
  tab.press("z")
  expect shown(tab) == first
}

test "on every kind of scale, the keyboard alone gives a mark and takes it back" {
  full_marks = each(1, 9, 10, 11, 100)
  tab = start(guide: "Need | 1 | {full_marks}")
  first = shown(tab)
  for digit in "{full_marks}".chars { tab.press("{digit}") }
  if full_marks > 9 { tab.press("enter") }
  expect tab.is_visible("Undo the {full_marks}")
  tab.press("z")
  expect shown(tab) == first and tab.texts(css(".rounds small")) == ["0 read · 5 left · 0 skipped"]
}

test "Ctrl+Z in the mark's field, and Z in a dialog, leave the last mark alone" {
  tab = start(guide: "Need | 1 | 10")
  tab.click("Give 10")
  tab.type("Mark out of 10", "7")
  tab.press("control+z")
  open_award_count(tab)
  tab.press_in("Number of awards", "z")
  tab.click("Cancel")
  expect tab.is_visible("Undo the 10")
}
