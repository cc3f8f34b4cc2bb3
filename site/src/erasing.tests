import test_tabs { BrowserTab, css, open_tab, wait }
import ./views/steps { choose_erase, erase_competition, five_applicants, save_rival, shown, start }

with test_tabs

test "erasing asks first, and then lasts" {
  tab = start()
  tab.click("Marks")
  for choice in ["Cancel", "Erase"] {
    expect tab.is_visible("Your marks")
    choose_erase(tab)
    tab.click(choice)
  }

  expect open_tab("/").is_visible("Paste the answers to begin.")
  tab.click("Try 200 sample applications")
  expect shown(tab) is not none
}

test "a yes erases only the competition that it was asked about" {
  tab = start()
  choose_erase(tab)
  other = open_tab("/")
  erase_competition(other)
  other.click("Try 200 sample applications")
  wait(1s)
  tab.click("Erase")
  wait(1s)
  expect open_tab("/").texts(css(".counts dd")) == ["0", "200", "0"]
}

const erase_button = "Erase the unreadable work"

fn save_unreadable(tab: BrowserTab) {
  tab.store_file("competitions/old", "Ada Lee".bytes)
  tab.store_file("competitions/not-text", [0xff, 0xfe])
  wait(1s)
}

fn unreadable_left(tab: BrowserTab) -> Int {
  wait(1s)
  ["old", "not-text"].count(key => tab.stored_file("competitions/{key}") is not none)
}

test "unreadable work is erased only after a yes, and the form stays as it was" {
  tab = open_tab("/")
  tab.paste("Answers", five_applicants)
  tab.click("Email")
  save_unreadable(tab)
  for (choice, left) in [("Cancel", 2), ("Erase", 0)] {
    tab.click(erase_button)
    tab.click(choice)
    expect unreadable_left(tab) == left and tab.is_visible(css(".unreadable")) == (left > 0)
    expect tab.value("Answers") == five_applicants and tab.is_checked("Email")
  }

  tab.reload()
  expect tab.is_visible("Paste your own") and not tab.is_visible(css(".unreadable"))
}

test "erasing a competition leaves unreadable work alone" {
  tab = start()
  save_unreadable(tab)
  erase_competition(tab)
  expect unreadable_left(tab) == 2 and tab.is_visible(erase_button)
}

test "erasing unreadable work spares whatever another tab saves while the reader is being asked" {
  tab = open_tab("/")
  save_unreadable(tab)
  tab.click(erase_button)
  key = each("new", "old")
  save_rival(tab, key, marks: 1)
  tab.store_file("competitions/later", "Ben Osei".bytes)
  wait(1s)
  tab.click("Erase")
  expect unreadable_left(tab) == if key == "old" { 1 } else { 0 }
  expect tab.stored_file("competitions/later") is not none
  expect open_tab("/").is_visible("Undo the 1")
}
