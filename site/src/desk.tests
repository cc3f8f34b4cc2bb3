import test_tabs { BrowserTab, css, open_tab, wait }
import ./views/steps {
  backup_of, choose_erase, erase_competition, fill_in, five_applicants, read, shown, start,
  start_button,
}

with test_tabs

test "a yes erases only the competition that it was asked about" {
  tab = start()
  choose_erase(tab)
  other = open_tab("/")
  erase_competition(other)
  other.click("Try 200 sample applications")
  wait(1s)
  tab.click("Erase")
  wait(1s)
  expect open_tab("/").texts(css(".counts dd")) == ["0", "200", "0"]
}

test "a second tab can't start over the first, and hears when it's erased" {
  (tab, other) = (fill_in(guide: "Need | 1 | 5"), fill_in(guide: "Plan | 1 | 5"))
  tab.click(start_button)
  expect not other.is_visible(start_button)
  expect shown(tab) is not none and shown(tab) == shown(other)
  erase_competition(tab)
  wait(1s)
  expect other.value("Scoring guide") == "Plan | 1 | 5"
  expect other.is_enabled(start_button)
}

test "saved work that can't be read is pointed out, and isn't saved over" {
  tab = fill_in()
  tab.store_file("competitions/old", "not a competition".bytes)
  wait(1s)
  expect tab.has_text(css(".alert"), "Some work that was saved in this browser can't be read.")
  tab.click(start_button)
  expect read(tab, at_most: 1).size == 1
  expect tab.stored_file("competitions/old")?.text() == "not a competition"
}

const erase_button = "Erase the unreadable work"

fn save_unreadable(tab: BrowserTab) {
  tab.store_file("competitions/old", "Ada Lee".bytes)
  tab.store_file("competitions/not-text", [0xff, 0xfe])
  wait(1s)
}

fn unreadable_left(tab: BrowserTab) -> Int {
  wait(1s)
  ["old", "not-text"].count(key => tab.stored_file("competitions/{key}") is not none)
}

test "unreadable work is erased only after a yes, and the form stays as it was" {
  tab = open_tab("/")
  tab.paste("Answers", five_applicants)
  tab.click("Email")
  save_unreadable(tab)
  for (choice, left) in [("Cancel", 2), ("Erase", 0)] {
    tab.click(erase_button)
    tab.click(choice)
    expect unreadable_left(tab) == left and tab.is_visible(css(".unreadable")) == (left > 0)
    expect tab.value("Answers") == five_applicants and tab.is_checked("Email")
  }

  tab.reload()
  expect tab.is_visible("Paste your own") and not tab.is_visible(css(".unreadable"))
}

test "erasing a competition leaves unreadable work alone" {
  tab = start()
  save_unreadable(tab)
  erase_competition(tab)
  expect unreadable_left(tab) == 2 and tab.is_visible(erase_button)
}

test "erasing unreadable work spares whatever another tab saves while the reader is being asked" {
  tab = open_tab("/")
  save_unreadable(tab)
  tab.click(erase_button)
  key = each("new", "old")
  save_rival(tab, key, marks: 1)
  tab.store_file("competitions/later", "Ben Osei".bytes)
  wait(1s)
  tab.click("Erase")
  expect unreadable_left(tab) == if key == "old" { 1 } else { 0 }
  expect tab.stored_file("competitions/later") is not none
  expect open_tab("/").is_visible("Undo the 1")
}

test "the reader is told if a mark can't be saved" {
  tab = start()
  wait(1s)
  tab.set_storage_full(true)
  _ = read(tab, at_most: 1)
  expect tab.screen().contains("Your changes couldn't be saved on this device.")
}

// Two tabs can each begin a competition, if the first one's save is late or has failed.
fn save_rival(tab: BrowserTab, key: Str, marks: Int = 0, is_sample: Bool = false) {
  other = fill_in(guide: "Plan | 1 | 5", browser: "rival")
  other.click(if is_sample { "Try 200 sample applications" } else { start_button })
  for _ in 0..marks {
    other.press("1")
    wait(1s)
  }

  tab.store_file("competitions/{key}", backup_of(other).bytes)
  wait(1s)
}

test "a fresh start in another tab doesn't push aside the marks that have been given" {
  tab = start()
  _ = read(tab, at_most: 3)
  save_rival(tab, "0")
  expect tab.texts(css(".rounds small"))[0] == "3 read · 2 left · 0 skipped"
}

test "of two saved competitions, the one with more of the reader's work shows, and then the other" {
  (marks, is_sample) = each((1, false), (3, false), (3, true))
  tab = start()
  _ = read(tab, at_most: 2)
  save_rival(tab, each("0", "z"), marks: marks, is_sample: is_sample)
  is_ahead = is_sample or marks < 2
  expect tab.is_visible("1. Need") == is_ahead
  erase_competition(tab)
  expect shown(tab) is not none and tab.is_visible("1. Need") != is_ahead
}
