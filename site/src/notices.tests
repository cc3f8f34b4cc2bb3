// A notice may name someone only while the names are showing.
import test_tabs { BrowserTab, css, open_tab, role, wait }
import ./views/steps { correct, erase_competition, read, reveal_names, set_awards, start_one_award }

with test_tabs

const news = "The mark is now 0. Ben Osei is now safe. Ada Lee is now out."

// Ada has won with every Plan skipped, and the names are showing.
fn revealed() -> BrowserTab {
  tab = start_one_award(
    "Name,Need,Plan\nAda Lee,Rent 5,Law 1\nBen Osei,Fees 2,Art 1\nCy Park,Books 0,Music 1",
    guide: "Need | 3 | 5\nPlan | 1 | 5",
  )
  _ = read(tab)
  reveal_names(tab)
  tab
}

fn names_on(tab: BrowserTab) -> List<Str> {
  ["Ada", "Lee", "Ben", "Osei", "Cy", "Park"].filter(name => tab.screen().contains(name))
}

test "a notice's names go when the next correction reopens the reading" {
  tab = revealed()
  correct(tab, "Rent", 0)
  expect tab.is_visible(news)
  correct(tab, "Fees", 1)
  expect names_on(tab).is_empty()
  expect tab.has_text(css(".toasts"), "No. 001, No. 002 and No. 003 are back in the running.")
  tab.click(role(:tab, "Read"))
  expect tab.texts(css(".counts dd")) == ["0", "3", "0"] and names_on(tab).is_empty()
}

test "a notice's names go when the reader hides the names" {
  tab = revealed()
  correct(tab, "Rent", 0)
  expect tab.is_visible(news)
  tab.click("Hide the names")
  expect names_on(tab).is_empty()
}

test "while the names show, the latest three notices stay for their eight seconds" {
  tab = revealed()
  for mark in [0, 5, 0, 5] { correct(tab, "Rent", mark) }
  wait(7s)
  expect tab.texts(css(".toast")).map(text => text.contains(news)) == [false, true, false]
  wait(2s)
  expect tab.count(css(".toast")) == 0
}

test "a notice has an OK button only while the names show, and that changes nothing else" {
  tab = start_one_award("Name,Need\nAda Lee,Rent 5\nBen,Fees 3\nCy,Books 3\nDev,Bus 3\nEva,Food 3")
  _ = read(tab)
  reveal_names(tab)
  correct(tab, "Rent", 4)
  expect tab.is_visible("The mark is now 4. Nobody's standing has changed.")
  tab.click("OK")
  expect tab.count(css(".toast")) == 0 and tab.texts(css(".winner strong")) == ["Ada Lee"]

  set_awards(tab, 2)
  expect tab.is_visible("The number of awards is now 2. 4 applicants are back in the running.")
  expect names_on(tab).is_empty() and not tab.is_visible("OK")
}

type Hiding = button | correction | undo | awards | erasing

fn hide_names(tab: BrowserTab, hiding: Hiding) {
  match hiding {
    :button => for control in [role(:tab, "Awards"), "Hide the names"] { tab.click(control) }
    :correction => correct(tab, "Books", 3)
    :undo => {
      tab.click(role(:tab, "Read"))
      for _ in 0..2 { tab.press("z") }
    }
    :awards => set_awards(tab, 3)
    :erasing => erase_competition(tab)
  }
}

test "however the names come to be hidden, and in whichever tab, no notice names anyone" {
  set_time_limit(120s)
  tab = start_one_award(
    "Name,Need\nAda Lee,Rent 5\nBen Osei,Fees 4\nCy Park,Books 1\nDev Rao,Bus 1"
  )
  _ = read(tab)
  reveal_names(tab)
  correct(tab, "Rent", 3)
  set_awards(tab, 2)
  expect tab.texts(css(".toast")).map(text => text.contains("Ada Lee")) == [true, true]
  hide_names(if each(false, true) { open_tab("/") } else { tab }, each(Hiding.all))
  expect names_on(tab).is_empty()
}
