// A notice may name someone only while the names are showing.
import test_tabs { BrowserTab, css, role }
import ./steps { correct, read, start }

with test_tabs

const news = "The mark is now 0. Ben Osei is now safe. Ada Lee is now out."

// Ada has won with every Plan skipped, and the names are showing.
fn revealed() -> BrowserTab {
  tab = start(
    answers: "Name,Need,Plan\nAda Lee,Rent 5,Law 1\nBen Osei,Fees 2,Art 1\nCy Park,Books 0,Music 1",
    guide: "Need | 3 | 5\nPlan | 1 | 5",
    awards: 1,
  )
  _ = read(tab)
  tab.click(role(:tab, "Awards"))
  tab.click("Reveal the names")
  tab
}

fn names_on(tab: BrowserTab) -> List<Str> {
  ["Ada", "Lee", "Ben", "Osei", "Cy", "Park"].filter(name => tab.screen().contains(name))
}

test "a notice's names go when the next correction reopens the reading" {
  tab = revealed()
  correct(tab, "Rent", 0)
  expect tab.is_visible(news)
  correct(tab, "Fees", 1)
  expect names_on(tab).is_empty()
  expect tab.has_text(css(".toasts"), "No. 001, No. 002 and No. 003 are back in the running.")
  tab.click(role(:tab, "Read"))
  expect tab.texts(css(".counts dd")) == ["0", "3", "0"] and names_on(tab).is_empty()
}

test "a notice's names go when the reader hides the names" {
  tab = revealed()
  correct(tab, "Rent", 0)
  expect tab.is_visible(news)
  tab.click("Hide the names")
  expect names_on(tab).is_empty()
}
