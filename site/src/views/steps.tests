// What the page tests share: a small competition, and the steps that a reader takes in it. A step
// that two files need belongs here.
import csv
import test_tabs { BrowserTab, css, open_tab, role, wait }

// Each answer ends with the mark that it deserves.
pub const five_applicants = """
  Name,Email,Plan,Need
  Ada Lee,ada@example.org,Law 1,Ada pays rent 5
  Ben Osei,ben@example.org,Art 2,Fees 3
  Cleo Park,cleo@example.org,Maths 0,Travel 3
  Dev Rao,dev@example.org,Music 2,Books 1
  Eva Stone,eva@example.org,Nursing 1,Laptop 2
  """

// Need is worth 15 points, and so is read before Plan, which is worth 4.
pub const two_questions = "Plan | 2 | 2\nNeed | 3 | 5 | A real gap"

const one_question = "Need | 3 | 5"

pub const start_button = "Hide the names and start"

pub fn fill_in(
  answers: Str = five_applicants,
  guide: Str = two_questions,
  awards: Int = 2,
  browser: Str = "tab",
) -> BrowserTab {
  tab = open_tab("/", browser: browser)
  tab.paste("Answers", answers)
  tab.paste("Scoring guide", guide)
  tab.type("Awards", "{awards}")
  tab
}

pub fn start(
  answers: Str = five_applicants,
  guide: Str = two_questions,
  awards: Int = 2,
) -> BrowserTab {
  tab = fill_in(answers: answers, guide: guide, awards: awards)
  tab.click(start_button)
  tab
}

pub fn fill_in_one_award(answers: Str, guide: Str = one_question) -> BrowserTab {
  fill_in(answers: answers, guide: guide, awards: 1)
}

pub fn start_one_award(answers: Str, guide: Str = one_question) -> BrowserTab {
  start(answers: answers, guide: guide, awards: 1)
}

// The answer that's waiting for a mark, if any is.
pub fn shown(tab: BrowserTab) -> Text? { tab.texts(css(".card-face .answer")).first() }

// Gives answers the marks that they deserve, and returns those that were read.
pub fn read(tab: BrowserTab, at_most: Int = 99) -> List<Text> {
  var seen = List<Text>()
  while seen.size < at_most and shown(tab) is some(answer) {
    tab.click("Give {answer.cut_last(' ').1 else "0"}")
    wait(1s)
    seen.push(answer)
  }

  seen
}

// This is for answers that don't end with their marks. It expects to be shown each of them once.
pub fn give_marks(tab: BrowserTab, marks: [(Text, Int)]) {
  for _ in marks {
    (_, mark) = marks.first_where(it => shown(tab) == it.0) else panic("this answer has no mark")
    tab.click("Give {mark}")
    wait(1s)
  }
}

pub fn reveal_names(tab: BrowserTab) {
  tab.click(role(:tab, "Awards"))
  tab.click("Reveal the names")
}

// Goes from a form that's filled in to the winners' names, and returns the answers that were read.
pub fn judge(tab: BrowserTab) -> List<Text> {
  tab.click(start_button)
  seen = read(tab)
  reveal_names(tab)
  seen
}

// Opens the applicant in this row of the table, counting from 0, and returns what they're called.
pub fn open_row(tab: BrowserTab, row: Size) -> Text {
  tab.click(role(:tab, "Applicants"))
  name = tab.texts(css("tbody .link"))[row]
  tab.click(name)
  name
}

// The rows of the results, with the headings first.
pub fn download(tab: BrowserTab) -> List<List<Text>> {
  tab.click("Download the results")
  csv.rows(tab.downloads().last()?.text() else "", ',')
}

pub fn open_backup(text: Str) -> BrowserTab {
  tab = open_tab("/", browser: "laptop")
  tab.add_file("backup.json", "application/json", text.bytes)
  tab.type(css(".pitch input[type=file]"), "backup.json")
  tab
}

fn choose_from_menu(tab: BrowserTab, item: Str) {
  tab.click("More")
  tab.click(item)
}

pub fn backup_of(tab: BrowserTab) -> Text {
  choose_from_menu(tab, "Download a backup")
  tab.downloads().last()?.text() else ""
}

// Two tabs can each begin a competition, if the first one's save is late or has failed.
pub fn save_rival(tab: BrowserTab, key: Str, marks: Int = 0, is_sample: Bool = false) {
  other = fill_in(guide: "Plan | 1 | 5", browser: "rival")
  other.click(if is_sample { "Try 200 sample applications" } else { start_button })
  for _ in 0..marks {
    other.press("1")
    wait(1s)
  }

  tab.store_file("competitions/{key}", backup_of(other).bytes)
  wait(1s)
}

// The ways in which a reader can come back to a competition, which should all find it as it was.
pub type Detour = stay | reload | backup

// Returns the tab in which the competition carries on.
pub fn take_detour(tab: BrowserTab, detour: Detour) -> BrowserTab {
  if detour == :reload { tab.reload() }
  if detour == :backup { open_backup(backup_of(tab)) } else { tab }
}

// This leaves the page asking whether the reader is sure.
pub fn choose_erase(tab: BrowserTab) { choose_from_menu(tab, "Erase and start over") }

pub fn erase_competition(tab: BrowserTab) {
  choose_erase(tab)
  tab.click("Erase")
}

pub fn open_award_count(tab: BrowserTab) { choose_from_menu(tab, "Change the number of awards") }

pub fn save_award_count(tab: BrowserTab, count: Int) {
  tab.type("Number of awards", "{count}")
  tab.click("Save")
}

pub fn set_awards(tab: BrowserTab, count: Int) {
  open_award_count(tab)
  save_award_count(tab, count)
}

// Ada, Ben and Cy wrote "Rent", "Fees" and "Books", and are given these marks for one award. It
// ends under Awards.
pub fn three_marked(ada: Int, ben: Int, cy: Int) -> BrowserTab {
  tab = start_one_award("Name,Need\nAda Lee,Rent {ada}\nBen Osei,Fees {ben}\nCy Park,Books {cy}")
  _ = read(tab)
  tab.click(role(:tab, "Awards"))
  tab
}

// What the tie calls the applicant who wrote this, where there's just one question.
pub fn contender(tab: BrowserTab, word: Str) -> Text {
  at = tab.texts(css(".contender .answer")).find_where(answer => answer.contains(word))
  tab.texts(css(".contender h3"))[at else panic("nobody in the tie wrote that")]
}

pub fn pick(tab: BrowserTab, word: Str) { tab.click("Pick {contender(tab, word)}") }

pub fn pick_and_reveal(tab: BrowserTab, word: Str) {
  pick(tab, word)
  tab.click("Reveal the names")
}

// Corrects the mark of the answer that has this word, and ends under Awards.
pub fn correct(tab: BrowserTab, word: Str, mark: Int) {
  tab.click(role(:tab, "Marks"))
  tab.type("Search", word)
  tab.click("Change")
  tab.click("Give {mark}")
  tab.click(role(:tab, "Awards"))
}
