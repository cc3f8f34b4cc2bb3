// The results as a sheet, with a row and a reason for every applicant.
import csv
import ./accounts
import ./competition { Competition, code }
import ./namesakes
import ./revisions

// Excel needs this to read the file as UTF-8.
const byte_order_mark = "\u{feff}"

pub fn to_csv(competition: Competition) -> Text {
  (scores, winners) = (competition.judging.scores, competition.judging.winners())
  var sheet = csv.Writer.for_people(',')
  headings: List<Text> = ["Number", "Name", "Sheet row"]
    + competition.detail_headings
    + ["Award", "Standing", "Lowest total", "Highest total", "Why"]
  titles = competition.questions.map(question => question.title)
  (revised, shared_names) = (competition.revisions(), competition.shared_names())
  sheet.write_row(headings + titles + [revisions.heading])
  for account in accounts.of(competition.judging) {
    person = competition.person(account.who)
    var why = account.reason(scores.awards)
    if winners.has(account.who) and namesakes.note(shared_names, person) is some(note) {
      why.add(" {note}")
    }

    identity: List<Text> = [
      code(account.who),
      person?.name else "",
      person.map(it => "{it.row}") else "",
    ]
    outcome: List<Text> = [
      award(account.status, winners.has(account.who)),
      account.status.label,
      "{account.reach.low}",
      "{account.reach.high}",
      why,
    ]
    marks = scores.marks[account.who].map(mark => mark.map(it => "{it}") else "unread")
    changed = revisions.for_row(revised, account.who).map(it => it.describe(titles))
    sheet.write_row(
      identity + competition.details(account.who) + outcome + marks + [changed.join("; ")]
    )
  }

  "{byte_order_mark}{sheet.take_text()}"
}

table award(status: accounts.Status, is_winner: Bool) -> Str {
  _                    | true  => "yes"
  :out or :passed_over | false => "no"
  _                    | false => "undecided"
}
