// An account of where each applicant stands, and why. It's worked out from the marks as they are
// now, so it stays true after a correction.
import ./judging { Judging }
import ./scores { Scores }
import ./standing { Reach, Standing }

pub table Status | label: Str {
  safe           | "Safe"
  picked         | "Picked from the tie"
  tied           | "Tied"
  running        | "In the running"
  passed_over    | "Not picked from the tie"
  out            | "Out"
}

pub data Account {
  who: Size,
  standing: Standing,
  status: Status,
  reach: Reach,
  unread: Int,
  // How many others already have more than this applicant's highest total.
  ahead: Int,
  // How many others could reach this applicant's lowest total.
  rivals: Int,
}

// Everyone's account, with the leaders first.
pub fn of(judging: Judging) -> List<Account> {
  claim every account in result { is_accurate(account, judging.scores) }

  (field, standings, stage) = (judging.scores.field(), judging.scores.standings(), judging.stage())
  var found = List<Account>()
  for who, reach in field {
    found.push(Account {
      who,
      standing: standings[who],
      status: status(standings[who], stage, judging.picks.has(who)),
      reach,
      unread: judging.scores.marks[who].count(mark => mark is none),
      ahead: field.count(other => other.low > reach.high),
      rivals: field.count(other => other.high >= reach.low) - 1,
    })
  }

  found.sorted_by(it => (Int(it.status), -it.reach.high, -it.reach.low))
}

// The figures that an account gives are enough to justify its status.
spec fn is_accurate(account: Account, scores: Scores) -> Bool {
  scores.field().get(account.who) == account.reach
    and (account.status == :out) == (account.ahead >= scores.awards)
    and (account.status == :safe) == (account.rivals < scores.awards)
}

table status(standing: Standing, stage: judging.Stage, is_picked: Bool) -> Status {
  :safe | _        | _     => :safe
  :out  | _        | _     => :out
  :open | :reading | _     => :running
  :open | _        | true  => :picked
  :open | :tie     | false => :tied
  :open | :decided | false => :passed_over
}

pub fn Account.is_early_exit(self) -> Bool { @standing != :open and @unread > 0 }

pub fn Account.total(self) -> Text {
  if @unread == 0 { "{@reach.low}" } else { "{@reach.low}–{@reach.high}" }
}

pub fn Account.reason(self, awards: Int) -> Text {
  points = @reach.low.with_noun("point", "points")
  unread = if @unread == 1 { "the unread answer" } else { "the {@unread} unread answers" }
  prizes = if awards == 1 { "there is 1 award" } else { "there are {awards} awards" }
  ahead = @ahead.with_noun("other has", "others have")
  rivals = if @rivals == 0 { "Nobody else" } else { "Only {@rivals.with_noun("other", "others")}" }
  match @status {
    :out if @unread > 0 => "Full marks on {unread} would raise {points} to {@reach.high}, but {ahead} more than that already, and {prizes}."
    :out => "Read in full, for {points}. {ahead} more, and {prizes}."
    :safe if @unread > 0 =>
      "Has {points} even with zero on {unread}. {rivals} can reach that, and {prizes}."
    :safe => "Read in full, for {points}. {rivals} can reach that, and {prizes}."
    :running if @unread > 0 => "Has {points}, and could reach {@reach.high} with {unread}."
    :running => "Read in full, for {points}. The result depends on others' unread answers."
    :tied => "Tied at the cutoff with {points}. The reader decides."
    :picked => "Tied at the cutoff with {points}, and was picked by the reader."
    :passed_over => "Tied at the cutoff with {points}, and wasn't picked by the reader."
  }
}
