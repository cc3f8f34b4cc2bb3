// An account of where each applicant stands, and why. It's worked out from the marks as they are
// now, so it stays true after a correction.
import ./judging { Judging }
import ./scores { Scores }
import ./standing { Reach, Standing }

pub table Status | label: Str {
  safe           | "Safe"
  picked         | "Picked from the tie"
  tied           | "Tied"
  running        | "In the running"
  passed_over    | "Not picked from the tie"
  out            | "Out"
}

pub data Account {
  who: Size,
  standing: Standing,
  status: Status,
  reach: Reach,
  unread: Int,
  // How many others already have more than this applicant's highest total.
  ahead: Int,
  // How many others could reach this applicant's lowest total.
  rivals: Int,
}

// Everyone's account, with the leaders first.
pub fn of(judging: Judging) -> List<Account> {
  claim every account in result { is_accurate(account, judging.scores) }
  claim every account in result { has_true_counts(account, judging.scores) }
  claim every account in result { has_true_status(account, judging) }

  // There's just one account for each applicant.
  claim is_permutation(result.map(it => Int(it.who)), range_list(0, judging.scores.marks.size))

  // Nobody has an answer skipped without being among the early exits, and nobody else is among
  // them.
  claim every account in result {
    account.is_early_exit() == has_skipped_answer(judging.scores, account.who)
  }

  (field, standings, stage) = (judging.scores.field(), judging.scores.standings(), judging.stage())
  var found = List<Account>()
  for who, reach in field {
    found.push(Account {
      who,
      standing: standings[who],
      status: status(standings[who], stage, judging.picks.has(who)),
      reach,
      unread: judging.scores.marks[who].count(mark => mark is none),
      ahead: field.count(other => other.low > reach.high),
      rivals: field.count(other => other.high >= reach.low) - 1,
    })
  }

  found.sorted_by(it => (Int(it.status), -it.reach.high, -it.reach.low))
}

// The figures that an account gives are enough to justify its status.
spec fn is_accurate(account: Account, scores: Scores) -> Bool {
  scores.field().get(account.who) == account.reach
    and (account.status == :out) == (account.ahead >= scores.awards)
    and (account.status == :safe) == (account.rivals < scores.awards)
}

spec fn has_true_counts(account: Account, scores: Scores) -> Bool {
  row = scores.marks.get(account.who) else return false
  others = scores.field()[..account.who] + scores.field()[account.who + 1..]
  account.unread == row.count(mark => mark is none)
    and account.ahead == others.count(other => other.low > account.reach.high)
    and account.rivals == others.count(other => other.high >= account.reach.low)
}

spec fn has_true_status(account: Account, judging: Judging) -> Bool {
  is_picked = judging.picks.has(account.who)
  judging.scores.standings().get(account.who) == account.standing and match account.status {
    :safe => account.standing == :safe
    :out => account.standing == :out
    :running => account.standing == :open and judging.stage() == :reading
    :picked => account.standing == :open and is_picked
    :tied => account.standing == :open and not is_picked and judging.stage() == :tie
    :passed_over => account.standing == :open and not is_picked and judging.stage() == :decided
  }
}

// Their place is certain, though one of their answers is unread.
spec fn has_skipped_answer(scores: Scores, who: Size) -> Bool {
  row = scores.marks.get(who) else return false
  scores.standings()[who] != :open and any mark in row { mark is none }
}

table status(standing: Standing, stage: judging.Stage, is_picked: Bool) -> Status {
  :safe | _        | _     => :safe
  :out  | _        | _     => :out
  :open | :reading | _     => :running
  :open | _        | true  => :picked
  :open | :tie     | false => :tied
  :open | :decided | false => :passed_over
}

pub fn Account.is_early_exit(self) -> Bool { @standing != :open and @unread > 0 }

// Many applicants leave with just the same figures, so each reason is given once.
pub fn exits_by_reason(everyone: [Account], awards: Int) -> Map<Text, List<Account>> {
  claim every account in everyone {
    if account.is_early_exit() {
      any _, group in result { group.has(account) }
    }
  }

  claim every reason, group in result {
    every account in group {
      everyone.has(account) and account.is_early_exit() and account.reason(awards) == reason
    }
  }

  everyone.filter(account => account.is_early_exit()).group_by(account => account.reason(awards))
}

pub fn Account.total(self) -> Text {
  if @unread == 0 { "{@reach.low}" } else { "{@reach.low}–{@reach.high}" }
}

pub fn Account.reason(self, awards: Int) -> Text {
  points = @reach.low.with_noun("point", "points")
  highest = @reach.high.with_commas()
  unread = if @unread == 1 {
    "the unread answer"
  } else {
    "the {@unread.with_commas()} unread answers"
  }

  prizes = if awards == 1 { "there is 1 award" } else { "there are {awards.with_commas()} awards" }
  ahead = @ahead.with_noun("other has", "others have")
  rivals = if @rivals == 0 { "Nobody else" } else { "Only {@rivals.with_noun("other", "others")}" }
  match @status {
    :out if @unread > 0 => "Full marks on {unread} would raise {points} to {highest}, but {ahead} more than that already, and {prizes}."
    :out => "Read in full, for {points}. {ahead} more, and {prizes}."
    :safe if @unread > 0 =>
      "Has {points} even with zero on {unread}. {rivals} can reach that, and {prizes}."
    :safe => "Read in full, for {points}. {rivals} can reach that, and {prizes}."
    :running if @unread > 0 => "Has {points}, and could reach {highest} with {unread}."
    :running => "Read in full, for {points}. The result depends on others' unread answers."
    :tied => "Tied at the cutoff with {points}. The reader decides."
    :picked => "Tied at the cutoff with {points}, and was picked by the reader."
    :passed_over => "Tied at the cutoff with {points}, and wasn't picked by the reader."
  }
}
