// Everyone whose place was certain before they'd been read in full, and why.
import ../navigation
import ../rules/accounts { Account }
import ../rules/competition { Competition }

// Many applicants leave with just the same figures, so each reason is given once.
fn by_reason(everyone: [Account], awards: Int) -> Map<Text, List<Account>> {
  var groups = Map<Text, List<Account>>()
  for account in everyone {
    if account.is_early_exit() {
      groups.get_or_insert(account.reason(awards), []).push(account)
    }
  }

  groups
}

pub view EarlyExits(competition: Competition, everyone: List<Account>) {
  count = everyone.count(account => account.is_early_exit())

  <section class="panel exits">
    <hgroup>
      <h2>{count.with_noun("early exit", "early exits")}</h2>
      <p>
        "An applicant is listed here if their place is certain, though some of their answers are unread."
      </p>
    </hgroup>
    for reason, group in by_reason(everyone, competition.judging.scores.awards) key reason {
      <div class="exit">
        <span class="standing {group[0].standing.name}">{group[0].status.label}</span>
        <p>{reason}</p>
        <div class="people">
          for account in group key account.who {
            <button class="small" on.click={navigation.open_applicant(account.who)}>
              {competition.label(account.who)}
            </button>
          }
        </div>
      </div>
    }
  </section>
}
