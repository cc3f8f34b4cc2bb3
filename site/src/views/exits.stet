// Everyone whose place was certain before they'd been read in full, and why.
import ../navigation
import ../rules/accounts { Account }
import ../rules/competition { Competition }

pub view EarlyExits(competition: Competition, everyone: List<Account>) {
  count = everyone.count(account => account.is_early_exit())
  groups = accounts.exits_by_reason(everyone, competition.judging.scores.awards)

  <section class="panel exits">
    <hgroup>
      <h2>{count.with_noun("early exit", "early exits")}</h2>
      <p>
        "An applicant is listed here if their place is certain, though some of their answers are unread."
      </p>
    </hgroup>
    for reason, group in groups key reason {
      <div class="exit">
        <span class="standing {group[0].standing.name}">{group[0].status.label}</span>
        <p>{reason}</p>
        <div class="people">
          for account in group key account.who {
            <button class="small" on.click={navigation.open_applicant(account.who)}>
              {competition.label(account.who)}
            </button>
          }
        </div>
      </div>
    }
  </section>
}
