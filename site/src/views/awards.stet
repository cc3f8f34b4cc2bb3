// The result: the winners, any tie that's left for the reader, and the early exits.
import browser
import icons { Icon }
import ../desk
import ../navigation
import ../rules/accounts { Account }
import ../rules/competition { Competition }
import ../rules/judging { Judging }
import ../rules/namesakes
import ../rules/report
import ./exits { EarlyExits }
import ./revised { Revised }
import ./tie { Tie }

fn headline(judged: Judging) -> Text {
  (certain, awards) = (judged.winners().size, judged.scores.awards)
  match judged.stage() {
    :reading | :tie => "{certain.with_commas()} of {awards.with_noun("award", "awards")} decided"
    :decided => if awards == 1 { "The winner" } else { "The {awards} winners" }
  }
}

pub fn savings(judged: Judging) -> Text {
  answers = judged.scores.marks.size * judged.scores.scales.size
  unread = judged.scores.marks.sum(row => row.count(mark => mark is none))
  rest = if judged.stage() == :reading { " so far" } else { ", and {unread} skipped" }
  "{answers - unread} of {answers} answers read{rest}."
}

pub view Awards(competition: Competition) {
  live everyone = accounts.of(competition.judging)
  live winners = competition.judging.winners()
  live shared_names = competition.shared_names()

  <div class="awards">
    <section class="panel result">
      <header>
        <hgroup>
          <h2>{headline(competition.judging)}</h2>
          <p>{savings(competition.judging)}</p>
        </hgroup>
        <div class="row buttons">
          <button class="ghost" on.click={Window.print()}>
            <Icon name={icons.printer}/>"Print"
          </button>
          <button
            class="ghost"
            on.click={Files.download(File([report.to_csv(competition)], "results.csv"))}
          >
            <Icon name={icons.download}/>"Download the results"
          </button>
          <NextStep competition={competition}/>
        </div>
      </header>
      <ul class="seats" aria-label="Winners">
        for account in @everyone if @winners.has(account.who) key account.who {
          <Winner competition={competition} account={account} shared_names={@shared_names}/>
        }
        for _ in @winners.size..competition.judging.scores.awards {
          <li class="vacant">"Not decided yet"</li>
        }
      </ul>
      if @everyone.any(it => it.standing == :safe and it.is_early_exit()) {
        <small class="muted">
          "A winner with a range was safe before all of their answers were read, so this isn't a ranking."
        </small>
      }
    </section>
    <Revised competition={competition}/>
    <Tie competition={competition}/>
    <EarlyExits competition={competition} everyone={@everyone}/>
  </div>
}

view NextStep(competition: Competition) {
  match competition.judging.stage() {
    :reading => <button class="primary" on.click={navigation.go_to(:reading)}>
      "Go on reading"
    </button>
    :tie => <span class="badge warning">"Settle the tie to see the names"</span>
    :decided => {
      <button
        class.primary={not competition.shows_names}
        on.click={desk.apply(if competition.shows_names { :hide_names } else { :show_names })}
      >
        <Icon name={if competition.shows_names { icons.eye_off } else { icons.eye }}/>
        if competition.shows_names { "Hide the names" } else { "Reveal the names" }
      </button>
    }
  }
}

view Winner(competition: Competition, account: Account, shared_names: List<List<Int>>) {
  <li>
    <button class="plain winner" on.click={navigation.open_applicant(account.who)}>
      <Icon name={icons.award}/>
      <strong key={competition.shows_names}>{competition.label(account.who)}</strong>
      <span class="points">"{account.total()} of {competition.judging.scores.most_points()}"</span>
      if account.status == :picked { <small>"Your pick from the tie"</small> }
      if competition.person(account.who) is some(person) {
        <small>"Row {person.row} of the sheet"</small>
      }
      if namesakes.note(shared_names, competition.person(account.who)) is some(note) {
        <span class="namesake">{note}</span>
      }
    </button>
  </li>
}
