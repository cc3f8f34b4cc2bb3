// Whatever differs from the first reveal, so that a later choice can't pass for a blind one.
import ../rules/competition { Competition }
import ../rules/revisions

pub view Revised(competition: Competition) {
  revised = competition.revisions()

  if revised.is_empty() { return }

  titles = competition.questions.map(question => question.title)

  <section class="panel revised">
    <hgroup>
      <h2>{revisions.heading}</h2>
      <p>"Each of these differs from how it stood when the names were first revealed."</p>
    </hgroup>
    <ul>
      for at, revision in revised key at {
        <li>
          if revision.applicant() is some(who) {
            <span>
              <strong>{competition.label(who)}</strong>
              if competition.person(who) is some(person) and not person.name.is_empty() {
                <small class="muted">" (row {person.row})"</small>
              }
              ": "
            </span>
          }
          {revision.describe(titles)}
        </li>
      }
    </ul>
  </section>
}
