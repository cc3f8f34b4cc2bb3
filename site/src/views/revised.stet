// Whatever differs from the first reveal, so that the results don't pass for blind when they
// aren't.
import ../rules/competition { Competition }

pub view Revised(competition: Competition) {
  revisions = competition.revisions()

  if revisions.is_empty() { return }

  titles = competition.questions.map(question => question.title)

  <section class="panel revised">
    <hgroup>
      <h2>"Changed after the names were seen"</h2>
      <p>"Each of these differs from how it stood when the names were first revealed."</p>
    </hgroup>
    <ul>
      for at, revision in revisions key at {
        <li>
          if revision.applicant() is some(who) {
            <span>
              <strong>{competition.label(who)}</strong>
              if competition.person(who) is some(person) and not person.name.is_empty() {
                <small class="muted">" (row {person.row})"</small>
              }
              ": "
            </span>
          }
          {revision.describe(titles)}
        </li>
      }
    </ul>
  </section>
}
