// A table of everyone, with their range and the reason for their standing.
import fields
import extra/data_table
import ../navigation
import ../rules/accounts
import ../rules/competition { Competition }
import ../rules/standing { Standing }
import ./field { percent }

data Line is fields.Fields {
  who: Size,
  name: Text,
  status: Text,
  tone: Standing,
  low: Int,
  high: Int,
  total: Text,
  reason: Text,
}

fn lines(competition: Competition) -> List<Line> {
  accounts.of(competition.judging).map(account => Line {
    who: account.who,
    name: competition.label(account.who),
    status: account.status.label,
    tone: account.standing,
    low: account.reach.low,
    high: account.reach.high,
    total: account.total(),
    reason: account.reason(competition.judging.scores.awards),
  })
}

pub view Applicants(competition: Competition) {
  live most = competition.judging.scores.most_points()
  live floor = competition.judging.scores.cutoffs().floor
  live columns = [
    data_table.column("name", "Applicant"),
    data_table.column("status", "Standing", filter: true),
    data_table.column("high", "Total out of {@most}", searchable: false),
    data_table.column(
      "reason",
      "Why",
      sortable: false,
      cell_class: "wrap wide-only",
      searchable: false,
    ),
  ]
  live rows = lines(competition)
  live table = data_table.table(@rows, line => "{line.who}", @columns)

  <section class="panel stack">
    <hgroup>
      <h2>"Where everyone stands"</h2>
      <p>
        "Whoever can't reach the line at {@floor} is out. Open an applicant to see their answers, or to correct a mark."
      </p>
    </hgroup>
    <data_table.DataTable table={@table} label="Applicants">
      view cell(line, column) {
        match column {
          "name" => <button class="link" on.click={navigation.open_applicant(line.who)}>
            {line.name}
          </button>
          "status" => <span class="standing {line.tone.name}">{line.status}</span>
          "high" => <Range line={line} floor={@floor} most={@most}/>
          else => <span class="reason muted">{line.reason}</span>
        }
      }
    </data_table.DataTable>
  </section>
}

view Range(line: Line, floor: Int, most: Int) {
  <span class="range {line.tone.name}">
    <span class="total">{line.total}</span>
    <span class="track" aria-hidden="true">
      <span
        class="span"
        style.left="{percent(line.low, most)}%"
        style.width="{percent(line.high - line.low, most)}%"
      ></span>
      <span class="floor" style.left="{percent(floor, most)}%"></span>
    </span>
  </span>
}
