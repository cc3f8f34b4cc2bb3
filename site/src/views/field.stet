// Every applicant's range of totals in one picture, with the two cutoffs across it.
import ../rules/scores { Scores }
import ../rules/standing { Reach, Standing }

const most_bars_with_gaps = 80

// The applicants from left to right. The leaders come first, and each standing stays together.
fn ranked(field: [Reach], standings: [Standing]) -> List<Size> {
  everyone: List<Size> = List.filled_by(field.size, who => who)
  everyone.sorted_by(who => (Int(standings[who]), -field[who].high, -field[who].low))
}

pub fn percent(part: Int, whole: Int) -> F64 { 100.0 * F64(part) / F64(whole) }

pub view Field(scores: Scores) {
  live standings = scores.standings()
  live cutoffs = scores.cutoffs()
  live most = scores.most_points()

  <figure class="field">
    <dl class="counts">
      <div class="safe"><dt>"Safe"</dt><dd>"{@standings.count(it => it == :safe)}"</dd></div>
      <div class="open">
        <dt>"In the running"</dt><dd>"{@standings.count(it => it == :open)}"</dd>
      </div>
      <div class="out"><dt>"Out"</dt><dd>"{@standings.count(it => it == :out)}"</dd></div>
    </dl>
    <div
      class="plot"
      role="img"
      aria-label="A bar for each applicant, from their lowest possible total to their highest"
    >
      <Bars field={scores.field()} standings={@standings} most={@most}/>
      <div class="line ceiling" style.bottom="{percent(@cutoffs.ceiling, @most)}%"></div>
      <div class="line floor" style.bottom="{percent(@cutoffs.floor, @most)}%"></div>
      <span class="tick top">"{@most}"</span>
      <span class="tick">"0"</span>
    </div>
    <figcaption>
      <p class="key ceiling">"Safe with more than {@cutoffs.ceiling}"</p>
      <p class="key floor">"Out if they can't reach {@cutoffs.floor}"</p>
      <p class="muted">
        "Each bar is one applicant, from the lowest total they could still get to the highest."
      </p>
    </figcaption>
  </figure>
}

view Bars(field: List<Reach>, standings: List<Standing>, most: Int) {
  for place, who in ranked(field, standings) key place {
    reach = field[who]
    <div
      class="bar {standings[who].name}"
      class.untouched={reach.high - reach.low == most}
      class.spaced={field.size <= most_bars_with_gaps}
      style.left="{percent(place, field.size)}%"
      style.width="{percent(1, field.size)}%"
      style.bottom="{percent(reach.low, most)}%"
      style.height="{percent(reach.high - reach.low, most)}%"
    ></div>
  }
}
