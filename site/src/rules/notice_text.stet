// The wording of a notice: what the reader has just changed, and whose standing that has moved.
import ./competition { Competition }
import ./standing { Standing }

pub fn new_mark(mark: Int) -> Text { "The mark is now {mark}." }

pub fn new_awards(count: Int) -> Text { "The number of awards is now {count}." }

const most_named = 3

table news(standing: Standing) -> Str {
  :open => "back in the running"
  :safe => "now safe"
  :out  => "now out"
}

pub fn new_standings(before: [Standing], competition: Competition) -> Text {
  after = competition.judging.scores.standings()
  var sentences = List<Text>()
  for arrival in [Standing.open, :safe, :out] {
    var names = List<Text>()
    for who, now in after {
      if now == arrival and before[who] != now { names.push(competition.label(who)) }
    }

    if not names.is_empty() { sentences.push("{subject(names)} {news(arrival)}.") }
  }

  if sentences.is_empty() { "Nobody's standing has changed." } else { sentences.join(" ") }
}

fn subject(names: [Text]) -> Text {
  if names.size > most_named { return "{names.size} applicants are" }
  last = names.size - 1
  if last == 0 { "{names[0]} is" } else { "{names[..last].join(", ")} and {names[last]} are" }
}

expect subject(["A"]) == "A is"
expect subject(["A", "B", "C"]) == "A, B and C are"
expect subject(["A", "B", "C", "D"]) == "4 applicants are"
