// What an applicant can rely on: stopping early never gives a different result from reading
// everything. This file is all proofs, so none of it runs.
import ./scores { Scores, total_with_full_marks, total_with_zeros }
import ./ties

// `ending` is one of the ways that things could turn out if every remaining answer were read.
pub spec fn could_end_as(now: Scores, ending: Scores) -> Bool {
  ending.scales == now.scales
    and ending.marks.size == now.marks.size
    and every who, row in ending.marks {
      every question, mark in row {
        mark is not none and (now.marks[who][question] is none or now.marks[who][question] == mark)
      }
    }
}

pub spec fn totals(ending: Scores) -> [Int] {
  ending.marks.map(row => total_with_zeros(ending.scales, row))
}

// Whoever is dropped would have been beaten outright for every award.
pub proof fn nobody_is_dropped_who_could_tie(now: Scores, ending: Scores, who: Size) {
  require could_end_as(now, ending) and who < now.marks.size
  require now.standings()[who] == :out
  claim totals(ending).count(total => total > totals(ending)[who]) >= now.awards

  totals_end_in_range(now, ending)
}

// Whoever wins early would have won outright, with no tie at the cutoff.
pub proof fn nobody_wins_who_could_lose(now: Scores, ending: Scores, who: Size) {
  require could_end_as(now, ending) and who < now.marks.size
  require now.standings()[who] == :safe
  claim totals(ending).count(total => total >= totals(ending)[who]) <= now.awards

  totals_end_in_range(now, ending)
}

// Two readings that give the same marks end with the same people safe, tied and out, whichever
// answers each was asked for. So the order, the batch size and any switching make no difference.
pub proof fn every_order_ends_the_same(one: Scores, other: Scores, ending: Scores) {
  require could_end_as(one, ending) and could_end_as(other, ending) and one.awards == other.awards
  require one.is_reading_over() and other.is_reading_over()
  claim one.standings() == other.standings()

  prove every who, place in one.standings() { place == other.standings()[who] } by {
    ends_as_if_all_were_read(one, ending, who)
    ends_as_if_all_were_read(other, ending, who)
  }
}

proof fn ends_as_if_all_were_read(now: Scores, ending: Scores, who: Size) {
  require could_end_as(now, ending) and now.is_reading_over() and who < now.marks.size

  spec own = totals(ending)[who]
  claim (now.standings()[who] == :out) == (totals(ending).count(total => total > own) >= now.awards)
  claim (now.standings()[who] == :safe)
    == (totals(ending).count(total => total >= own) <= now.awards)

  totals_end_in_range(now, ending)
  match now.standings()[who] {
    :out => nobody_is_dropped_who_could_tie(now, ending, who)
    :safe => nobody_wins_who_could_lose(now, ending, who)
    :open => {
      ties.whoever_is_left_is_tied(now, who)
      ties.count_at_most(totals(ending), total => total > own, now.standings(), it => it == :safe)
      ties.count_at_most(now.standings(), it => it != :out, totals(ending), total => total >= own)
    }
  }
}

pub proof fn totals_end_in_range(now: Scores, ending: Scores) {
  require could_end_as(now, ending)
  claim every who, reach in now.field() { reach.low <= totals(ending)[who] <= reach.high }

  prove every who, reach in now.field() { reach.low <= totals(ending)[who] <= reach.high } by {
    total_ends_in_range(now.scales, now.marks[who], ending.marks[who])
  }
}

proof fn total_ends_in_range(scales: [scores.Scale], row: [scores.Mark?], ending: [scores.Mark?]) {
  require row.size == scales.size and scores.is_on_scale(scales, ending)
  require every at, mark in ending { row[at] is none or row[at] == mark }
  claim total_with_zeros(scales, row) <= total_with_zeros(scales, ending)
  claim total_with_zeros(scales, ending) <= total_with_full_marks(scales, row)
}
