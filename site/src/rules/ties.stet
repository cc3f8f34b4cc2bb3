// Proofs that the standings add up to the number of awards, and that whoever is still open when the
// reading ends is in a true tie at the cutoff.
import ./scores { Scores }
import ./standing { Reach, Standing, cannot_be_caught, cannot_tie }

// Never are more people safe than there are awards, or too few left to take them all.
pub proof fn awards_add_up(scores: Scores) {
  claim scores.standings().count(it => it == :safe) <= scores.awards
  claim scores.standings().count(it => it != :out) >= scores.awards

  field = scores.field()
  lines = scores.cutoffs()
  count_at_most(scores.standings(), it => it == :safe, field, reach => reach.high > lines.ceiling)
  count_at_most(field, reach => reach.low >= lines.floor, scores.standings(), it => it != :out)
}

// When the reading has ended, anyone who's still open has less than every winner, more than
// everyone who's out, and the same as everyone else who's open. There's an award for some of them,
// but not all.
pub proof fn whoever_is_left_is_tied(scores: Scores, who: Size) {
  require scores.is_reading_over() and who < scores.marks.size
  require scores.standings()[who] == :open

  spec total = scores.field()[who].low
  claim every other, reach in scores.field() {
    match scores.standings()[other] {
      :safe => reach.low > total
      :open => reach.low == total and reach.high == total
      :out => reach.high < total
    }
  }

  claim scores.standings().count(it => it == :safe) < scores.awards
  claim scores.standings().count(it => it != :out) > scores.awards

  field = scores.field()
  standings = scores.standings()
  prove every other, reach in field {
    if standings[other] == :open { reach.low == reach.high }
  }

  prove every other, reach in field {
    match standings[other] {
      :safe => reach.low > total
      :open => reach.low == total
      :out => reach.high < total
    }
  } by {
    settled_is_clear_of_open(field, scores.awards, field[who], reach)
    if standings[other] == :open { open_is_not_behind(field, scores.awards, reach, field[who]) }
  }
}

spec fn is_open(field: [Reach], awards: Int, reach: Reach) -> Bool {
  not cannot_tie(field, awards, reach) and not cannot_be_caught(field, awards, reach)
}

proof fn settled_is_clear_of_open(field: [Reach], awards: Int, open: Reach, other: Reach) {
  require open.low == open.high and is_open(field, awards, open)
  claim if cannot_be_caught(field, awards, other) { other.low > open.low }
  claim if cannot_tie(field, awards, other) { other.high < open.low }
}

// If `other` had less, everyone who could match `open` would be ahead of it, and it would be out.
proof fn open_is_not_behind(field: [Reach], awards: Int, open: Reach, other: Reach) {
  require every reach in field {
    if is_open(field, awards, reach) { reach.low == reach.high }
  }

  require open.low == open.high and is_open(field, awards, open)
  claim if is_open(field, awards, other) { other.high >= open.low }

  if other.high >= open.low { return }

  // Whoever can reach this total has it already, since they're either safe or read in full.
  prove every reach in field {
    if reach.high >= open.low { reach.low > other.high }
  } by {
    // Anyone who's safe has more than this total, and anyone who's out can't reach it.
    settled_is_clear_of_open(field, awards, open, reach)
  }
}

pub proof fn count_at_most<A: Exact, B: Exact>(
  few: [A],
  f: fn(A) -> Bool,
  many: [B],
  g: fn(B) -> Bool,
) {
  require few.size == many.size and every at, item in few {
    if f(item) { g(many[at]) }
  }

  claim few.count(f) <= many.count(g)

  if few.size > 0 { count_at_most(few[1..], f, many[1..], g) }
}
