// Who is certain of an award, who is certain to miss one, and who is still open. All that this file
// knows of an applicant is the range in which their total has to end.

// The lowest and the highest total that someone could still reach.
pub data Reach { low: Int, high: Int } where low <= high

pub type Standing = safe | open | out

// Two totals that decide everyone's standing. Whoever can't reach `floor` is out, and whoever
// already has more than `ceiling` is safe.
pub data Cutoffs { floor: Int, ceiling: Int }

// Enough others already have more than this applicant's best total to take every award.
pub spec fn cannot_tie(field: [Reach], awards: Int, reach: Reach) -> Bool {
  field.count(other => other.low > reach.high) >= awards
}

// There's an award for everyone who could match this applicant's worst total, including them.
pub spec fn cannot_be_caught(field: [Reach], awards: Int, reach: Reach) -> Bool {
  field.count(other => other.high >= reach.low) <= awards
}

// The value in this place, counting from 1 at the largest.
fn nth_largest(values: [Int], place: Int) -> Int {
  require 1 <= place <= values.size
  claim values.count(value => value > result) < place <= values.count(value => value >= result)
  claim every bar: Int {
    (result >= bar) == (values.count(value => value >= bar) >= place)
  }

  sorted = values.sorted()
  at = values.size - place
  sorted[at]
}

pub fn cutoffs(field: [Reach], awards: Int) -> Cutoffs {
  require 1 <= awards < field.size
  claim field.count(reach => reach.low >= result.floor) >= awards
  claim field.count(reach => reach.high > result.ceiling) <= awards
  claim every reach: Reach {
    (reach.high < result.floor) == cannot_tie(field, awards, reach)
  }

  claim every reach: Reach {
    (reach.low > result.ceiling) == cannot_be_caught(field, awards, reach)
  }

  floor = nth_largest(field.map(reach => reach.low), awards)
  ceiling = nth_largest(field.map(reach => reach.high), awards + 1)
  Cutoffs { floor, ceiling }
}

fn Cutoffs.judge(self, reach: Reach) -> Standing {
  if reach.high < @floor { :out } else if reach.low > @ceiling { :safe } else { :open }
}

pub fn standings(field: [Reach], awards: Int) -> List<Standing> {
  require 1 <= awards < field.size
  claim result.size == field.size
  claim every who, reach in field { (result[who] == :out) == cannot_tie(field, awards, reach) }
  claim every who, reach in field {
    (result[who] == :safe) == cannot_be_caught(field, awards, reach)
  }

  lines = cutoffs(field, awards)
  field.map(reach => lines.judge(reach))
}
