// The columns that the reader has ticked as holding the applicant's name.

// Columns go by their positions, since headings can be blank or the same.
pub type Ticks { headings: List<Text>, pub readonly columns: List<Size> }

// A heading can't tell whose name is under it, so only a "Name" with no rival starts ticked.
pub fn Ticks.new(headings: [Text]) -> Ticks {
  lowered = headings.map(heading => heading.lower_ascii())
  var columns = List<Size>()
  if lowered.count(it => it.contains("name")) == 1 and lowered.find("name") is some(column) {
    columns.push(column)
  }

  Ticks { headings, columns }
}

pub fn Ticks.set(edit self, column: Size, is_ticked: Bool) {
  claim @columns.has(column) == is_ticked and @headings == old @headings
  claim every other: Size {
    other == column or @columns.has(other) == (old @columns).has(other)
  }

  @columns.retain(other => other != column)
  if is_ticked { @columns.push(column) }
}

// Call this with the headings of each sheet that's read.
pub fn Ticks.follow(edit self, headings: [Text]) {
  claim self == if headings == old @headings { old self } else { Ticks(headings) }

  if headings != @headings { self = Ticks(headings) }
}
