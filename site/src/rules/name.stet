// The ways of writing an applicant's name that masking.stet looks for.
import ./words { Word, gap, is_joint, key_of }

// A name's parts are its words of two letters or more, and its initials are its others. Apart from
// `without_capitals`, these hold words' keys, so case and accents make no difference.
pub type Name {
  // All of its letters, in the sheet's order.
  pub readonly whole: Text,
  // The same, starting from each of its words in turn, since a sheet can have the surname first.
  pub readonly turned: Set<Text>,
  pub readonly is_one_word: Bool,
  // What's hidden even inside a longer word, just as the sheet has it.
  pub readonly without_capitals: List<Text>,
  // The rest leave out any word in a script that has no spaces. No key that `form_of` or
  // `is_run_together` accepts is longer than this.
  pub readonly longest_key: Size,
  parts: List<Text>,
  initials: List<Text>,
  joined: List<Text>,
  prefixed: List<Text>,
}

pub fn Name.new(text: Str) -> Name {
  all = words.of(text)
  spaced = all.filter(word => word.script != words.unspaced)
  Name {
    whole: key_of(all),
    turned: Set.of(List.filled_by(all.size, at => key_of(all[at..]) + key_of(all[..at]))),
    is_one_word: all.size == 1,
    without_capitals: parts_and_pairs(all.filter(word => not word.has_capitals())),
    longest_key: key_of(spaced).size,
    parts: spaced.filter(word => not word.is_one_letter()).map(word => word.key),
    initials: spaced.filter(word => word.is_one_letter()).map(word => word.key),
    joined: joined_parts(text, spaced),
    prefixed: prefixed_parts(spaced),
  }
}

// A lone character turns up in too many other words, so it counts only in a pair with another of
// the name's words, as 小明 does for 王 小 明.
fn parts_and_pairs(all: [Word]) -> List<Text> {
  var found: List<Text> = all.filter(word => not word.is_one_letter()).map(word => word.text)
  for at, first in all {
    for other, second in all {
      if at != other and (first.is_one_letter() or second.is_one_letter()) {
        found.extend(["{first.text}{second.text}", "{first.text} {second.text}"])
      }
    }
  }

  found
}

// The parts, with any words that the sheet writes as one joined up.
fn joined_parts(text: Str, spaced: [Word]) -> List<Text> {
  var found = List<Text>(), first: Size = 0
  for last, word in spaced {
    if spaced.get(last + 1) is some(next) and is_joint(gap(text, word, next)) { continue }
    if last > first or not word.is_one_letter() { found.push(key_of(spaced[first..last + 1])) }
    first = last + 1
  }

  found
}

// Each initial with the part after it.
fn prefixed_parts(spaced: [Word]) -> List<Text> {
  var found = List<Text>()
  for at, word in spaced {
    if spaced.get(at + 1) is some(next) and word.is_one_letter() and not next.is_one_letter() {
      found.push(word.key + next.key)
    }
  }

  found
}

// How the sheet has one part of a name: as "Brien", as "O'Brien" or as "O Brien".
pub type Form = plain | joined | prefixed

pub fn Name.form_of(self, key: Str) -> Form? {
  if @parts.has(key) { return :plain }
  if @joined.has(key) { return :joined }
  if @prefixed.has(key) { :prefixed } else { none }
}

pub fn Name.has_initial(self, key: Str) -> Bool { @initials.has(key) }

// A link or a handle has two or more parts of the name, in any order, with nothing between them but
// its initials.
pub fn Name.is_run_together(self, key: Str) -> Bool {
  is_made_of(key, @parts, @initials) or is_made_of(key, @joined, [])
}

fn is_made_of(key: Str, parts: [Text], initials: [Text]) -> Bool {
  if parts.has(key) or not parts.any(part => key.starts_with(part)) { return false }
  var rest = key, unused = (parts + initials).sorted_by(part => -part.size)
  while unused.find_where(part => rest.starts_with(part)) is some(next) {
    part = unused.remove(next)
    rest = rest[part.size..]
    if rest.is_empty() { return parts.has(part) }
  }

  false
}
