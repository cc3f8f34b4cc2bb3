// Hides an applicant's own name, and any email address, where it turns up inside an answer.
import text_search
import unicode

// It's the same for every name, so that its length gives nothing away.
pub const mask = "[hidden]"

pub fn hide_name(answer: Str, name: Str) -> Text {
  var text = hide_addresses(answer)

  // A script with no capitals may have no spaces either, so such a name is hidden anywhere.
  for spelling in spellings_without_capitals(name) { text = text.replace(spelling, mask) }

  parts = words(name, is_in_spaced_word).filter(part => not is_initial(part))
  hide_words(text, parts.map(part => text_search.fold(part)))
}

// A lone character turns up in too many other words, so it's hidden only beside another part.
fn spellings_without_capitals(name: Str) -> List<Text> {
  parts = words(name, is_in_word).filter(part => not starts_with(part, has_capitals))
  var found = List<Text>()
  for at, first in parts {
    for other, second in parts {
      if at != other and (is_initial(first) or is_initial(second)) {
        found.extend(["{first}{second}", "{first} {second}"])
      }
    }
  }

  for part in parts {
    if not is_initial(part) { found.push(part) }
  }

  found
}

fn words(name: Str, is_inside: fn(Char) -> Bool) -> List<Str> {
  runs(name, is_inside).filter(run => starts_with(run, is_inside))
}

fn is_initial(part: Str) -> Bool { unicode.grapheme_count(part) <= 1 }

// Unicode counts Georgian as lower case, but its names don't begin with a capital.
fn has_capitals(c: Char) -> Bool {
  (unicode.is_upper(c) or unicode.is_lower(c)) and unicode.script(c) != :georgian
}

// A combining mark is an accent, or in scripts such as Devanagari and Thai, a vowel.
fn is_in_word(c: Char) -> Bool { unicode.is_letter(c) or unicode.mark_category(c) is not none }

// These scripts run straight on into a name in another, so a word ends where they begin.
fn is_in_spaced_word(c: Char) -> Bool {
  if c <= '~' { return c is 'a'..='z' | 'A'..='Z' }
  is_in_word(c)
    and unicode.script(c) is not :han | :hiragana | :katakana | :hangul | :thai | :lao | :khmer
      | :myanmar
}

fn is_in_address(c: Char) -> Bool {
  is_in_spaced_word(c) or c is '0'..='9' | '@' | '.' | '_' | '-' | '+' | '\''
}

fn hide_addresses(text: Str) -> Text {
  var hidden = ""
  for run in runs(text, is_in_address) {
    hidden.add(if run.has('@') and run.chars.any(unicode.is_letter) { mask } else { run })
  }

  hidden
}

// Hiding every "will" or "hope" would spoil the answer and give the name away. So a word in lower
// case is hidden only if it's next to another part of the name.
fn hide_words(text: Str, name_parts: [Text]) -> Text {
  pieces = runs(text, is_in_spaced_word)
  folded = pieces.map(piece => text_search.fold(piece))
  is_part = folded.map(piece => name_parts.has(piece))
  var hidden = ""
  for at, piece in pieces {
    has_neighbor = is_part.get(at - 2) == true or is_part.get(at + 2) == true
    is_name = is_part[at] and (has_neighbor or not is_lower_case(piece))
    hidden.add(if is_name or is_run_together(folded[at], name_parts) { mask } else { piece })
  }

  hidden
}

fn is_lower_case(word: Str) -> Bool {
  starts_with(word, unicode.is_lower) and not word.chars.any(unicode.is_upper)
}

// A link or a handle has two or more parts of the name with nothing between them, in any order.
fn is_run_together(word: Str, name_parts: [Text]) -> Bool {
  if name_parts.has(word) or not name_parts.any(part => word.starts_with(part)) { return false }
  var rest = word, unused = name_parts.sorted_by(part => -part.size)
  while not rest.is_empty() {
    next = unused.find_where(part => rest.starts_with(part)) else return false
    rest = rest[unused.remove(next).size..]
  }

  true
}

// Cuts a text into pieces whose characters, by turns, all pass the test and all fail it.
fn runs(text: Str, is_wanted: fn(Char) -> Bool) -> List<Str> {
  var found = List<Str>(), rest = text
  while not rest.is_empty() {
    passes = starts_with(rest, is_wanted)
    (run, after) = unicode.split_prefix_where(rest, c => is_wanted(c) == passes)
    found.push(run)
    rest = after
  }

  found
}

fn starts_with(text: Str, is_wanted: fn(Char) -> Bool) -> Bool {
  for c in text.chars { return is_wanted(c) }

  false
}
