// Hides an applicant's own name, and any email address, where it turns up inside an answer.
import text_search
import unicode

// It's the same for every name, so that its length gives nothing away.
pub const mask = "[hidden]"

pub fn hide_name(answer: Str, name: Str) -> Text {
  parts = runs(name, unicode.is_letter)
    .filter(run => starts_with(run, unicode.is_letter) and run.char_count() > 1)
  var text = hide_addresses(answer)

  // A script with no capitals may have no spaces either, so such a name is hidden anywhere.
  for part in parts {
    if not starts_with(part, c => unicode.is_upper(c) or unicode.is_lower(c)) {
      text = text.replace(part, mask)
    }
  }

  hide_words(text, parts.map(part => text_search.fold(part)))
}

fn hide_addresses(text: Str) -> Text {
  var hidden = ""
  for run in runs(text, c => c is 'a'..='z' | 'A'..='Z' | '0'..='9' | '@' | '.' | '_' | '-' | '+') {
    hidden.add(if run.has('@') and run.chars.any(unicode.is_letter) { mask } else { run })
  }

  hidden
}

// Hiding every "will" or "hope" would spoil the answer and give the name away. So a word in lower
// case is hidden only if it's next to another part of the name.
fn hide_words(text: Str, name_parts: [Text]) -> Text {
  pieces = runs(text, unicode.is_letter)
  is_part = pieces.map(piece => name_parts.has(text_search.fold(piece)))
  var hidden = ""
  for at, piece in pieces {
    has_neighbor = is_part.get(at - 2) == true or is_part.get(at + 2) == true
    is_name = is_part[at] and (has_neighbor or not starts_with(piece, unicode.is_lower))
    hidden.add(if is_name { mask } else { piece })
  }

  hidden
}

// Cuts a text into pieces whose characters, by turns, all pass the test and all fail it.
fn runs(text: Str, is_wanted: fn(Char) -> Bool) -> List<Str> {
  var found = List<Str>(), rest = text
  while not rest.is_empty() {
    passes = starts_with(rest, is_wanted)
    (run, after) = unicode.split_prefix_where(rest, c => is_wanted(c) == passes)
    found.push(run)
    rest = after
  }

  found
}

fn starts_with(text: Str, is_wanted: fn(Char) -> Bool) -> Bool {
  for c in text.chars { return is_wanted(c) }

  false
}
