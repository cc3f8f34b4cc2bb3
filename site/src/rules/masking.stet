// Hides an applicant's own name, and any email address, where it turns up inside an answer.
import text_search { Span }
import unicode
import ./words { Word, starts_with }

// It's the same for every name, so that its length gives nothing away.
pub const mask = "[hidden]"

// Each rule looks at the answer as it was written, so none can hide a name from another.
pub fn hide_name(answer: Str, name: Str) -> Text {
  (addresses, all) = (find_addresses(answer), words.of(answer))
  spans = addresses
    + find_whole_name(answer, all, words.of(name))
    + find_without_capitals(answer, name)
    + find_parts(answer, all, Name(name), addresses)
  black_out(answer, spans)
}

// Spans that touch or overlap share a mask.
fn black_out(text: Str, spans: [Span]) -> Text {
  var shown = "", done: Size = 0
  for at, span in spans.sorted_by(it => it.start) {
    if at == 0 or span.start > done { shown.add("{text[done..span.start]}{mask}") }
    done = max(done, span.end)
  }

  shown + text[done..]
}

fn find_addresses(text: Str) -> List<Span> {
  var found = List<Span>(), rest = text
  if not text.has('@') { return found }
  while not rest.is_empty() {
    (run, after) = unicode.split_prefix_where(
      unicode.split_prefix_where(rest, c => not is_in_address(c)).1,
      is_in_address,
    )
    end = text.size - after.size
    if run.has('@') and run.chars.any(unicode.is_letter) {
      found.push(Span { start: end - run.size, end })
    }

    rest = after
  }

  found
}

fn is_in_address(c: Char) -> Bool {
  match words.script(c) {
    none => c is '0'..='9' | '@' | '.' | '_' | '-' | '+' | '\'' | 'ʹ'..='ʿ'
    // These end an emoji.
    some(:inherited) => c is not '\u{fe0e}' | '\u{fe0f}' | '\u{20e3}'
    some(script) => script != words.unspaced
  }
}

// Only the letters count here, and not what's between them. The name's words may be turned round,
// since a sheet can have the surname first.
fn find_whole_name(text: Str, all: [Word], name: [Word]) -> List<Span> {
  (letters, as_given) = (key_of(all), key_of(name))
  turned = Set.of(List.filled_by(name.size, at => key_of(name[at..]) + key_of(name[..at])))
  var found = List<Span>()
  for spelling in turned {
    if spelling.is_empty() or not letters.contains(spelling) { continue }
    pieces = all.flat_map(word => word.pieces())
    for run in runs_that_spell(spelling, pieces) {
      gaps = List.filled_by(run.size - 1, at => gap(text, run[at], run[at + 1]))

      // One word that's written as one is left to the rules for a part of a name.
      if name.size == 1 and gaps.all(it => it.is_empty()) { continue }

      // "I'm Grace" isn't Grace Im turned round.
      if spelling != as_given and run.any(word => ends_contraction(text, word)) { continue }
      found.extend(cover(text, run))
    }
  }

  found
}

fn runs_that_spell(spelling: Str, pieces: [Word]) -> List<[Word]> {
  var found = List<[Word]>(), first: Size = 0
  while first < pieces.size {
    var rest = spelling, end = first
    while not rest.is_empty() and pieces.get(end) is some(piece) {
      rest = rest.strip_prefix(piece.key) else break
      end += 1
    }

    is_spelled = rest.is_empty() and not pieces[first].key.is_empty()
    if is_spelled { found.push(pieces[first..end]) }
    first = if is_spelled { end } else { first + 1 }
  }

  found
}

// A mask for each word would give away an initial or an apostrophe, so those share their
// neighbor's. Any other punctuation stays.
fn cover(text: Str, run: [Word]) -> List<Span> {
  var found = List<Span>()
  for at, word in run {
    var end = word.end()
    if run.get(at + 1) is some(next) {
      between = gap(text, word, next)
      has_initial = word.is_one_letter() or next.is_one_letter()
      if is_joint(between) or (has_initial and between.chars.all(is_in_name)) { end = next.start }
    }

    found.push(Span { start: word.start, end })
  }

  found
}

fn is_in_name(c: Char) -> Bool { c == '.' or is_apostrophe(c) or is_space_or_hyphen(c) }

fn is_apostrophe(c: Char) -> Bool { c is '\'' | '‘' | '’' | '`' | '´' | '′' | '＇' | 'ʹ'..='ʿ' }

fn is_space_or_hyphen(c: Char) -> Bool {
  c is '-' | '‐' | '‑' or unicode.category(c) == :space_separator
}

// A script with no capitals may have no spaces either, so such a name is hidden anywhere.
fn find_without_capitals(text: Str, name: Str) -> List<Span> {
  var found = List<Span>()
  for spelling in spellings_without_capitals(name) {
    var end: Size = 0
    while text[end..].find_bytes(spelling) is some(skipped) {
      found.push(Span { start: end + skipped, end: end + skipped + spelling.size })
      end += skipped + spelling.size
    }
  }

  found
}

// A lone character turns up in too many other words, so it's hidden only beside another part.
fn spellings_without_capitals(name: Str) -> List<Text> {
  parts = words.of(name).filter(part => not part.has_capitals())
  var found = List<Text>()
  for at, first in parts {
    for other, second in parts {
      if at != other and (first.is_one_letter() or second.is_one_letter()) {
        found.extend(["{first.text}{second.text}", "{first.text} {second.text}"])
      }
    }
  }

  for part in parts {
    if not part.is_one_letter() { found.push(part.text) }
  }

  found
}

// The keys by which a name is known in the scripts that have spaces.
type Name {
  // Its words of two letters or more, and its others.
  parts: List<Text>,
  initials: List<Text>,
  // The parts, with any that are written as one joined up, as in O'Brien.
  joined: List<Text>,
  // Each initial with the word after it, since a sheet can have "O Brien".
  prefixed: List<Text>,
  // No mention of it has a longer key.
  size: Size,
}

fn Name.new(name: Str) -> Name {
  spaced = words.of(name).filter(word => word.script != words.unspaced)
  var joined = List<Text>(), prefixed = List<Text>(), first: Size = 0
  for last, word in spaced {
    if spaced.get(last + 1) is some(next) {
      if word.is_one_letter() and not next.is_one_letter() { prefixed.push(word.key + next.key) }
      if is_joint(gap(name, word, next)) { continue }
    }

    if last > first or not word.is_one_letter() { joined.push(key_of(spaced[first..last + 1])) }
    first = last + 1
  }

  Name {
    parts: spaced.filter(word => not word.is_one_letter()).map(word => word.key),
    initials: spaced.filter(word => word.is_one_letter()).map(word => word.key),
    joined,
    prefixed,
    size: key_of(spaced).size,
  }
}

fn key_of(run: [Word]) -> Text { run.map(word => word.key).join("") }

fn gap(text: Str, before: Word, after: Word) -> Str { text[before.end()..after.start] }

// Words with just this between them are written as one.
fn is_joint(gap: Str) -> Bool {
  gap != " "
    and (gap.strip_suffix(" ") else gap).chars.all(
      c => is_apostrophe(c) or unicode.is_default_ignorable(c)
    )
}

fn ends_contraction(text: Str, word: Word) -> Bool {
  word.key is "d" | "ll" | "m" | "re" | "s" | "t" | "ve"
    and not unicode.split_suffix_where(text[..word.start], is_apostrophe).1.is_empty()
}

// The words of an answer, from `first` to `last`, that spell a part of the name, or several. It's
// in doubt if it could be an ordinary word.
data Mention { first: Size, last: Size, is_in_doubt: Bool }

fn Mention.words(self, all: [Word]) -> [Word] { all[@first..@last + 1] }

// Hiding every "will" or "hope" would spoil the answer and give the name away. So a word in lower
// case is hidden only if it's next to another part of the name.
fn find_parts(text: Str, all: [Word], name: Name, addresses: [Span]) -> List<Span> {
  var mentions = List<Mention>(), next: Size = 0
  while next < all.size {
    if longest_mention(text, all, next, name) is some(mention)
        and not addresses.any(it => it.start <= all[next].start < it.end) {
      mentions.push(mention)
      next = mention.last
    }

    next += 1
  }

  var found = List<Span>()
  for at, mention in mentions {
    if not mention.is_in_doubt { found.extend(cover(text, mention.words(all))) }
    if mentions.get(at + 1) is some(after) and are_neighbors(all, mention, after, name) {
      initials = all[mention.last + 1..after.first].filter(word => name.initials.has(word.key))
      found.extend(cover(text, mention.words(all) + initials + after.words(all)))
    }
  }

  found
}

fn longest_mention(text: Str, all: [Word], first: Size, name: Name) -> Mention? {
  var longest: Mention? = none, key = ""
  for last in first..all.size {
    if last > first and not could_be_one(text, all[last - 1], all[last]) { break }
    key.add(all[last].key)
    if all[last].key.is_empty() or key.size > name.size { break }
    written = text[all[first].start..all[last].end()]

    // "I'm" isn't Im, though "Sa'd" is Sa'd.
    is_as_in_sheet = name.joined.has(key) and not name.parts.has(key)
    if last > first and ends_contraction(text, all[last]) and not is_as_in_sheet { break }

    // "DSouza" is D Souza, though "Spark" isn't S. Park.
    is_prefixed = name.prefixed.has(key) and (last > first or begins_with_two_capitals(written))
    if is_run_together(key, name.parts, name.initials) or is_run_together(key, name.joined, []) {
      longest = Mention { first, last, is_in_doubt: false }
    } else if name.parts.has(key) or is_as_in_sheet or is_prefixed {
      longest = Mention { first, last, is_in_doubt: is_lower_case(written) }
    }
  }

  longest
}

// They could be one part of a name, as "O'Brien" and "De Luca" could, but "I an" couldn't.
fn could_be_one(text: Str, word: Word, next: Word) -> Bool {
  between = gap(text, word, next)
  is_joint(between)
    or (starts_with(word.text, unicode.is_upper)
      and starts_with(next.text, unicode.is_upper)
      and between.chars.all(is_space_or_hyphen))
}

// Another script counts as a space if it has none of its own, or runs straight on from the name.
fn are_neighbors(all: [Word], before: Mention, after: Mention, name: Name) -> Bool {
  all[before.last + 1..after.first].all(
    word => name.initials.has(word.key)
      or word.script == words.unspaced
      or word.start == all[before.last].end()
  )
}

fn begins_with_two_capitals(word: Str) -> Bool {
  (capitals, rest) = unicode.split_prefix_where(word, unicode.is_upper)
  capitals.char_count() == 2 and not rest.is_empty()
}

fn is_lower_case(word: Str) -> Bool {
  starts_with(word, unicode.is_lower) and not word.chars.any(unicode.is_upper)
}

// A link or a handle has two or more parts of the name, in any order, with nothing between them but
// its initials.
fn is_run_together(word: Str, parts: [Text], initials: [Text]) -> Bool {
  if parts.has(word) or not parts.any(part => word.starts_with(part)) { return false }
  var rest = word, unused = (parts + initials).sorted_by(part => -part.size)
  while unused.find_where(part => rest.starts_with(part)) is some(next) {
    part = unused.remove(next)
    rest = rest[part.size..]
    if rest.is_empty() { return parts.has(part) }
  }

  false
}
