// Hides an applicant's own name, and any email address, where it turns up inside an answer. Each
// rule under "What's blacked out" in README.md has one finder here, in the same order.
import text_search { Span }
import unicode
import ./name { Name }
import ./words { Word, gap, is_apostrophe, is_joint, is_space_or_hyphen, key_of, starts_with }

// It's the same for every name, so that its length gives nothing away.
pub const mask = "[hidden]"

// Each finder looks at the answer as it was written, so none can hide a name from another.
pub fn hide_name(answer: Str, name_in_sheet: Str) -> Text {
  (all, name) = (words.of(answer), Name(name_in_sheet))
  addresses = find_addresses(answer)
  spans = addresses
    + find_whole_name(answer, all, name)
    + find_parts_as_words(answer, all, name, addresses)
    + find_parts_inside_words(answer, name)
  black_out(answer, spans)
}

// Spans that touch or overlap share a mask.
fn black_out(text: Str, spans: [Span]) -> Text {
  var shown = "", done: Size = 0
  for at, span in spans.sorted_by(it => it.start) {
    if at == 0 or span.start > done { shown.add("{text[done..span.start]}{mask}") }
    done = max(done, span.end)
  }

  shown + text[done..]
}

// Rule 1: a word with an @ in it is hidden, whoever it belongs to.
fn find_addresses(text: Str) -> List<Span> {
  var found = List<Span>(), rest = text
  if not text.has('@') { return found }
  while not rest.is_empty() {
    (run, after) = unicode.split_prefix_where(
      unicode.split_prefix_where(rest, c => not is_in_address(c)).1,
      is_in_address,
    )
    end = text.size - after.size
    if run.has('@') and run.chars.any(unicode.is_letter) {
      found.push(Span { start: end - run.size, end })
    }

    rest = after
  }

  found
}

fn is_in_address(c: Char) -> Bool {
  match words.script(c) {
    none => c is '0'..='9' | '@' | '.' | '_' | '-' | '+' | '\'' or words.is_letter_apostrophe(c)
    // These end an emoji.
    some(:inherited) => c is not '\u{fe0e}' | '\u{fe0f}' | '\u{20e3}'
    some(script) => script != words.unspaced
  }
}

// Rule 2: the whole name is hidden, as it is or turned round, whatever is between its letters.
fn find_whole_name(text: Str, all: [Word], name: Name) -> List<Span> {
  letters = key_of(all)
  var found = List<Span>()
  for spelling in name.turned {
    if spelling.is_empty() or not letters.contains(spelling) { continue }
    pieces = all.flat_map(word => word.pieces())
    for run in runs_that_spell(spelling, pieces) {
      // One word that's written as one could be an ordinary word, so it's left to rules 3 and 4.
      if name.is_one_word and has_no_gaps(text, run) { continue }
      if is_contraction(text, run, is_as_in_sheet: spelling == name.whole) { continue }
      found.extend(cover(text, run))
    }
  }

  found
}

fn runs_that_spell(spelling: Str, pieces: [Word]) -> List<[Word]> {
  var found = List<[Word]>(), first: Size = 0
  while first < pieces.size {
    var rest = spelling, end = first
    while not rest.is_empty() and pieces.get(end) is some(piece) {
      rest = rest.strip_prefix(piece.key) else break
      end += 1
    }

    is_spelled = rest.is_empty() and not pieces[first].key.is_empty()
    if is_spelled { found.push(pieces[first..end]) }
    first = if is_spelled { end } else { first + 1 }
  }

  found
}

fn has_no_gaps(text: Str, run: [Word]) -> Bool {
  List.filled_by(run.size - 1, at => gap(text, run[at], run[at + 1])).all(it => it.is_empty())
}

// The words of an answer, from `first` to `last`, that spell a part of the name, or several. It's
// in doubt if it could be an ordinary word.
data Mention { first: Size, last: Size, is_in_doubt: Bool }

fn Mention.words(self, all: [Word]) -> [Word] { all[@first..@last + 1] }

// Rule 3: a part of the name is hidden where it's a word by itself, and so are parts that are run
// together. Hiding every "will" or "hope" would spoil the answer and give the name away, so a word
// in lower case is hidden only if it's next to another part.
fn find_parts_as_words(text: Str, all: [Word], name: Name, addresses: [Span]) -> List<Span> {
  mentions = mentions_outside(addresses, text, all, name)
  var found = List<Span>()
  for at, mention in mentions {
    if not mention.is_in_doubt { found.extend(cover(text, mention.words(all))) }
    if mentions.get(at + 1) is some(after) and are_neighbors(all, mention, after, name) {
      initials = all[mention.last + 1..after.first].filter(word => name.has_initial(word.key))
      found.extend(cover(text, mention.words(all) + initials + after.words(all)))
    }
  }

  found
}

fn mentions_outside(addresses: [Span], text: Str, all: [Word], name: Name) -> List<Mention> {
  var found = List<Mention>(), next: Size = 0
  while next < all.size {
    if longest_mention(text, all, next, name) is some(mention)
        and not addresses.any(it => it.start <= all[next].start < it.end) {
      found.push(mention)
      next = mention.last
    }

    next += 1
  }

  found
}

fn longest_mention(text: Str, all: [Word], first: Size, name: Name) -> Mention? {
  var longest: Mention? = none, key = ""
  for last in first..all.size {
    is_several_words = last > first
    if is_several_words and not could_be_one(text, all[last - 1], all[last]) { break }
    key.add(all[last].key)
    if all[last].key.is_empty() or key.size > name.longest_key { break }
    form = name.form_of(key)
    if is_several_words
        and is_contraction(text, all[last..last + 1], is_as_in_sheet: form == :joined) {
      break
    }

    written = text[all[first].start..all[last].end()]
    is_part = match form {
      some(:plain | :joined) => true
      // "DSouza" is D Souza, though "Spark" isn't S. Park.
      some(:prefixed) => is_several_words or begins_with_two_capitals(written)
      none => false
    }

    if name.is_run_together(key) {
      longest = Mention { first, last, is_in_doubt: false }
    } else if is_part {
      longest = Mention { first, last, is_in_doubt: is_lower_case(written) }
    }
  }

  longest
}

// They could be one part of a name, as "O'Brien" and "De Luca" could, but "I an" couldn't.
fn could_be_one(text: Str, word: Word, next: Word) -> Bool {
  between = gap(text, word, next)
  is_joint(between)
    or (starts_with(word.text, unicode.is_upper)
      and starts_with(next.text, unicode.is_upper)
      and between.chars.all(is_space_or_hyphen))
}

// Another script counts as a space if it has none of its own, or runs straight on from the name.
fn are_neighbors(all: [Word], before: Mention, after: Mention, name: Name) -> Bool {
  all[before.last + 1..after.first].all(
    word => name.has_initial(word.key)
      or word.script == words.unspaced
      or word.start == all[before.last].end()
  )
}

fn begins_with_two_capitals(word: Str) -> Bool {
  (capitals, rest) = unicode.split_prefix_where(word, unicode.is_upper)
  capitals.char_count() == 2 and not rest.is_empty()
}

fn is_lower_case(word: Str) -> Bool {
  starts_with(word, unicode.is_lower) and not word.chars.any(unicode.is_upper)
}

// Rule 4: a script with no capitals may have no spaces either, so a part that's in one is hidden
// anywhere. Rule 2 finds such a name only where all of it is written.
fn find_parts_inside_words(text: Str, name: Name) -> List<Span> {
  var found = List<Span>()
  for spelling in name.without_capitals {
    var end: Size = 0
    while text[end..].find_bytes(spelling) is some(skipped) {
      found.push(Span { start: end + skipped, end: end + skipped + spelling.size })
      end += skipped + spelling.size
    }
  }

  found
}

// The exception to rules 2 and 3: the end of a contraction counts towards a name only if the sheet
// has the name that way. So "I'm" isn't Im, and "I'm Grace" isn't Grace Im turned round, though
// "Sa'd" is Sa'd.
fn is_contraction(text: Str, run: [Word], is_as_in_sheet: Bool) -> Bool {
  not is_as_in_sheet
    and run.any(
      word => word.key is "d" | "ll" | "m" | "re" | "s" | "t" | "ve"
        and not unicode.split_suffix_where(text[..word.start], is_apostrophe).1.is_empty()
    )
}

// A mask for each word would give away an initial or an apostrophe, so those share their
// neighbor's. Any other punctuation stays.
fn cover(text: Str, run: [Word]) -> List<Span> {
  var found = List<Span>()
  for at, word in run {
    var end = word.end()
    if run.get(at + 1) is some(next) {
      between = gap(text, word, next)
      has_initial = word.is_one_letter() or next.is_one_letter()
      if is_joint(between) or (has_initial and between.chars.all(is_in_name)) { end = next.start }
    }

    found.push(Span { start: word.start, end })
  }

  found
}

fn is_in_name(c: Char) -> Bool { c == '.' or is_apostrophe(c) or is_space_or_hyphen(c) }
