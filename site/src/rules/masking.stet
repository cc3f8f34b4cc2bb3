// Hides an applicant's own name, and any email address, where it turns up inside an answer.
import text_search { Span }
import unicode
import ./words { Word, starts_with }

// It's the same for every name, so that its length gives nothing away.
pub const mask = "[hidden]"

// Each rule looks at the answer as it was written, so none can hide a name from another.
pub fn hide_name(answer: Str, name: Str) -> Text {
  addresses = find_addresses(answer)
  parts = find_parts(answer, Name(name), addresses)
  black_out(answer, addresses + find_without_capitals(answer, name) + parts)
}

// Spans that touch or overlap share a mask.
fn black_out(text: Str, spans: [Span]) -> Text {
  var shown = "", done: Size = 0
  for at, span in spans.sorted_by(it => it.start) {
    if at == 0 or span.start > done { shown.add("{text[done..span.start]}{mask}") }
    done = max(done, span.end)
  }

  shown + text[done..]
}

fn find_addresses(text: Str) -> List<Span> {
  var found = List<Span>(), rest = text
  if not text.has('@') { return found }
  while not rest.is_empty() {
    (run, after) = unicode.split_prefix_where(
      unicode.split_prefix_where(rest, c => not is_in_address(c)).1,
      is_in_address,
    )
    end = text.size - after.size
    if run.has('@') and run.chars.any(unicode.is_letter) {
      found.push(Span { start: end - run.size, end })
    }

    rest = after
  }

  found
}

fn is_in_address(c: Char) -> Bool {
  match words.script(c) {
    none => c is '0'..='9' | '@' | '.' | '_' | '-' | '+' | '\'' | 'ʹ'..='ʿ'
    // These end an emoji.
    some(:inherited) => c is not '\u{fe0e}' | '\u{fe0f}' | '\u{20e3}'
    some(script) => script != words.unspaced
  }
}

// A script with no capitals may have no spaces either, so such a name is hidden anywhere.
fn find_without_capitals(text: Str, name: Str) -> List<Span> {
  var found = List<Span>()
  for spelling in spellings_without_capitals(name) {
    var end: Size = 0
    while text[end..].find_bytes(spelling) is some(skipped) {
      found.push(Span { start: end + skipped, end: end + skipped + spelling.size })
      end += skipped + spelling.size
    }
  }

  found
}

// A lone character turns up in too many other words, so it's hidden only beside another part.
fn spellings_without_capitals(name: Str) -> List<Text> {
  parts = words.of(name).filter(part => not part.has_capitals())
  var found = List<Text>()
  for at, first in parts {
    for other, second in parts {
      if at != other and (first.is_one_letter() or second.is_one_letter()) {
        found.extend(["{first.text}{second.text}", "{first.text} {second.text}"])
      }
    }
  }

  for part in parts {
    if not part.is_one_letter() { found.push(part.text) }
  }

  found
}

// The keys by which a name is known in the scripts that have spaces.
type Name {
  // Its words of two letters or more.
  parts: List<Text>,
  // Those, with any that are written as one joined up, as in Kaʻiulani.
  units: List<Text>,
  // No mention of it has a longer key.
  size: Size,
}

fn Name.new(name: Str) -> Name {
  spaced = words.of(name).filter(word => word.script != words.unspaced)
  var units = List<Text>(), first: Size = 0
  for last, word in spaced {
    if spaced.get(last + 1) is some(next) and is_joint(gap(name, word, next)) { continue }
    if last > first or not word.is_one_letter() { units.push(key_of(spaced[first..last + 1])) }
    first = last + 1
  }

  Name {
    parts: spaced.filter(word => not word.is_one_letter()).map(word => word.key),
    units,
    size: key_of(spaced).size,
  }
}

fn key_of(run: [Word]) -> Text { run.map(word => word.key).join("") }

fn gap(text: Str, before: Word, after: Word) -> Str { text[before.end()..after.start] }

// Words with just this between them are written as one.
fn is_joint(gap: Str) -> Bool { gap.chars.all(c => c is 'ʹ'..='ʿ') }

// The words of an answer, from `first` to `last`, that spell a part of the name, or several. It's
// in doubt if it could be an ordinary word.
data Mention { first: Size, last: Size, is_in_doubt: Bool }

// Hiding every "will" or "hope" would spoil the answer and give the name away. So a word in lower
// case is hidden only if it's next to another part of the name.
fn find_parts(text: Str, name: Name, addresses: [Span]) -> List<Span> {
  all = words.of(text)
  var mentions = List<Mention>(), next: Size = 0
  while next < all.size {
    (word, longest) = (all[next], longest_mention(text, all, next, name))
    next = (longest?.last else next) + 1
    if longest is some(mention) and not addresses.any(it => it.start <= word.start < it.end) {
      mentions.push(mention)
    }
  }

  var found = List<Span>()
  for at, mention in mentions {
    has_neighbor = (at > 0 and are_neighbors(all, mentions[at - 1], mention))
      or (at + 1 < mentions.size and are_neighbors(all, mention, mentions[at + 1]))
    if has_neighbor or not mention.is_in_doubt {
      found.push(Span { start: all[mention.first].start, end: all[mention.last].end() })
    }
  }

  found
}

fn longest_mention(text: Str, all: [Word], first: Size, name: Name) -> Mention? {
  var longest: Mention? = none, key = ""
  for last in first..all.size {
    if last > first and not is_joint(gap(text, all[last - 1], all[last])) { break }
    key.add(all[last].key)
    if all[last].key.is_empty() or key.size > name.size { break }
    if is_run_together(key, name.parts) or is_run_together(key, name.units) {
      longest = Mention { first, last, is_in_doubt: false }
    } else if name.parts.has(key) or name.units.has(key) {
      written = text[all[first].start..all[last].end()]
      longest = Mention { first, last, is_in_doubt: is_lower_case(written) }
    }
  }

  longest
}

// Another script counts as a space if it has none of its own, or runs straight on from the name.
fn are_neighbors(all: [Word], before: Mention, after: Mention) -> Bool {
  all[before.last + 1..after.first].all(
    word => word.script == words.unspaced or word.start == all[before.last].end()
  )
}

fn is_lower_case(word: Str) -> Bool {
  starts_with(word, unicode.is_lower) and not word.chars.any(unicode.is_upper)
}

// A link or a handle has two or more parts of the name with nothing between them, in any order.
fn is_run_together(word: Str, name_parts: [Text]) -> Bool {
  if name_parts.has(word) or not name_parts.any(part => word.starts_with(part)) { return false }
  var rest = word, unused = name_parts.sorted_by(part => -part.size)
  while not rest.is_empty() {
    next = unused.find_where(part => rest.starts_with(part)) else return false
    rest = rest[unused.remove(next).size..]
  }

  true
}
