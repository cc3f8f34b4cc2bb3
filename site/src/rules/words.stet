// Cuts a text into words, and tells what's between them, so that a name can be looked for in it.
import text_search
import unicode { Script }

// A run of letters of one script, with their accents. `key` is the same whatever its case or
// accents.
pub data Word { text: Str, start: Size, script: Script, key: Text }

pub fn Word.end(self) -> Size { @start + @text.size }

pub fn Word.is_one_letter(self) -> Bool { unicode.grapheme_count(@text) <= 1 }

// Unicode counts Georgian as lower case, but its names don't begin with a capital.
pub fn Word.has_capitals(self) -> Bool {
  @script != :georgian and starts_with(@text, c => unicode.is_upper(c) or unicode.is_lower(c))
}

pub fn of(text: Str) -> List<Word> {
  var found = List<Word>(), start: Size = 0, current: Script? = none
  for (at, c) in unicode.char_indices(text) {
    next = script(c)
    if next == current or next == :inherited { continue }
    if current is some(ended) { found.push(word(text[start..at], start, ended)) }
    (start, current) = (at, next)
  }

  if current is some(ended) { found.push(word(text[start..], start, ended)) }
  found
}

// A name can begin or end anywhere in a word that has no capitals, so that's cut into its letters.
pub fn Word.pieces(self) -> List<Word> {
  if @has_capitals() { return [self] }
  var found = List<Word>(), start = @start
  for letter in unicode.graphemes(@text) {
    found.push(word(letter, start, @script))
    start += letter.size
  }

  found
}

fn word(text: Str, start: Size, script: Script) -> Word {
  var key = text_search.fold(text)
  if key.chars.any(is_accent) { key = unicode.split_where(key, is_accent).join("") }
  Word { text, start, script, key }
}

fn is_accent(c: Char) -> Bool { script(c) == :inherited }

// Scripts that are written with no spaces all count as this one, since Japanese mixes three.
pub const unspaced = Script.han

// The script of the words that a character can be in, or none if it's never in one. An accent's is
// `inherited`, since it goes with the letter before it.
pub fn script(c: Char) -> Script? {
  if c <= '~' {
    return if c is 'a'..='z' | 'A'..='Z' { Script.latin } else { none }
  }

  if not unicode.is_letter(c) and unicode.mark_category(c) is none { return none }
  match unicode.script(c) {
    :han | :hiragana | :katakana | :hangul | :thai | :lao | :khmer | :myanmar => unspaced
    :common => match c {
      '〆'..='ー' | 'ｰ'..='ﾟ' => unspaced
      'ـ' => Script.arabic
      // Unicode counts this emoji as a letter.
      'ℹ' => none
      else => if is_letter_apostrophe(c) { none } else { Script.common }
    }
    other => other
  }
}

// Unicode counts these apostrophes as letters.
pub fn is_letter_apostrophe(c: Char) -> Bool { c is 'ʹ'..='ʿ' }

pub fn is_apostrophe(c: Char) -> Bool {
  c is '\'' | '‘' | '’' | '`' | '´' | '′' | '＇' or is_letter_apostrophe(c)
}

pub fn is_space_or_hyphen(c: Char) -> Bool {
  c is '-' | '‐' | '‑' or unicode.category(c) == :space_separator
}

pub fn key_of(run: [Word]) -> Text { run.map(word => word.key).join("") }

pub fn gap(text: Str, before: Word, after: Word) -> Str { text[before.end()..after.start] }

// Words with just this between them are written as one, as in O'Brien.
pub fn is_joint(between: Str) -> Bool {
  between != " "
    and (between.strip_suffix(" ") else between).chars.all(
      c => is_apostrophe(c) or unicode.is_default_ignorable(c)
    )
}

pub fn starts_with(text: Str, is_wanted: fn(Char) -> Bool) -> Bool {
  for c in text.chars { return is_wanted(c) }

  false
}
