// These are in the order of the rules in masking.stet.

// Rule 1: a word with an @ in it.

expect hide_name("Write to (al99@example.org) @ noon", "Ada Lee") == "Write to ([hidden]) @ noon"

test "an address is hidden whole, even with an accent or an apostrophe" {
  address = each("josé@example.org", "al@münchen.example", "sean.o'brien@example.org")
  expect hide_name("Write to {address} soon", "Ada Lee") == "Write to [hidden] soon"
}

test "an emoji or a Japanese word before an address is left whole" {
  before = each("❤\u{fe0f}", "ℹ\u{fe0f}", "1\u{fe0f}\u{20e3}", "リーダー")
  expect hide_name("{before}al@example.org", "Ada Lee") == "{before}[hidden]"
}

test "a name is hidden when it comes straight after an address that ends in another part" {
  expect hide_name("me@x.Lee Ada Jo", "Ada Jo Kim Lee") == "[hidden] [hidden] [hidden]"
}

// Rule 2: the whole name, whatever is between its letters.

expect hide_name("我是王小明。", "王小明") == "我是[hidden]。"

test "no part of a full name shows, however it's ordered, joined or capitalized" {
  name = each("Ada Lee", "Min-Jun Kim", "Jan deVries", "José de la Cruz", "Ольга Петрова")
  var parts: List<Text> = name.replace("-", " ").words().list().map(part => "{part}")
  if each(false, true) { parts.insert(0, parts.remove(parts.size - 1)) }
  joined = parts.join(each(" ", "", ".", "_", "-", ", "))
  written = each(joined, unicode.lower(joined), unicode.upper(joined))
  left = hide_name("1/{written}99", name).replace(mask, "")
  expect left.starts_with("1/") and left.ends_with("99") and not left.chars.any(unicode.is_letter)
}

test "a whole name is hidden with its initials, whichever of its columns comes first" {
  name = each("Ada J. Lee", "Lee Ada J", "Lee, Ada J.", "J Lee Ada")
  written = each("ada j. lee", "adajlee", "Lee, Ada J", "a d a j l e e", "ADA-J-LEE")
  expect hide_name("By {written}, 19", name).replace(mask, "").replace(", ", "") == "By 19"
}

test "a name that mixes two scripts is hidden whole" {
  expect hide_name("Я Дмитрiй.", "Дмитрiй Петров") == "Я [hidden]."
}

type Gap =
  | nothing
  | space
  | spaces
  | line
  | apostrophe
  | curly
  | okina
  | hyphen
  | stop
  | other(Char)

fn Gap.text(self) -> Text {
  match self {
    :nothing => ""
    :space => " "
    :spaces => "\u{a0} \u{3000}"
    :line => "\n"
    :apostrophe => "'"
    :curly => "’"
    :okina => "ʻ"
    :hyphen => "-"
    :stop => ". "
    :other(c) => if unicode.is_letter(c) or unicode.mark_category(c) is not none {
      ""
    } else {
      "{c}"
    }
  }
}

// The gaps go between its letters in turn, until they run out.
fn spaced_out(letters: Str, gaps: [Gap]) -> Text {
  var text = "", rest = gaps
  for letter in unicode.graphemes(letters) {
    if not text.is_empty() and rest is [gap, ..] {
      text.add(gap.text())
      rest = rest[1..]
    }

    text.add(letter)
  }

  text
}

test "no spacing or punctuation, in the sheet or the answer, lets a letter of the whole name show" (
  in_sheet: List<Gap>,
  in_answer: List<Gap>,
) {
  letters = each(
    "SeanOBrien",
    "AdaJLee",
    "JoséMüller",
    "ОльгаПетрова",
    "山田太郎",
    "김민수",
    "عبدالله",
    "सीताशर्मा",
    "Eva田中",
  )
  cased = each(letters, unicode.lower(letters), unicode.upper(letters))
  (name, written) = (spaced_out(letters, in_sheet), spaced_out(cased, in_answer))

  // A name of one word can't be told from an ordinary one, if it's alone and in lower case.
  if name == letters and written == cased and is_lower_case(written) { return }
  hidden = hide_name("Say (1) {written} (2) now", name)
  inside = hidden.strip_prefix("Say (1) {mask}")?.strip_suffix(" (2) now") else "unchanged"
  expect not inside.replace(mask, "").chars.any(unicode.is_letter)
}

// Rule 3: a part as a word by itself, and parts that are run together.

expect hide_name("I'm José. The ORTEGA farm is Jose's.", "José Ortega")
  == "I'm [hidden]. The [hidden] farm is [hidden]'s."

expect hide_name("I will go. Ask Will or Willa.", "Will Park")
  == "I will go. Ask [hidden] or Willa."

expect hide_name("i am will park", "Park, Will") == "i am [hidden] [hidden]"
expect hide_name("A plan by Mary-Ann", "mary-ann A. Lee") == "A plan by [hidden]-[hidden]"

test "a name is hidden when it's run together, or its capital isn't its first letter" {
  expect hide_name("See adalee.com, or #AdaLee", "Ada Lee") == "See [hidden].com, or #[hidden]"
  expect hide_name("The deVries farm", "Jan deVries") == "The [hidden] farm"
}

test "a surname is hidden whole by itself, whether or not the sheet or the answer has its apostrophe" {
  (start, rest) = each(("O", "Brien"), ("D", "Souza"), ("De", "Andre"), ("Ka", "Iulani"))
  joints: List<Text> = ["", "'", "’", "ʼ", "`", "´", " ", "' "]
  surname = "{start}{each(joints)}{rest}"
  name = each("Sean {surname}", unicode.upper("{surname}, Sean"), unicode.lower("Sean {surname}"))
  hidden = hide_name("Mr {start}{each(joints)}{rest}'s farm", name)
  expect hidden.replace("{mask} {mask}", mask) == "Mr [hidden]'s farm"
}

test "a name is hidden with its initials when its middle name is left out" {
  name = each("Sean Patrick J. O'Brien", "OBrien Sean J Patrick")
  written = each("sean o'brien", "seanobrien", "obrien_sean", "#SeanO'Brien", "sean j. obrien")
  expect not hide_name(written, name).replace(mask, "").chars.any(unicode.is_letter)
}

// Rule 4: a part inside a longer word, in a script with no capitals.

test "a surname of one character is hidden beside the given name, and left alone elsewhere" {
  name = each("王 明", "明 王")
  expect hide_name("我是王明。王 明。明天去王府井。", name)
    == "我是[hidden]。[hidden]。明天去王府井。"
  expect hide_name("저는 김민수입니다", "김 민수") == "저는 [hidden]입니다"
}

expect hide_name("저는 민수입니다", "김 민수") == "저는 [hidden]입니다"
expect hide_name("我是小明。明天见。", "王 小 明") == "我是[hidden]。明天见。"

// For every rule: scripts and accents, and where a word ends.

test "a name is hidden whole, in any script" {
  name = each(
    "सीता",
    "शर्मा",
    "முருகன்",
    "สมศักดิ์",
    "გიორგი",
    "مُحَمَّد",
    "Ольга",
    "Adéṣọ̀lá",
    "Kaʻiulani",
    "佐々木",
  )
  expect hide_name("I am {name}.", "{name} Lee") == "I am [hidden]."
}

test "an accent can be a character of its own, in the name or in the answer" {
  (written, name) = (each("Müller", "Mu\u{308}ller"), each("Müller", "Mu\u{308}ller"))
  expect hide_name("The {written} farm", name) == "The [hidden] farm"
}

test "a name or an address is found in a script that has no spaces" {
  expect hide_name("我是Ada Lee的", "Ada Lee") == "我是[hidden] [hidden]的"
  expect hide_name("请写信给al@example.org谢谢", "Ada Lee") == "请写信给[hidden]谢谢"
}

// Some of these have several characters, and ℹ, ー and ـ count as letters in Unicode.
const word_enders: List<Text> = [
  "💙",
  "❤\u{fe0f}",
  "❤\u{fe0e}",
  "ℹ\u{fe0f}",
  "1\u{fe0f}\u{20e3}",
  "👍🏽",
  "🇬🇭",
  "👩\u{200d}⚕\u{fe0f}",
  "ー",
  "ｰ",
  "ﾀﾞ",
  "々",
  "は",
  "我",
  "은",
  "ก่",
  "و",
  "لِ",
  "لـ",
  "ו",
  "की",
  "და",
  "α",
  "ի",
]

test "an emoji or a character of another script ends a word, just as a space does" {
  (first, last) = each(("Ada", "Lee"), ("José", "Müller"), ("Ольга", "Петрова"))
  (name, ender) = ("{first} {last}", each(word_enders))
  answer = each(
    " {first} ",
    "{first} {last} ",
    " {first}{last} ",
    unicode.lower(" {first} {last} "),
    unicode.lower(" {first} "),
  )
  expect hide_name(answer.replace(" ", ender), name) == hide_name(answer, name).replace(" ", ender)
}

test "whatever character is beside a name, only one of its own script can make a longer word" (
  beside: Char,
) {
  if unicode.script(beside) != :latin and beside != '@' {
    expect hide_name("{beside}Ada", "Ada Lee") == "{beside}[hidden]"
    expect not hide_name("Ada{beside}", "Ada Lee").contains("Ada")
  }
}

// The Arabic stroke that stretches a word counts for nothing when words are compared.
expect hide_name("ـAda", "Ada Lee") == "ـ[hidden]"

// What no rule hides, including contractions.

expect hide_name("", "Ada Lee") == ""

test "with no name or address to hide, an answer is left as it was" (answer: Text) {
  if not answer.has('@') { expect hide_name(answer, "") == answer }
}

test "a word that only begins or ends with a name is left alone" {
  answer = "Adapt, Canada, leeway, Ashlee and mama"
  expect hide_name(answer, "Ada Ma Lee") == answer
}

// Each of these has some of the name's letters in a row, and isn't the name.
test "ordinary words are left as they were written" {
  (name, answer) = each(
    ("Grace Im", "I'm glad. I'M GLAD. I’m glad."),
    ("Amy Adams", "I got an A. My teacher, a my-way sort, has an Adam's apple."),
    ("Ian Soto", "Am I an artist? So to speak."),
    ("Ann S. Park", "A Spark, a SPARK. It's park day, and plan S."),
    ("Will A. Park", "I will, a lot. We go to a park."),
    ("Mary Ann E. Lee", "Maryanne"),
    ("Sean O'Brien", "O, an o'brien is a potato."),
    ("Ada J. Lee", "Canada j. leeway"),
    ("Will", "I will go."),
    ("J", "Plan J"),
    ("王", "王府井"),
    ("أمل", "عامل"),
  )
  expect hide_name(answer, name) == answer
}

test "the words beside a name are left as they were written" {
  expect hide_name("I'm Grace. Yes, I'm Grace Im.", "Grace Im")
    == "I'm [hidden]. Yes, I'm [hidden] [hidden]."
  expect hide_name("I'm Ada.", "Ada M.") == "I'm [hidden]."
  expect hide_name("Ask Sa'd's aunt.", "Sa'd Ali") == "Ask [hidden]'s aunt."
  expect hide_name("I am Ada Lee. I swim.", "Ada I. Lee") == "I am [hidden] [hidden]. I swim."
  expect hide_name("See the park. will@example.org", "Will A. Park") == "See the park. [hidden]"
}
