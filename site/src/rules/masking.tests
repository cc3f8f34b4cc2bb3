expect hide_name("I'm José. The ORTEGA farm is Jose's.", "José Ortega")
  == "I'm [hidden]. The [hidden] farm is [hidden]'s."

expect hide_name("I will go. Ask Will or Willa.", "Will Park")
  == "I will go. Ask [hidden] or Willa."

expect hide_name("i am will park", "Park, Will") == "i am [hidden] [hidden]"
expect hide_name("A plan by Mary-Ann", "mary-ann A. Lee") == "A plan by [hidden]-[hidden]"
expect hide_name("Write to (al99@example.org) @ noon", "Ada Lee") == "Write to ([hidden]) @ noon"
expect hide_name("我是王小明。", "王小明") == "我是[hidden]。"
expect hide_name("", "Ada Lee") == ""

test "with no name or address to hide, an answer is left as it was" (answer: Text) {
  if not answer.has('@') { expect hide_name(answer, "") == answer }
}

test "a name is hidden whole, in any script" {
  name = each(
    "सीता",
    "शर्मा",
    "முருகன்",
    "สมศักดิ์",
    "გიორგი",
    "مُحَمَّد",
    "Ольга",
    "Adéṣọ̀lá",
    "Kaʻiulani",
    "佐々木",
  )
  expect hide_name("I am {name}.", "{name} Lee") == "I am [hidden]."
}

test "an accent can be a character of its own, in the name or in the answer" {
  (written, name) = (each("Müller", "Mu\u{308}ller"), each("Müller", "Mu\u{308}ller"))
  expect hide_name("The {written} farm", name) == "The [hidden] farm"
}

test "a surname of one character is hidden beside the given name, and left alone elsewhere" {
  name = each("王 明", "明 王")
  expect hide_name("我是王明。王 明。明天去王府井。", name)
    == "我是[hidden]。[hidden]。明天去王府井。"
  expect hide_name("저는 김민수입니다", "김 민수") == "저는 [hidden]입니다"
}

test "a name or an address is found in a script that has no spaces" {
  expect hide_name("我是Ada Lee的", "Ada Lee") == "我是[hidden] [hidden]的"
  expect hide_name("请写信给al@example.org谢谢", "Ada Lee") == "请写信给[hidden]谢谢"
}

test "an address is hidden whole, even with an accent or an apostrophe" {
  address = each("josé@example.org", "al@münchen.example", "sean.o'brien@example.org")
  expect hide_name("Write to {address} soon", "Ada Lee") == "Write to [hidden] soon"
}

test "a name is hidden when it's run together, or its capital isn't its first letter" {
  expect hide_name("See adalee.com, or #AdaLee", "Ada Lee") == "See [hidden].com, or #[hidden]"
  expect hide_name("The deVries farm", "Jan deVries") == "The [hidden] farm"
}

test "no part of a full name shows, however it's ordered, joined or capitalized" {
  name = each("Ada Lee", "Min-Jun Kim", "Jan deVries", "José de la Cruz", "Ольга Петрова")
  var parts: List<Text> = name.replace("-", " ").words().list().map(part => "{part}")
  if each(false, true) { parts.insert(0, parts.remove(parts.size - 1)) }
  joined = parts.join(each(" ", "", ".", "_", "-", ", "))
  written = each(joined, unicode.lower(joined), unicode.upper(joined))
  left = hide_name("1/{written}99", name).replace(mask, "")
  expect left.starts_with("1/") and left.ends_with("99") and not left.chars.any(unicode.is_letter)
}

test "a word that only begins or ends with a name is left alone" {
  answer = "Adapt, Canada, leeway, Ashlee and mama"
  expect hide_name(answer, "Ada Ma Lee") == answer
}

// Some of these have several characters, and ℹ, ー and ـ count as letters in Unicode.
const word_enders: List<Text> = [
  "💙",
  "❤\u{fe0f}",
  "❤\u{fe0e}",
  "ℹ\u{fe0f}",
  "1\u{fe0f}\u{20e3}",
  "👍🏽",
  "🇬🇭",
  "👩\u{200d}⚕\u{fe0f}",
  "ー",
  "ｰ",
  "ﾀﾞ",
  "々",
  "は",
  "我",
  "은",
  "ก่",
  "و",
  "لِ",
  "لـ",
  "ו",
  "की",
  "და",
  "α",
  "ի",
]

test "an emoji or a character of another script ends a word, just as a space does" {
  (first, last) = each(("Ada", "Lee"), ("José", "Müller"), ("Ольга", "Петрова"))
  (name, ender) = ("{first} {last}", each(word_enders))
  answer = each(
    " {first} ",
    "{first} {last} ",
    " {first}{last} ",
    unicode.lower(" {first} {last} "),
    unicode.lower(" {first} "),
  )
  expect hide_name(answer.replace(" ", ender), name) == hide_name(answer, name).replace(" ", ender)
}

test "whatever character is beside a name, only one of its own script can make a longer word" (
  beside: Char,
) {
  if unicode.script(beside) != :latin and beside != '@' {
    expect hide_name("{beside}Ada", "Ada Lee") == "{beside}[hidden]"
    expect not hide_name("Ada{beside}", "Ada Lee").contains("Ada")
  }
}

test "an emoji or a Japanese word before an address is left whole" {
  before = each("❤\u{fe0f}", "ℹ\u{fe0f}", "1\u{fe0f}\u{20e3}", "リーダー")
  expect hide_name("{before}al@example.org", "Ada Lee") == "{before}[hidden]"
}

// The Arabic stroke that stretches a word counts for nothing when words are compared.
expect hide_name("ـAda", "Ada Lee") == "ـ[hidden]"

test "a name that mixes two scripts is hidden whole" {
  expect hide_name("Я Дмитрiй.", "Дмитрiй Петров") == "Я [hidden]."
}
