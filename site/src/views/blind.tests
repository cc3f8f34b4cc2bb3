// A name is blacked out on each screen that shows an answer, and is back after the reveal.
import test_tabs { css, role }
import ./steps { pick_and_reveal, read, start_one_award }

with test_tabs

data Case { name: Text, written: Text, blind: Text }

fn case(name: Str, written: Str, blind: Str) -> Case { Case { name, written, blind } }

// Everyone gets the same mark, so they all end in the tie.
fn expect_blind_until_revealed(cases: [Case]) {
  rows = cases.map(it => "{it.name}\t{it.written} 3")
  blind = cases.map(it => "{it.blind} 3").sorted()
  tab = start_one_award("Name\tNeed\n{rows.join("\n")}")
  expect read(tab).sorted() == blind
  tab.click(role(:tab, "Marks"))
  expect tab.texts(css(".excerpt")).sorted() == blind
  tab.click(role(:tab, "Awards"))
  expect tab.texts(css(".contender .answer")).sorted() == blind
  pick_and_reveal(tab, " 3")
  expect tab.texts(css(".contender .answer")).sorted() == cases.map(it => "{it.written} 3").sorted()
}

test "a name with a one-letter part is hidden whole" {
  expect_blind_until_revealed([
    case(
      "Sean O'Brien",
      "my name is sean o'brien. See seanobrien.com or #SeanOBrien or linkedin.com/in/sean-obrien",
      "my name is [hidden]. See [hidden].com or #[hidden] or linkedin.com/in/[hidden]-[hidden]",
    ),
    case("Sean O'Brien", "Ask O’Brien or OBrien.", "Ask [hidden] or [hidden]."),
    case(
      "Ada J. Lee",
      "thanks from ada j. lee at adajlee.com",
      "thanks from [hidden] at [hidden].com",
    ),
    case("Maria D'Souza", "maria d'souza at mariadsouza.com", "[hidden] at [hidden].com"),
  ])
}

test "a name is hidden when the answer spaces it differently from the sheet" {
  expect_blind_until_revealed([
    case("山田太郎", "山田 太郎と申します。", "[hidden]と申します。"),
    case("김민수", "저는 김 민수입니다", "저는 [hidden]입니다"),
    case("MaryAnn DeLuca", "I am Mary Ann De Luca.", "I am [hidden] [hidden] [hidden] [hidden]."),
    case("Sean OBrien", "The O'Brien farm", "The [hidden] farm"),
  ])
}

test "a name is hidden after an emoji or a character of another script" {
  expect_blind_until_revealed([
    case(
      "Ada Lee",
      "Thank you for reading ❤\u{fe0f}Ada",
      "Thank you for reading ❤\u{fe0f}[hidden]",
    ),
    case(
      "Ben Osei",
      "Find me at ➡\u{fe0f}BenOsei or ✔\u{fe0f}Ben ✔\u{fe0f}Osei",
      "Find me at ➡\u{fe0f}[hidden] or ✔\u{fe0f}[hidden] ✔\u{fe0f}[hidden]",
    ),
    case("Eva Roth", "チームリーダーEva Rothです", "チームリーダー[hidden] [hidden]です"),
    case("Cy Park", "وCy Park", "و[hidden] [hidden]"),
  ])
}

test "a longer word, a contraction, a lone word in lower case and a lone initial are left alone" {
  cases = [
    ("Ada Lee", "Canada leeway"),
    ("Grace Im", "I'm glad."),
    ("Will Park", "I will go to the park."),
    ("Ada J. Lee", "Plan J is mine."),
  ]
  expect_blind_until_revealed(cases.map(((name, written)) => case(name, written, written)))
}

test "a name is hidden where its letters meet by chance, and missed where README.md says it is" {
  expect_blind_until_revealed([
    case("A. Long", "I came a long way.", "I came [hidden] way."),
    case("王 小 明", "我是小明。明天见。", "我是[hidden]。明天见。"),
    case("Sean O'Brien", "Ask O'Brien, not o'brien.", "Ask [hidden], not o'brien."),
    case("Ada Lee", "See adaleeart.com or the Lees.", "See adaleeart.com or the Lees."),
  ])
}
