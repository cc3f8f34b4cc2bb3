// A name is blacked out on each screen that shows an answer, and is back after the reveal.
import test_tabs { css, role }
import ./steps { pick_and_reveal, read, start }

with test_tabs

data Case { name: Text, written: Text, blind: Text }

fn case(name: Str, written: Str, blind: Str) -> Case { Case { name, written, blind } }

// Everyone gets the same mark, so they all end in the tie.
fn expect_blind_until_revealed(cases: [Case]) {
  rows = cases.map(it => "{it.name}\t{it.written} 3")
  blind = cases.map(it => "{it.blind} 3").sorted()
  tab = start(answers: "Name\tNeed\n{rows.join("\n")}", guide: "Need | 3 | 5", awards: 1)
  expect read(tab).sorted() == blind
  tab.click(role(:tab, "Marks"))
  expect tab.texts(css(".excerpt")).sorted() == blind
  tab.click(role(:tab, "Awards"))
  expect tab.texts(css(".contender .answer")).sorted() == blind
  pick_and_reveal(tab, " 3")
  expect tab.texts(css(".contender .answer")).sorted() == cases.map(it => "{it.written} 3").sorted()
}

test "a name is hidden after an emoji or a character of another script" {
  expect_blind_until_revealed([
    case(
      "Ada Lee",
      "Thank you for reading ❤\u{fe0f}Ada",
      "Thank you for reading ❤\u{fe0f}[hidden]",
    ),
    case(
      "Ben Osei",
      "Find me at ➡\u{fe0f}BenOsei or ✔\u{fe0f}Ben ✔\u{fe0f}Osei",
      "Find me at ➡\u{fe0f}[hidden] or ✔\u{fe0f}[hidden] ✔\u{fe0f}[hidden]",
    ),
    case("Eva Roth", "チームリーダーEva Rothです", "チームリーダー[hidden] [hidden]です"),
    case("Cy Park", "وCy Park", "و[hidden] [hidden]"),
  ])
}

test "a longer word, a contraction, a lone word in lower case and a lone initial are left alone" {
  cases = [
    ("Ada Lee", "Canada leeway"),
    ("Grace Im", "I'm glad."),
    ("Will Park", "I will go to the park."),
    ("Ada J. Lee", "Plan J is mine."),
  ]
  expect_blind_until_revealed(cases.map(((name, written)) => case(name, written, written)))
}
