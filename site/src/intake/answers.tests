const two_questions = "Plan | 2 | 5\nNeed | 3 | 4"

fn matched(text: Str, ticked: [Size] = [0], awards: Int = 1) -> Matched {
  read(text).match_to(guide.read(two_questions), ticked, awards)
}

fn problem(text: Str, ticked: [Size] = [0], awards: Int = 1) -> Text {
  _ = matched(text, ticked: ticked, awards: awards) catch e { return e.message }
  "none"
}

test "columns are matched by heading, and the others are kept as details" {
  found = matched(
    "Email,First name,Last name,NEED,Plan\na@b.c,Ada,Lee,Rent,\"Law, then\nwork\"\n,,,,\n,Ben,,,Art",
    ticked: [2, 1],
  )
  expect found.names_from == ["First name", "Last name"] and found.plan.detail_headings == ["Email"]
  expect found.plan.applications == [
    Application {
      person: Person { name: "Ada Lee", row: 2 },
      answers: ["Law, then\nwork", "Rent"],
      details: ["a@b.c"],
    },
    Application { person: Person { name: "Ben", row: 4 }, answers: ["Art", ""], details: [""] },
  ]
}

test "a column with no heading is dropped, and one that shares a heading is kept" {
  found = matched(
    "Phone,Name,,Plan,Name,Need, ,Phone\n1,Ada,x,a,Oak,b,y,2\n3,Ben,x,c,Elm,d,y,",
    ticked: [1],
  )
  expect found.plan.detail_headings == ["Phone", "Name", "Phone"]
  expect found.plan.applications.map(it => it.details) == [["1", "Oak", "2"], ["3", "Elm", ""]]
}

test "cells from the clipboard keep their commas and quotes" {
  found =
    matched("Name\tPlan\tNeed\r\nAda\t\"Go\" they said, so I did\tA 5\" gap\r\nBen\tArt\t\r\n")
  expect found.plan.applications.map(it => it.answers)
    == [["\"Go\" they said, so I did", "A 5\" gap"], ["Art", ""]]
}

test "the name comes from the ticked columns, whatever their headings" {
  headings = each(
    "first_name,last_name",
    "Forename,Surname",
    "Student first name,Student last name",
    "What's your name?,Nombre",
    "Name,Name",
    ",",
  )
  text = "Name,{headings},Plan,Need\nLincoln High,Ada,Lee,a,b\nOak Academy, ,Osei,c,d"
  expect matched(text, ticked: [1, 2]).plan.applications.map(it => it.person.name)
    == ["Ada Lee", "Osei"]
}

test "ticked columns and contact details aren't offered as questions" {
  expect read("Timestamp,Name,Email,Plan,Need\n1,Ada,a@b.c,a,b").likely_questions([1])
    == ["Plan", "Need"]
  expect read("Name a challenge,Student\na,Ada").likely_questions([1]) == ["Name a challenge"]
}

test "a sheet that doesn't fit is refused, with the reason" {
  expect problem("Name,Plan,Need").starts_with("There has to be a row of headings")
  expect problem("Name,Plan,Need\nAda,Law, then work,Rent")
    .starts_with("Row 2 has 4 cells, but there are 3")
  expect problem("Name,Plan,Need\nAda,Law,Rent\nand food").starts_with("Row 3 has 1 cell,")
  expect problem("Name,Plan\nAda,a\nBen,b").starts_with("The guide has “Need”, but")
  expect problem("Name,Plan,Plan,Need\nAda,a,b,c").ends_with("more than one column headed “Plan”.")
  expect problem("Plan,Need\na,b\nc,d", ticked: []).starts_with("Tick the columns")
  expect problem("Name,Plan,Need\nAda,a,b\nBen,c,d", awards: 2).ends_with("nothing to score.")
  expect problem("Name,Plan,Need\nAda,a,b\nBen,c,d", awards: 0).ends_with("at least one award.")
  expect read("Name,Plan\nAda,a\nBen,b")
    .match_to(guide.read("name | 1 | 5"), [0], 1) fails Problem { .. }
}

test "any ticks are accepted, unless there are none or the guide has one of them" {
  choice = each(0..32)
  ticked = [0, 1, 2, 3, 4].filter(column => (choice >> column) % 2 == 1).map(column => Size(column))
  message = problem("Name,Plan,Name,Need,\nAda,a,Lee,b,1\nBen,c,Osei,d,2", ticked: ticked)
  if ticked.is_empty() {
    expect message == nothing_ticked
  } else if ticked.has(1) {
    expect message.starts_with("“Plan” can't be scored")
  } else if ticked.has(3) {
    expect message.starts_with("“Need” can't be scored")
  } else {
    expect message == "none"
  }
}

test "a quote that's left open doesn't swallow the applicants below it" {
  text = "Name\tPlan\tNeed\nAda\tLaw\t\"Never give up\nBen\tArt\tFees\nCleo\tMaths\tI am 5'2\"\nDev\tMusic\tBooks"
  expect problem(text).starts_with("Row 2 ")
}

test "a quote that's left open is blamed on its own row, and not on the next with a quote" {
  text = "Name\tPlan\tNeed\nAda\tLaw\t\"Never give up\nBen\tArt\tFees\nCleo\tMaths\tA \"big\" gap"
  expect problem(text).starts_with("Row 2 ")
}

// Where an applicant can put quotes in an answer, and how that comes off the clipboard.
table Quoting | before: Str | after: Str {
  plain       | ""          | ""
  opens       | "\""        | ""
  closes      | ""          | "\""
  inside      | "A \""      | "\" b"
  leads       | "\""        | "\" b"
  two_lines   | "\"A\n"     | "\""
}

test "wherever the quotes are, every applicant is read whole, or a row with an open one is named" (
  quotings: [[Quoting; 2]; 4],
) {
  var text = "Name\tPlan\tNeed", typed = List<List<Text>>()
  for who, row in quotings {
    var cells: List<Text> = ["Person {who}"]
    text.add("\nPerson {who}")
    for quoting in row {
      copied = "{quoting.before}Words {who}{quoting.after}"
      text.add("\t{copied}")
      cells.push(if quoting == :two_lines { "A\nWords {who}" } else { copied })
    }

    typed.push(cells)
  }

  found = read(text) catch e {
    expect [0, 1, 2, 3].any(
      who => quotings[who].has(:opens) and e.message.starts_with("Row {who + 2} ")
    )
    return
  }

  expect found.rows.map(row => row.cells) == typed
}
