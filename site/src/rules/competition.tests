const three_names: List<Text> = ["Ada", "Ben", "Cleo"]

fn for_one_award(names: [Text], seed: u32) -> Competition {
  applications = names.map(name => Application {
    person: Person { name, row: 2 },
    answers: ["I am {name}."],
    details: ["{name}@example.org"],
  })

  plan = Plan {
    questions: [Question { title: "Who are you?", guidance: "" }],
    scales: [Scale { weight: 1, full_marks: 5 }],
    applications,
    awards: 1,
    detail_headings: ["Email"],
  }

  Competition(plan, seed)
}

fn answer_of(applicant: Size) -> Cell { Cell { applicant, question: 0 } }

fn judged(marks: [Mark], seed: u32 = 1, names: [Text] = three_names) -> Competition {
  var competition = for_one_award(names, seed)
  for who, mark in marks { competition.apply(:give(answer_of(who), mark)) }

  competition.apply(:show_names)
  competition
}

test "names stay hidden during the reading, and during a tie" {
  for competition in [judged([4, 2]), judged([4, 4, 1])] {
    expect competition.label(0) == "No. 001"
      and competition.answer(answer_of(0)) == "I am [hidden]."
  }
}

test "each name stays with its own answer through the shuffle" (seed: u32) {
  competition = judged([4, 2, 1], seed: seed)
  names = List.filled_by(3, who => competition.label(who))
  expect names.sorted() == ["Ada", "Ben", "Cleo"]
  for who, name in names { expect competition.answer(answer_of(who)) == "I am {name}." }
}

test "details stay with their own name through the shuffle, and hide with it" (seed: u32) {
  var competition = judged([4, 2, 1], seed: seed)
  for who in 0..3 {
    expect competition.details(who) == ["{competition.label(who)}@example.org"]
  }

  competition.apply(each(Move.hide_names, Move.undo, Move.give(answer_of(1), 4)))
  for who in 0..3 { expect competition.details(who) == [""] }
}

test "anyone can be the first applicant" {
  firsts = List.filled_by(20, seed => judged([4, 2, 1], seed: u32(seed)).label(0))
  expect Set.of(firsts).size == 3
}

test "names are hidden again only by a correction that unsettles the awards" {
  var competition = judged([4, 2, 1])
  competition.apply(:give(answer_of(1), 3))
  expect competition.shows_names
  competition.apply(:give(answer_of(1), 4))
  expect not competition.shows_names
}

test "a competition reads back as it was saved" {
  competition = judged([4, 2, 1])
  expect json.try_decode<Competition>(json.encode(competition)) == competition
}

test "someone with no name goes by their row, but only once the names are revealed" {
  var competition = judged([4, 2], names: ["", ""])
  expect competition.label(0) == "No name (row 2)"
  competition.apply(:hide_names)
  expect competition.label(0) == "No. 001"
}

test "what's changed before the first reveal isn't a revision, even after a refused reveal" {
  var competition = judged([4, 4, 1])
  moves: List<Move> = [
    :give(answer_of(2), 2), :pick(1), :unpick(1), :pick(0), :show_names, :hide_names,
  ]
  for move in moves {
    competition.apply(move)
    expect competition.revisions() == []
  }
}

test "revisions count from the first reveal, through a second one and a reload" {
  var competition = judged([4, 2, 1])
  moves: List<Move> = [:hide_names, :give(answer_of(1), 3), :show_names, :give(answer_of(1), 5)]
  for move in moves {
    competition.apply(move)
    competition = json.decode<Competition>(json.encode(competition))
  }

  expect competition.revisions() == [:mark(answer_of(1), 2, 5), :gained(1), :lost(0)]
  for _ in 0..2 { competition.apply(:undo) }
  expect competition.revisions() == []
}

test "an Undo that goes back past the reveal is a revision, and nobody loses while it's undecided" {
  var competition = judged([4, 2, 0])
  competition.apply(:undo)
  expect competition.revisions() == [:mark(answer_of(2), 0, none)]
}

test "a new number of awards is a revision at once, and its gain only once that's decided" {
  var competition = judged([4, 2, 2])
  competition.apply(:set_awards(2))
  expect competition.revisions() == [:awards(1, 2)]
  competition.apply(:pick(2))
  expect competition.revisions() == [:awards(1, 2), :gained(2)]
}
