// Two hundred made-up applications, and a stand-in reader who can score them. Each answer is put
// together from three sentences, and each sentence is worth a known number of marks.
import csv
import random
import ../intake/answers
import ../intake/guide
import ../rules/competition { Competition }
import ../rules/scores { Scores }

pub const applicants = 200
pub const awards = 10

const guide_text: Str = embed "guide.txt"
const sentences_text: Str = embed "sentences.txt"
const sentences_per_answer = 3

// This was chosen so that the sample ends with a tie for the reader to settle.
const seed_with_a_tie = 4

const given_names = "Amara Bao Camille Dmitri Elif Farid Greta Hana Idris Joaquín Keisha Luca Mei Nikhil Odalys Priya Rafael Soraya Tomás Wanjiru"
const family_names = "Abara Bergström Castillo Dang Haddad Kowalski Lindqvist Mensah Nakamura Okafor Petrov Quiroga Rahman Silva Thibodeaux Varga Whitehorse Yilmaz Zhou"

data Sentence is csv.Csv { question: Int, part: Int, marks: Int, text: Text }

const sentences: List<Sentence> = csv.decode<Sentence>(sentences_text, '|') catch _ {
  panic("the sample's sentences are valid")
}

const criteria: List<guide.Criterion> = guide.read(guide_text) catch _ {
  panic("the sample's guide is valid")
}

data Answer { text: Text, mark: Int }

// A stronger applicant tends to write the sentences that are worth more.
fn write_answer(question: Int, strength: F64, edit generator: random.Rng) -> Answer {
  var written = List<Sentence>()
  for part in 0..sentences_per_answer {
    choices = sentences.filter(it => it.question == question and it.part == part)
    most = choices.map(it => it.marks).max() else panic("each part has sentences")
    marks = ((strength + 0.25 * generator.normal()) * F64(most)).round().to_int_clamped(0, most)
    sentence = generator.choice(choices.filter(it => it.marks == marks))
    written.push(sentence else panic("each mark has a sentence"))
  }

  Answer { text: written.map(it => it.text).join(" "), mark: written.sum(it => it.marks) }
}

fn write_applications() -> List<List<Answer>> {
  var generator = random.new(seed_with_a_tie)
  List.filled_by(applicants, _ => {
    strength = 0.42 + 0.24 * generator.normal()
    List.filled_by(criteria.size, question => write_answer(question, strength, edit generator))
  })
}

fn write_sheet() -> Text {
  (given, family) = (given_names.words().list(), family_names.words().list())
  var sheet = csv.Writer.for_programs('\t')
  sheet.write_row(["Name"] + criteria.map(it => it.title))
  for who, application in write_applications() {
    name = "{given[who % given.size]} {family[who % family.size]}"
    sheet.write_row([name] + application.map(answer => answer.text))
  }

  sheet.take_text()
}

// The applications are always the same, and the seed shuffles them.
pub fn start(seed: u32) -> Competition {
  name_column = 0
  matched = answers.read(write_sheet()).match_to(criteria, [name_column], awards) catch _ {
    panic("the sample is valid")
  }

  Competition(matched.plan, seed, is_sample: true)
}

pub fn stand_in_mark(answer: Str) -> Int {
  sentences.sum(sentence => if answer.contains(sentence.text) { sentence.marks } else { 0 })
}

// The first screen acts out the reading from these two, which have no text in them.
pub const all_marks: List<List<Int>> =
  write_applications().map(row => row.map(answer => answer.mark))

pub fn unread_scores() -> Scores { Scores(criteria.map(it => it.scale), applicants, awards) }
