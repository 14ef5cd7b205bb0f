// Reads an email's body, without the parts that say nothing about its parcels. If it has a plain
// version and an HTML one, this chooses between them.
import ./email { Email }
import ./event_times { Postmark, When }
import ./grammar { lead_word }
import ./histories
import ./last_scans
import ./marking { Mark, Marked }
import ./parcel_words { parcel_word }
import ./passage { Passage }
import ./progress_bars
import ./retractions { Retracted }
import ./search_terms { SearchTerms }
import ./statements { Statement, parcels_in }
import ./strays
import ./subjects { casts_doubt, doubt_from, names_one_other_state }
import ./vocabulary { asserts }

pub data Body {
  statements: List<Statement> = [],
  strays: List<Text> = [],  // These may be tracking numbers, so their rows were left out.
  retracted: Retracted = Retracted {},
  last_scan: When? = none,  // If the body doesn't give one, the subject may.
}

// The plain version may be just a note that says to read the other. A retraction counts in either,
// and so does a last scan.
pub fn read_best(
  email: Email,
  subject: [Statement],
  terms: SearchTerms,
  postmark: Postmark,
) -> Body {
  var best = Body {}, retracted = Retracted {}, last_scan: When? = none
  for version in email.bodies {
    so_far = usefulness(subject, best.statements)
    if so_far == :complete { break }
    body = read(version, subject, terms, postmark)
    retracted.add(body.retracted)
    last_scan = last_scan else body.last_scan
    if Int(usefulness(subject, body.statements)) > Int(so_far) { best = body }
  }

  Body { ..best, retracted, last_scan }
}

// From least to most. The subject may supply whatever a body lacks.
type Usefulness = empty | times_only | number_only | status_only | complete

fn usefulness(subject: [Statement], body: [Statement]) -> Usefulness {
  var doubt = doubt_from(subject)
  if doubt != :nothing and parcels_in(subject + body).size > 1 { doubt = :nothing }
  match (
    body.any(statement => statement.has_number()),
    not histories.statuses_in(body, doubt).is_empty(),
  ) {
    (true, true) => :complete
    (false, true) => :status_only
    (true, false) => :number_only
    (false, false) => if body.is_empty() { :empty } else { :times_only }
  }
}

fn read(text: Str, subject: [Statement], terms: SearchTerms, postmark: Postmark) -> Body {
  var marked = Marked(Passage(text), terms, postmark)
  if names_one_other_state(subject) {
    bars = progress_bars.find_all(marked)
    if not bars.is_empty() {
      marked = Marked(marked.passage.without(bars), terms, postmark)
    }
  }

  found = retractions.find_all(marked)
  named = subject.flat_map(statement => statement.numbers)
  set_aside = strays.set_aside(edit marked, found, named, terms.own_numbers)
  if casts_doubt(subject) { drop_slogans(edit marked) }
  drop_footer_times(edit marked)
  Body {
    statements: statements.group(marked),
    strays: set_aside,
    retracted: Retracted(marked, found),
    last_scan: last_scans.find(marked.passage, postmark),
  }
}

// Left in, a slogan could pass for a row of a history, and take the time on a line beside it.
fn drop_slogans(edit marked: Marked) {
  var kept = List<Mark>()
  for sentence in marked.marks.chunks_by(mark => marked.passage.words[mark.first].sentence) {
    if sentence is [mark] and is_slogan(marked.passage, mark) {
      marked.understood.add(marked.passage.words[mark.first].sentence)
    } else {
      kept.extend(sentence)
    }
  }

  marked.marks = kept
}

// Recognizes a delivery that's only mentioned in passing, as in "20 million parcels delivered".
fn is_slogan(passage: Passage, mark: Mark) -> Bool {
  if mark.meaning is not :status(:delivered) { return false }
  lead = lead_word(passage, mark.first)
  not (asserts(lead) or lead is "" | "status" or parcel_word(lead)?.in_report == true)
}

// A "Last updated" line is about a privacy notice or the like, unless it's next to a status.
fn drop_footer_times(edit marked: Marked) {
  passage = marked.passage
  status_lines =
    Set.of(marked.marks.filter(mark => mark.is_status()).map(mark => Int(marked.line_of(mark))))
  marked.marks.retain(mark => {
    label = last_updated_label(passage, mark) else return true
    for line in passage.words[label].line - 1..=passage.words[mark.end - 1].line + 1 {
      if status_lines.has(line) { return true }
    }

    false
  })
}

// Returns where "Last updated" begins, if that introduces this time. It may be on the line above.
fn last_updated_label(passage: Passage, mark: Mark) -> Int? {
  if mark.meaning is not :time(_) { return none }
  var end = mark.first
  while passage.word(end - 1) is "on" | "at" | "date" | "time" { end -= 1 }
  if passage.word(end - 2) == "last" and passage.word(end - 1) == "updated" {
    end - 2
  } else {
    none
  }
}
